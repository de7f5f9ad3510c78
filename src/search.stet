// Finds a ring among residents' wishes. Each resident is a node, numbered by their position, and a
// ring is a chain of wishes that leads from the searcher back to the searcher.
import graph { Graph }
import ./resident { Name, Resident }

// Every member has to come and confirm, so a longer ring would seldom complete.
pub const max_ring_size = 5

// A search may have to follow every wish, which is too slow to repeat for each resident in a sweep.
// So that's done once for a batch of searchers, who each have one bit of a u64.
const batch_size = 64

// The residents who may be offered a ring. It's made once for any number of searches, which are
// quickest in the residents' own order.
pub type Pool {
  units: List<Name>,
  nodes: Map<Name, Size>,
  wants: Graph,      // From each resident to the holders of their wishes, in the order of posting.
  wanted_by: Graph,  // The same edges, reversed.
  is_removed: List<Bool>,
  batch: Size? = none,  // Which batch of searchers `ways_back` is for.
  // ways_back[steps][node] has the bit of each searcher whom a chain of that many wishes leads to
  // from the node. After a removal it may have others too, but a removed node has none.
  ways_back: List<List<u64>> = [],
}

pub fn Pool.of(residents: [Resident]) -> Pool {
  units = residents.map(each => each.unit)
  var nodes = Map<Name, Size>()
  for node, unit in units { nodes[unit] = node }
  wants = wish_graph(residents)
  wanted_by = wants.reversed()
  Pool { units, nodes, wants, wanted_by, is_removed: List.filled(residents.size, false) }
}

// Returns one of the shortest rings that the unit can be in, starting with it. Each member wants
// the next one's space, and the last wants the first's. The tie rule picks the wishes that were
// posted first.
pub fn Pool.find_ring(edit self, unit: Name) -> List<Name>? {
  searcher = try @nodes.get(unit)
  if @is_removed[searcher] { return none }
  if @batch != searcher / batch_size { @start_batch(searcher / batch_size) }

  // Shorter chains are tried first. So the one that's found can't have anyone twice, or cutting out
  // the loop would leave a shorter one.
  for size in 2..=max_ring_size {
    if @follow_and_prune(searcher, size, bit_of(searcher)) is some(members) {
      return members.map(node => @units[node])
    }
  }

  none
}

// Leaves these units out of every later ring.
pub fn Pool.remove(edit self, units: [Name]) {
  for unit in units {
    node = @nodes.get(unit) else continue
    @is_removed[node] = true
    for edit ways in @ways_back { ways[node] = 0 }
  }
}

// The bit that stands for this node, in its own batch of searchers.
fn bit_of(node: Size) -> u64 { u64(1) << (node % batch_size) }

fn Pool.start_batch(edit self, batch: Size) {
  @batch = batch
  @ways_back = [
    List.filled_by(@units.size, node => {
      if node / batch_size == batch and not @is_removed[node] { bit_of(node) } else { 0 }
    }),
  ]

  for steps in 1..max_ring_size { @ways_back.push(@one_step_further(@ways_back[steps - 1])) }
}

// Gives each resident the bits of all those whose spaces they want.
fn Pool.one_step_further(self, ways: [u64]) -> List<u64> {
  var further = List.filled(ways.size, u64(0))
  for holder, bits in ways {
    if bits == 0 { continue }
    for wisher in @wanted_by.successors(holder) { further[wisher] |= bits }
  }

  for node, is_removed in @is_removed {
    if is_removed { further[node] = 0 }
  }

  further
}

// Follows wishes from the node, to reach the searcher in just that many steps. Returns the
// residents whose wishes they are, and prunes from `ways_back` each dead end that it meets.
//
// The first chain that it finds is the one that the tie rule asks for. Each resident's wishes are
// tried in the order of posting, and one is only passed over if no chain goes through it, since
// `ways_back` never lacks a bit that it should have. So the chain has the searcher's earliest wish
// that can close a ring of this size, then the next member's earliest, and so on.
fn Pool.follow_and_prune(edit self, node: Size, steps: Size, searcher_bit: u64) -> List<Size>? {
  if steps == 0 { return [] }
  for at in 0..@wants.successors(node).size {
    next = @wants.successors(node)[at]
    if (@ways_back[steps - 1][next] & searcher_bit) == 0 { continue }
    if @follow_and_prune(next, steps - 1, searcher_bit) is some(rest) { return [node] + rest }

    // A removal has cut this way back, so it mustn't be tried again by another route.
    @ways_back[steps - 1][next] &= ~searcher_bit
  }

  none
}

// Has an edge from each resident to each other one whose space they want.
fn wish_graph(residents: [Resident]) -> Graph {
  var holders = Map<Name, Int>()
  for node, each in residents { holders[each.space.name] = node }

  Graph.of(
    residents,
    (edit edges, wisher) => for wish in wisher.wishes {
      holder = holders.get(wish) else continue
      if wisher.can_move_to(residents[holder].space) { edges.add(holder) }
    },
  )
}

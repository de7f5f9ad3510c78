// Finds a ring among residents' wishes.
import graph { Graph }
import ./resident { Name, Resident }

// Every member has to come and confirm, so a longer ring would seldom complete.
pub const max_ring_size = 5

// A search may have to follow every wish, which is too slow to repeat for each resident in a sweep.
// So that's done once for a batch of searchers, who each have one bit of a u64.
const batch_size = 64

// The residents who may be offered a ring. It's made once for any number of searches, which are
// quickest in the residents' own order.
pub type Pool {
  units: List<Name>,
  nodes: Map<Name, Size>,
  wishes: Graph,
  wishers: Graph,  // The same edges, reversed.
  is_removed: List<Bool>,
  batch: Size? = none,
  // ways_back[steps][node] has the bit of each searcher whom a chain of that many wishes leads to
  // from the node. After a removal it may have others too, but a removed node has none.
  ways_back: List<List<u64>> = [],
}

pub fn Pool.of(residents: [Resident]) -> Pool {
  units = residents.map(each => each.unit)
  var nodes = Map<Name, Size>()
  for node, unit in units { nodes[unit] = node }
  wishes = wish_graph(residents)
  wishers = wishes.reversed()
  Pool { units, nodes, wishes, wishers, is_removed: List.filled(residents.size, false) }
}

// Returns one of the shortest rings that the unit can be in, starting with it. Each member wants
// the next one's space, and the last wants the first's. Ties go to the wishes that were posted
// first.
pub fn Pool.find_ring(edit self, unit: Name) -> List<Name>? {
  start = try @nodes.get(unit)
  if @is_removed[start] { return none }
  if @batch != start / batch_size { @start_batch(start / batch_size) }

  // The shortest chain that leads back to the start can't have anyone twice.
  for size in 2..=max_ring_size {
    if @find_chain(start, size, bit_of(start)) is some(members) {
      return members.map(node => @units[node])
    }
  }

  none
}

// Leaves these units out of every later ring.
pub fn Pool.remove(edit self, units: [Name]) {
  for unit in units {
    node = @nodes.get(unit) else continue
    @is_removed[node] = true
    for edit ways in @ways_back { ways[node] = 0 }
  }
}

fn bit_of(searcher: Size) -> u64 { u64(1) << (searcher % batch_size) }

fn Pool.start_batch(edit self, batch: Size) {
  @batch = batch
  @ways_back = [
    List.filled_by(@units.size, node => {
      if node / batch_size == batch and not @is_removed[node] { bit_of(node) } else { 0 }
    }),
  ]

  for steps in 1..max_ring_size { @ways_back.push(@one_step_further(@ways_back[steps - 1])) }
}

// Gives each resident the bits of all those whose spaces they want.
fn Pool.one_step_further(self, ways: [u64]) -> List<u64> {
  var further = List.filled(ways.size, u64(0))
  for holder, searchers in ways {
    if searchers == 0 { continue }
    for wisher in @wishers.successors(holder) { further[wisher] |= searchers }
  }

  for node, is_removed in @is_removed {
    if is_removed { further[node] = 0 }
  }

  further
}

// Follows the earliest wishes that lead to the searcher in just that many steps. Returns the
// residents whose wishes they are.
fn Pool.find_chain(edit self, from: Size, steps: Size, searcher: u64) -> List<Size>? {
  if steps == 0 { return [] }
  for at in 0..@wishes.successors(from).size {
    next = @wishes.successors(from)[at]
    if (@ways_back[steps - 1][next] & searcher) == 0 { continue }
    if @find_chain(next, steps - 1, searcher) is some(rest) { return [from] + rest }

    // A removal has cut this way back, so it mustn't be tried again by another route.
    @ways_back[steps - 1][next] &= ~searcher
  }

  none
}

// Has an edge from each resident to each other one whose space they want.
fn wish_graph(residents: [Resident]) -> Graph {
  var holders = Map<Name, Int>()
  for node, each in residents { holders[each.space.name] = node }

  Graph.of(
    residents,
    (edit edges, wisher) => for wish in wisher.wishes {
      holder = holders.get(wish) else continue
      if wisher.can_move_to(residents[holder].space) { edges.add(holder) }
    },
  )
}

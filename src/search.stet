// Finds a ring among residents' wishes.
import graph { Graph }
import ./resident { Name, Resident }

// Every member has to come and confirm, so a longer ring would seldom complete.
pub const max_ring_size = 5

// Returns one of the shortest rings that the unit can be in, starting with it. Each member wants
// the next one's space, and the last wants the first's. Ties go to the wishes that were posted
// first.
pub fn find_ring(residents: [Resident], unit: Name) -> List<Name>? {
  start = try residents.find_where(each => each.unit == unit)
  path = try wish_graph(residents).shortest_path(start, node => node == start)
  members = path[..path.size - 1]  // The path has the start at both ends.
  if members.size > max_ring_size { return none }
  members.map(node => residents[node].unit)
}

// Has an edge from each resident to each other one whose space they want.
fn wish_graph(residents: [Resident]) -> Graph {
  var holders = Map<Name, Int>()
  for node, each in residents { holders[each.space.name] = node }

  Graph.of(
    residents,
    (edit edges, wisher) => for wish in wisher.wishes {
      holder = holders.get(wish) else continue
      if wisher.can_move_to(residents[holder].space) { edges.add(holder) }
    },
  )
}

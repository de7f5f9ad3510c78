// Finds a ring among residents' wishes.
import graph { Graph }
import ./resident { Name, Resident }

// Every member has to come and confirm, so a longer ring would seldom complete.
pub const max_ring_size = 5

// The residents who may be offered a ring. It's made once for any number of searches.
pub type Pool { units: List<Name>, nodes: Map<Name, Size>, wishes: Graph }

pub fn Pool.of(residents: [Resident]) -> Pool {
  units = residents.map(each => each.unit)
  var nodes = Map<Name, Size>()
  for node, unit in units { nodes[unit] = node }
  Pool { units, nodes, wishes: wish_graph(residents) }
}

// Returns one of the shortest rings that the unit can be in, starting with it. Each member wants
// the next one's space, and the last wants the first's. Ties go to the wishes that were posted
// first.
pub fn Pool.find_ring(self, unit: Name) -> List<Name>? {
  start = try @nodes.get(unit)
  path = try @wishes.shortest_path(start, node => node == start)
  members = path[..path.size - 1]  // The path has the start at both ends.
  if members.size > max_ring_size { return none }
  members.map(node => @units[node])
}

// Leaves these units out of every later ring.
pub fn Pool.remove(edit self, units: [Name]) {
  removed = units.filter_map(unit => @nodes.get(unit))
  @wishes =
    @wishes.filter_edges((from, edge) => not removed.has(from) and not removed.has(edge.target))
}

// Has an edge from each resident to each other one whose space they want.
fn wish_graph(residents: [Resident]) -> Graph {
  var holders = Map<Name, Int>()
  for node, each in residents { holders[each.space.name] = node }

  Graph.of(
    residents,
    (edit edges, wisher) => for wish in wisher.wishes {
      holder = holders.get(wish) else continue
      if wisher.can_move_to(residents[holder].space) { edges.add(holder) }
    },
  )
}

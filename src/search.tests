import random
import ./resident { Space }

// Unit n has space Sn.
fn with_wishes(wishes: [List<Int>]) -> List<Resident> {
  List.filled_by(wishes.size, n => Resident {
    unit: "{n}",
    space: Space { name: "S{n}", is_accessible: false },
    needs_accessible: false,
    wishes: wishes[n].map(wish => Name("S{wish}")),
  })
}

fn ring_of_first(wishes: [List<Int>]) -> Text {
  (Pool.of(with_wishes(wishes)).find_ring("0") else ["none"]).join(" ")
}

test "the shortest ring wins, and then the earliest wish" {
  expect ring_of_first([[1, 3], [2], [0], [0]]) == "0 3"
  expect ring_of_first([[2, 1], [0], [0]]) == "0 2"
}

test "a ring has two to five members, and includes the searcher" {
  expect ring_of_first([[0]]) == "none"
  expect ring_of_first([[1], [2], [3], [4], [0]]) == "0 1 2 3 4"
  expect ring_of_first([[1], [2], [3], [4], [5], [0]]) == "none"
  expect ring_of_first([[1], [2], [1]]) == "none"
  expect ring_of_first([]) == "none"
}

fn would_take(wisher: Resident, holder: Resident) -> Bool {
  loses_access =
    wisher.needs_accessible and wisher.space.is_accessible and not holder.space.is_accessible
  wisher.wishes.has(holder.space.name) and not loses_access
}

// Tries every way to extend the path to a ring of that size.
fn can_close(residents: [Resident], path: [Int], size: Int) -> Bool {
  last = residents[path[path.size - 1]]
  if path.size == size { return would_take(last, residents[path[0]]) }
  for next, holder in residents {
    if not path.has(next)
        and would_take(last, holder)
        and can_close(residents, path + [next], size) {
      return true
    }
  }

  false
}

test "agrees with trying every ring" (seed: u64) {
  var rng = random.new(seed)
  var residents =
    with_wishes(List.filled_by(7, _ => List.filled_by(1 + rng.below(2), _ => rng.below(7))))
  for edit each in residents {
    each.space.is_accessible = rng.below(2) == 0
    each.needs_accessible = rng.below(4) == 0
  }

  shortest = [2, 3, 4, 5].first_where(size => can_close(residents, [0], size))
  found = Pool.of(residents).find_ring("0")
  expect found?.size == shortest

  ring = (found else return).map(unit => unit.to_int() else panic("the units are numbers"))
  expect ring[0] == 0
  for at, member in ring {
    expect would_take(residents[member], residents[ring[(at + 1) % ring.size]])
  }
}

test "removing residents is like never having had them" (seed: u64) {
  var rng = random.new(seed)
  residents = with_wishes(List.filled_by(9, _ => List.filled_by(3, _ => rng.below(9))))
  removed = List.filled_by(3, _ => residents[rng.below(9)].unit)
  var pool = Pool.of(residents)
  pool.remove(removed)

  var others = Pool.of(residents.filter(each => not removed.has(each.unit)))
  for each in residents {
    expect pool.find_ring(each.unit) == others.find_ring(each.unit)
  }
}

// Searches breadth first, with no limit, and keeps nothing from one search to the next.
fn plain_ring(free: [Resident], unit: Name) -> List<Name>? {
  start = try free.find_where(each => each.unit == unit)
  holders = Map.of_pairs(List.filled_by(free.size, at => (free[at].space.name, at)))
  wanted = free.map(wisher => {
    wisher.wishes
      .filter_map(wish => holders.get(wish))
      .filter(at => free[at] != wisher and would_take(wisher, free[at]))
  })

  path = try Graph.of_lists(wanted).shortest_path(start, at => at == start)
  if path.size > 6 { return none }
  path[..path.size - 1].map(at => free[at].unit)
}

test "search after search finds what a plain one would, as rings are taken out" (seed: u64) {
  var rng = random.new(seed)
  count = 1 + rng.below(160)
  most = 2 + rng.below(6)
  residents =
    with_wishes(List.filled_by(count, _ => List.filled_by(rng.below(most), _ => rng.below(count))))
  var pool = Pool.of(residents), free = copy residents
  for each in residents {
    ring = pool.find_ring(each.unit)
    expect ring == plain_ring(free, each.unit)
    if ring is some(members) {
      pool.remove(members)
      free.retain(other => not members.has(other.unit))
    }
  }
}

// Records that can't be taken for one Group: which of their rings agree, and how a member leaves
// one that doesn't. Like a Group's rules, these use no files.
import ./group { Group, are_different }
import ./promises { ends_only_own_offer, is_fair, nobody_moves }
import ./resident { Name, Resident }

// Of all the records at one moment, returns the rings that agree, in their first members' order.
pub fn rings_among(records: [Resident]) -> List<Group> {
  var positions = Map<Name, Size>()
  for at, record in records { positions[record.unit] = at }

  // Each ring is tried once, as its first member has it.
  var rings = List<Group>()
  for record in records {
    if record.ring.first() != record.unit { continue }
    members = record.ring.filter_map(unit => positions.get(unit)).map(at => records[at])
    if Group.of(members) is some(ring) { rings.push(ring) }
  }

  rings
}

// Given the rings that agree, returns the records that name any other.
pub fn disagreeing_records(records: [Resident], rings: [Group]) -> List<Resident> {
  agreeing = Set.of(rings.flat_map(ring => ring.units()))
  records.filter(record => not record.ring.is_empty() and not agreeing.has(record.unit))
}

// Withdraws all of one member's wishes, from records that disagree and so can't be a Group.
pub fn after_leaving(members: [Resident], actor: Size) -> List<Resident> {
  require actor < members.size and are_different(members)
  claim is_fair(members, result) and nobody_moves(members, result)
  claim ends_only_own_offer(members, result, members[actor])

  var freed = members.map(member => {
    if member.names_same_offer(members[actor]) { member.freed() } else { member }
  })

  freed[actor].wishes.clear()
  freed
}

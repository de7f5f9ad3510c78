// Reads and changes records while other terminals do too. Each public function here locks what it
// needs, and has let go by the time that it returns.
import uuid
import ./folder { Complex, Damaged, Entry, LockedFolder, SharedFolder }
import ./group { Action, Group }
import ./journal
import ./locks
import ./promises { have_own_spaces, is_fair, is_whole_change }
import ./resident { Name, Resident }
import ./search

// Carries out one resident's action, and returns their group as it then is.
pub fn act(shared: SharedFolder, unit: Name, action: Action) -> Group {
  claim if succeeds { locks.are_all_released() }

  claim before Group.apply(applied_to, actor, asked) {
    asked == action
      and applied_to.members.get(actor)?.unit == unit
      and are_current(applied_to.members)
  }

  // What's saved is what the action made, and the resident is only told of it once it's saved.
  claim before save_changes(_, was, saved) {
    are_current(was) and any Group.apply(applied, _, _) returned _ { applied == saved }
  }

  claim if succeeds { save_changes(_, _, result) returned _ }

  // A ring's own records can't show that one of its spaces is someone else's.
  if action is :confirm(_) { _ = checked_records(shared) }

  // Which records to lock is only known once the resident's own is locked, and it can change
  // whenever that's let go.
  var units: List<Name> = [unit]
  loop {
    invariant units.has(unit)

    locked = journal.lock_settled(shared, units)
    ring = locked.read_record(unit).ring
    needed: List<Name> = if ring.is_empty() { [unit] } else { ring }
    actor = needed.find(unit) else fail Damaged { reason: "{unit} isn't in its own ring" }
    if needed != units {
      units = needed
      continue
    }

    was = locked.read_records(units)
    var now = Group.of(was) else fail Damaged { reason: "the records of {unit}'s ring disagree" }
    now.apply(actor, action)
    save_changes(locked, was, now)
    return now
  }
}

// Searches for a ring that the unit can be in, and holds its members in it.
pub fn offer_ring(shared: SharedFolder, unit: Name) {
  // An offer only fails if another terminal has changed one of its records since they were read.
  while search.find_ring(free_residents(shared), unit) is some(ring) {
    if try_offer(shared, ring) { return }
  }
}

fn free_residents(shared: SharedFolder) -> List<Resident> {
  var records = checked_records(shared)
  records.retain(record => record.ring.is_empty())
  records
}

// Returns every record, or fails if they don't fit together. It seldom takes locks, so that it
// holds nobody up. So what it returns may be out of date.
fn checked_records(shared: SharedFolder) -> List<Resident> {
  claim if succeeds { has_checked_everyone() }

  records = shared.peek_records()

  // A ring that completes during the reading looks like damage, and only locks can tell them apart.
  if shared.complex.find_damage(records) is none { records } else { snapshot(shared) }
}

fn try_offer(shared: SharedFolder, ring: [Name]) -> Bool {
  claim if succeeds { locks.are_all_released() }

  claim before save_changes(_, was, saved) {
    are_current(was) and any Group.offer(offered, _) returned true { offered == saved }
  }

  claim if succeeds {
    after Group.offer(_, _) returned true { result and save_changes returned _ }
  }

  locked = journal.lock_settled(shared, ring)
  was = locked.read_records(ring)
  var now = Group.of(was) else return false  // Some of them have joined another ring.

  // The id is random, since a count would go back when its file was restored.
  if not now.offer(uuid.v4(Random.bytes(16))) { return false }
  save_changes(locked, was, now)
  true
}

// These records were read under the locks that are still held, and no change has been saved since.
pub spec fn are_current(records: [Resident]) -> Bool {
  (after SharedFolder.lock_file returned _ { LockedFolder.read_records returned _ })
    and (after LockedFolder.save_entry returned _ { LockedFolder.read_records returned _ })
    and last LockedFolder.read_records returned latest
    and latest == records
}

// The records of all the units have been checked together, and found to be undamaged.
pub spec fn has_checked_everyone() -> Bool {
  any Complex.find_damage(complex, records) returned none {
    records.map(record => record.unit) == complex.units
  }
}

fn save_changes(locked: LockedFolder, was: [Resident], now: Group) {
  proved require locked.holds_all(was)
  proved require is_fair(was, now.members)

  // The whole change goes in one entry, which has nothing else.
  claim before journal.commit(_, entry) { is_whole_change(entry.records, was, now.members) }
  claim if succeeds { now.members == was or journal.commit returned _ }

  records = now.members.filter(member => not was.has(member))
  if not records.is_empty() { journal.commit(locked, Entry { records }) }
}

// Returns every record, as they all were at one moment.
pub fn snapshot(shared: SharedFolder) -> List<Resident> {
  claim if succeeds { locks.are_all_released() }
  claim if succeeds { result.map(record => record.unit) == shared.complex.units }
  claim if succeeds { have_own_spaces(result, shared.complex.spaces) }

  locked = journal.lock_all_settled(shared)
  records = locked.read_records(shared.complex.units)
  if shared.complex.find_damage(records) is some(damage) { fail damage }
  records
}

// Reads and changes records while other terminals do too. Each public function here locks what it
// needs, and has let go by the time that it returns.
import io
import time { Date }
import uuid
import ./actions { Action }
import ./disagreements
import ./folder { Complex, Entry, LockedFolder, SharedFolder, Unknown }
import ./group { Group, MarkEffect }
import ./journal
import ./locks
import ./promises {
  ends_only_own_offer, have_own_spaces, has_expired, is_fair, is_fair_mark, is_harmless_sweep,
  is_whole_change, nobody_moves, pauses_fairly, respects_confirmations, respects_last_days,
}
import ./resident { Name, Resident, Space }
import ./search { Pool }

// This record names a ring whose members' records don't fit it.
pub data Disagreement { record: Resident }

// Carries out one resident's action, other than a post. Returns their group as that left it.
pub fn act(shared: SharedFolder, unit: Name, action: Action) -> Group {
  proved require action is not :post(_)
  claim locks.are_all_released()
  claim before Group.apply(applied_to, actor, asked, today) {
    asked == action and today == shared.today and applied_to.members.get(actor)?.unit == unit
  }

  // Only a confirmation moves anyone.
  claim before save_changes(_, was, saved) {
    if action is :confirm(_) { has_checked_everyone() } else { nobody_moves(was, saved) }
  }

  // The resident is only told of it once it's saved, and nothing fails after that.
  claim if succeeds {
    any save_changes(_, _, saved) returned _ { saved == result.members }
  } else {
    save_changes never returned _
  }

  // A ring's own records can't show that one of its spaces is someone else's.
  if action is :confirm(_) { _ = read_all_maybe_stale(shared) }
  apply_and_save(lock_group(shared, unit), action, shared.today)
}

// Adds the spaces of these names to a resident's wishes. Returns the record that this replaced.
pub fn post(shared: SharedFolder, unit: Name, names: [Name]) -> Resident {
  claim locks.are_all_released()
  claim before Group.apply(applied_to, actor, asked, today) {
    is_current_post(asked, names)
      and today == shared.today
      and applied_to.members.get(actor)?.unit == unit
  }

  claim before save_changes(_, was, saved) { nobody_moves(was, saved) }

  // The resident is only told of it once it's saved, and nothing fails after that.
  claim if succeeds {
    result.unit == unit and any save_changes(_, was, _) returned _ { was.has(result) }
  } else {
    save_changes never returned _
  }

  held = lock_group(shared, unit)
  spaces = held.locked.read_complex_with_all_marks().spaces_named(names)
  _ = apply_and_save(held, :post(spaces), shared.today)
  held.group.members[held.actor]
}

// It posts the spaces of these names, as they were last read under a lock.
spec fn is_current_post(action: Action, names: [Name]) -> Bool {
  action is :post(spaces)
    and spaces.map(space => space.name) == names
    and last LockedFolder.read_complex_with_all_marks returned complex
    and every space in spaces { complex.spaces.has(space) }
}

// A group whose records are still locked, and the position in it of the resident who is acting.
data LockedGroup { locked: LockedFolder, group: Group, actor: Size }

fn lock_group(shared: SharedFolder, unit: Name) -> LockedGroup {
  from shared
  claim if succeeds {
    result.group.members.get(result.actor)?.unit == unit
      and result.locked.holds_all(result.group.members)
      and result.locked.today() == shared.today
  }

  // Which records to lock is only known once the resident's own is locked, and it can change
  // whenever that's let go.
  var units: List<Name> = [unit]
  loop {
    invariant units.has(unit)

    locked = journal.lock_settled(shared, units)
    record = locked.read_record(unit)
    needed = group_units(shared.units(), record)
    if needed != units {
      units = needed
      continue
    }

    found = Group.of(locked.read_records(units)) else fail Disagreement { record }
    actor = units.find(unit) else panic("a unit is in its own group")
    return LockedGroup { locked, group: found, actor }
  }
}

fn apply_and_save(held: LockedGroup, action: Action, today: Date) -> Group {
  proved require held.locked.holds_all(held.group.members) and today == held.locked.today()

  // What's saved is what the action made.
  claim before save_changes(_, _, saved) {
    any Group.apply(applied, _, _, _) returned _ { applied.members == saved }
  }

  var now = copy held.group
  now.apply(held.actor, action, today)
  save_changes(held.locked, held.group.members, now.members)
  now
}

// The units whose records have to agree with this one. They're its ring's, unless it has none or
// that has been damaged.
fn group_units(all_units: [Name], record: Resident) -> List<Name> {
  claim result.has(record.unit)
  claim every i in 0..result.size, j in 0..i { result[i] != result[j] }

  members = Set.of(record.ring.filter(unit => all_units.has(unit))).keys()
  if members.has(record.unit) { members } else { [record.unit] }
}

// Withdraws all of a resident's wishes. Unlike `act`, it works in a ring whose records disagree.
pub fn withdraw_all(shared: SharedFolder, unit: Name) -> Group {
  loop {
    return act(shared, unit, :withdraw_all) catch Disagreement(found) {
      try_leave(shared, found.record) else continue
    }
  }
}

// Takes the resident out of a ring whose records disagree. Returns none if another terminal has
// changed their record, or the ring has been mended, since it was read.
fn try_leave(shared: SharedFolder, record: Resident) -> Group? {
  claim if succeeds { locks.are_all_released() }
  claim before save_changes(_, was, saved) {
    has_checked_everyone() and was.has(record) and ends_only_own_offer(was, saved, record)
  }

  claim if succeeds and result is not none { save_changes returned _ }

  // If two records have one space, the ring may have completed before one of them was restored.
  _ = read_all_maybe_stale(shared)

  units = group_units(shared.units(), record)
  locked = journal.lock_settled(shared, units)
  was = locked.read_records(units)
  actor = try was.find(record)
  if Group.of(was) is not none { return none }
  now = disagreements.after_leaving(was, actor)
  save_changes(locked, was, now)
  Group.of([now[actor]]) else panic("one free resident is a group")
}

// Ends the unit's pause, searches for a ring that it can be in, and holds its members in it.
pub fn offer_ring(shared: SharedFolder, unit: Name) {
  loop {
    records = read_all_maybe_stale(shared)

    // The records are read again afterward. So if two people who could share a ring resume at the
    // same time, at least one of them sees it.
    if records.any(record => record.unit == unit and record.is_paused()) {
      _ = act(shared, unit, :resume)
      continue
    }

    // An offer only fails if another terminal has changed one of its records since they were read.
    ring = available_residents(records).find_ring(unit) else return
    if try_offer(shared, ring) { return }
  }
}

// Offers each available resident, in the roster's order, the ring that their search would find.
pub fn offer_all_rings(shared: SharedFolder, on_offer: fn([Name]) fails io.Error) {
  var pool = available_residents(read_all_maybe_stale(shared))
  for unit in shared.units() {
    while pool.find_ring(unit) is some(ring) {
      if try_offer(shared, ring) {
        on_offer(ring)
        pool.remove(ring)
      } else {
        // Reading every record is slow, so it's only repeated when another terminal gets in the
        // way.
        pool = available_residents(read_all_maybe_stale(shared))
      }
    }
  }
}

fn available_residents(take records: List<Resident>) -> Pool {
  records.retain(record => record.ring.is_empty() and not record.is_paused())
  Pool.of(records)
}

fn try_offer(shared: SharedFolder, ring: [Name]) -> Bool {
  claim if succeeds { locks.are_all_released() }

  claim before save_changes(_, was, saved) {
    are_current(was)
      and any Group.offer(offered, _, today) returned true {
        offered.members == saved and today == shared.today
      }
  }

  claim before save_changes(_, was, saved) { is_harmless_sweep(was, saved, shared.today) }
  claim if succeeds {
    after Group.offer(_, _, _) returned true { result and save_changes returned _ }
  }

  locked = journal.lock_settled(shared, ring)
  was = locked.read_records(ring)
  var now = Group.of(was) else return false  // Some of them have joined another ring.

  // The id is random, since a count would go back when its file was restored.
  if not now.offer(uuid.v4(Random.bytes(16)), shared.today) { return false }
  save_changes(locked, was, now.members)
  true
}

// Sweeps the ring that these units were in a moment ago. If that ends it, returns their new
// records.
pub fn sweep_ring(shared: SharedFolder, units: [Name]) -> List<Resident>? {
  claim if succeeds { locks.are_all_released() }

  // What's saved is what the sweep made, and a ring is only said to have expired once that's saved.
  claim before save_changes(_, was, saved) {
    is_harmless_sweep(was, saved, shared.today)
      and any Group.sweep(swept, today) returned _ {
        swept.members == saved and today == shared.today
      }
  }

  claim if succeeds and result is some(freed) {
    any save_changes(_, was, saved) returned _ {
      saved == freed and every member in was { has_expired(member, shared.today) }
    }
  }

  locked = journal.lock_settled(shared, units)
  was = locked.read_records(units)
  var now = try Group.of(was)  // It may have ended, and some of them joined another ring.
  ends = now.expired_after(shared.today) is not none
  now.sweep(shared.today)
  save_changes(locked, was, now.members)
  if ends { now.members } else { none }
}

pub data MarkOutcome { holder: Name, effect: MarkEffect }

// Marks a space as accessible or not.
pub fn mark(shared: SharedFolder, space: Space) -> MarkOutcome {
  claim locks.are_all_released()

  // What's saved is what the mark made, and it's only reported once it's saved.
  claim before save_mark(_, _, saved, marked) {
    marked == space
      and has_checked_everyone()
      and any Group.mark(group, _, _) returned _ { group.members == saved }
  }

  claim if succeeds {
    save_mark returned _ and any Group.mark(_, _, _) returned effect { result.effect == effect }
  }

  // Every record stays locked, so that no command goes on with the space as it was.
  locked = journal.lock_all_settled(shared)
  records = read_all_under_lock(shared, locked)
  record =
    records.first_where(each => each.space.name == space.name) else fail Unknown.space(space.name)

  units = group_units(shared.units(), record)
  was = locked.read_records(units)
  var now = Group.of(was) else fail Disagreement { record }
  holder = was.find(record) else panic("it's in its own group, and has stayed locked")
  effect = now.mark(holder, space.is_accessible)
  save_mark(locked, was, now.members, space)
  MarkOutcome { holder: record.unit, effect }
}

// These records were read under the locks that are still held, and no change has been saved since.
pub spec fn are_current(records: [Resident]) -> Bool {
  (after SharedFolder.lock_file returned _ { LockedFolder.read_records returned _ })
    and (after LockedFolder.save_entry returned _ { LockedFolder.read_records returned _ })
    and last LockedFolder.read_records returned latest
    and latest == records
}

// The records of all the units have been checked together, and found to be undamaged.
pub spec fn has_checked_everyone() -> Bool {
  any Complex.find_damage(complex, records) returned none {
    records.map(record => record.unit) == complex.units
  }
}

// What every change has to meet, whichever command makes it.
spec fn may_be_saved(locked: LockedFolder, was: [Resident], now: [Resident]) -> Bool {
  locked.holds_all(was)
    and group.are_different(now)
    and pauses_fairly(was, now, locked.today())
    and respects_confirmations(was, now)
}

// Saves a change that leaves the complex's spaces as they are.
fn save_changes(locked: LockedFolder, was: [Resident], now: [Resident]) {
  proved require may_be_saved(locked, was, now)
  proved require is_fair(was, now) and respects_last_days(was, now, locked.today())

  // The whole change goes in one entry, which has nothing else.
  claim before journal.commit(_, entry) {
    is_whole_change(entry.records, was, now) and entry.marked is none
  }

  claim if succeeds { now == was or journal.commit returned _ }

  records = changed_records(was, now)
  if not records.is_empty() { journal.commit(locked, Entry { records }) }
}

// Saves the marked space, in the same entry as the records that it changes.
fn save_mark(locked: LockedFolder, was: [Resident], now: [Resident], marked: Space) {
  proved require may_be_saved(locked, was, now)
  proved require is_fair_mark(was, now, marked) and locked.holds_everyone()
  claim before journal.commit(_, entry) {
    is_whole_change(entry.records, was, now) and entry.marked == marked
  }

  claim if succeeds { now == was or journal.commit returned _ }

  records = changed_records(was, now)
  if not records.is_empty() { journal.commit(locked, Entry { records, marked }) }
}

fn changed_records(was: [Resident], now: [Resident]) -> List<Resident> {
  now.filter(member => not was.has(member))
}

// Returns every record, or fails if they don't fit together. It seldom takes locks, so that it
// holds nobody up. So the records may be out of date, and from different moments.
fn read_all_maybe_stale(shared: SharedFolder) -> List<Resident> {
  claim if succeeds { has_checked_everyone() }

  records = shared.peek_records()

  // A mark, or a ring that completes during the reading, looks like damage. Only locks can tell
  // them apart.
  looks_sound = shared.complex_at_open.find_damage(records) is none
  if looks_sound { records } else { lock_and_read_all(shared) }
}

// Returns every record, as they all were at one moment, or fails if they don't fit together. It has
// let go of the locks by then.
pub fn lock_and_read_all(shared: SharedFolder) -> List<Resident> {
  claim if succeeds { locks.are_all_released() }
  claim if succeeds { result.map(record => record.unit) == shared.units() }
  claim if succeeds {
    last LockedFolder.read_complex_without_journal returned complex
      and have_own_spaces(result, complex.spaces)
  }

  read_all_under_lock(shared, journal.lock_all_settled(shared))
}

// The same, for a caller that holds every lock and has finished every half-done change. The records
// stay current for as long as it holds them.
fn read_all_under_lock(shared: SharedFolder, locked: LockedFolder) -> List<Resident> {
  proved require every unit in shared.units() { locked.holds(unit) }

  records = locked.read_records(shared.units())
  if locked.read_complex_without_journal().find_damage(records) is some(damage) { fail damage }
  records
}

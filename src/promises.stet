// What residents are promised about their records, worded from SPEC.md. Only claims use these.
// They call none of the program's own rules, so that a slip there can't be in both.
import time { Date }
import ./resident { Resident, Space }

// Who comes after this position in a ring of that size. The first comes after the last.
pub spec fn next_position(at: Int, size: Int) -> Int {
  if at + 1 == size { 0 } else { at + 1 }
}

// Given a ring's members in order, the one at this position is offered the next one's space.
pub spec fn offered_space(members: [Resident], at: Int) -> Space {
  require 0 <= at < members.size

  members[next_position(at, members.size)].space
}

// The record of a resident who has been freed, with nothing left of their ring.
pub spec fn out_of_ring(resident: Resident) -> Resident {
  Resident { ..resident, ring: [], offer_id: none, last_day: none, has_confirmed: false }
}

// Each resident has one of these spaces, and no two have the same one.
pub spec fn have_own_spaces(residents: [Resident], spaces: [Space]) -> Bool {
  (every resident in residents { spaces.has(resident.space) })
    and every i in 0..residents.size, j in 0..i {
      residents[i].space.name != residents[j].space.name
    }
}

// The move would leave them without the accessible space that they need and have.
pub spec fn would_strand(resident: Resident, space: Space) -> Bool {
  resident.needs_accessible and resident.space.is_accessible and not space.is_accessible
}

// They're in a ring whose last day has passed.
pub spec fn has_expired(resident: Resident, today: Date) -> Bool {
  resident.ring.size > 0 and resident.last_day is some(last_day) and last_day < today
}

// These are several different residents, neither in a ring nor paused, who would each take the next
// one's space.
pub spec fn could_be_ring(residents: [Resident]) -> Bool {
  residents.size >= 2 and every i, resident in residents {
    next = offered_space(residents, i)
    resident.ring.is_empty()
      and resident.missed_day is none
      and (every j in 0..i { residents[j].unit != resident.unit })
      and next.name != resident.space.name
      and resident.wishes.has(next.name)
      and not would_strand(resident, next)
  }
}

pub spec fn is_fair(was: [Resident], now: [Resident]) -> Bool {
  now.size == was.size
    and (every i in 0..was.size { is_fair_to(was[i], now[i]) })
    and (nobody_moves(was, now) or whole_ring_moves(was, now))
    // No space is lost, made up or given to two people.
    and is_permutation(was.map(each => each.space), now.map(each => each.space))
}

pub spec fn is_fair_to(was: Resident, now: Resident) -> Bool {
  now.unit == was.unit
    and (now.space == was.space or was.wishes.has(now.space.name))
    and (if (was.needs_accessible or now.needs_accessible) and was.space.is_accessible {
      now.space.is_accessible
    })
}

pub spec fn nobody_moves(was: [Resident], now: [Resident]) -> Bool {
  now.size == was.size and every i in 0..was.size { now[i].space == was[i].space }
}

// These are all the members of one offer of a ring, and each of them moves.
pub spec fn whole_ring_moves(was: [Resident], now: [Resident]) -> Bool {
  now.size == was.size and every i in 0..was.size {
    was[i].ring == was.map(each => each.unit)
      and was[i].offer_id == was[0].offer_id
      and now[i].space != was[i].space
  }
}

// An offer's last day never changes, and nobody moves after it.
pub spec fn respects_last_days(was: [Resident], now: [Resident], today: Date) -> Bool {
  now.size == was.size and every i, before in was {
    (if before.ring.size > 0 and now[i].ring.size > 0 and before.last_day is not none {
      now[i].last_day == before.last_day
    }) and (if has_expired(before, today) { now[i].space == before.space })
  }
}

// A resident is only paused for a ring that expired without their confirmation, and then joins
// none.
pub spec fn pauses_fairly(was: [Resident], now: [Resident], today: Date) -> Bool {
  now.size == was.size and every i, before in was {
    (if now[i].missed_day is not none and now[i].missed_day != before.missed_day {
      has_expired(before, today) and not before.has_confirmed
    }) and (if before.missed_day is not none and before.ring.is_empty() { now[i].ring.is_empty() })
  }
}

// Given a ring's members in order, nobody's agreement to an accessible space becomes an agreement
// to an ordinary one.
pub spec fn respects_confirmations(was: [Resident], now: [Resident]) -> Bool {
  now.size == was.size and every i, member in now {
    if member.has_confirmed and offered_space(was, i).is_accessible {
      offered_space(now, i).is_accessible
    }
  }
}

// Nobody moves or loses a wish, and each ring that hasn't expired stays, with its confirmations.
pub spec fn is_harmless_sweep(was: [Resident], now: [Resident], today: Date) -> Bool {
  nobody_moves(was, now) and every i, before in was {
    now[i].wishes == before.wishes
      and (if before.ring.size > 0 and not has_expired(before, today) {
        now[i].ring == before.ring
          and now[i].offer_id == before.offer_id
          and now[i].has_confirmed == before.has_confirmed
      })
  }
}

// Someone has the marked space, and no other changes. Nobody moves, or loses an accessible space
// that they need. Each record is otherwise as it was, or else just out of its ring. It may lose
// just its confirmation if the space is marked ordinary.
pub spec fn is_fair_mark(was: [Resident], now: [Resident], marked: Space) -> Bool {
  now.size == was.size and now.any(each => each.space == marked) and every i, before in was {
    space = now[i].space
    kept = Resident { ..before, space }
    waiting = Resident { ..kept, has_confirmed: false }
    freed = out_of_ring(kept)
    space.name == before.space.name
      and (space == before.space or space == marked)
      and not would_strand(before, space)
      and (now[i] == kept or now[i] == freed or (now[i] == waiting and not marked.is_accessible))
  }
}

// The leaver has no wishes, everyone who named the same offer is free, and nothing else changes.
pub spec fn ends_only_own_offer(was: [Resident], now: [Resident], leaver: Resident) -> Bool {
  now.size == was.size and every i, before in was {
    if before.unit == leaver.unit {
      now[i] == Resident { ..out_of_ring(before), wishes: [] }
    } else if before.ring == leaver.ring and before.offer_id == leaver.offer_id {
      now[i] == out_of_ring(before)
    } else {
      now[i] == before
    }
  }
}

// If each written record replaces its unit's, then `was` becomes `now`, and nothing else changes.
pub spec fn is_whole_change(written: [Resident], was: [Resident], now: [Resident]) -> Bool {
  now.size == was.size
    and (every record in written { now.has(record) })
    and (every i in 0..now.size { now[i] == was[i] or written.has(now[i]) })
    and every record in written, member in now {
      if record.unit == member.unit { record == member }
    }
}

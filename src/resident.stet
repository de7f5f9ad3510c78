// What's known about one resident. The shared folder has one of these records for each.
import json { Json }
import time { Date }
import uuid { Uuid }

// A unit's name is part of a file's name, so this leaves room below the usual limit of 255 bytes.
const max_name_bytes = 100

// The name of a unit or a space, such as 101동1203호 or B2-041.
pub type Name = Text
  where is_name(it), "must be 1 to 100 bytes of Hangul, Latin letters, digits and inner hyphens"

fn is_name(text: Str) -> Bool {
  1 <= text.size <= max_name_bytes
    and not text.starts_with("-")
    and not text.ends_with("-")
    and text.chars.all(c => c is '가'..='힣' | 'a'..='z' | 'A'..='Z' | '0'..='9' | '-')
}

pub data Space { name: Name, is_accessible: Bool }

pub data Resident {
  unit: Name,
  space: Space,
  needs_accessible: Bool,
  wishes: List<Name> = [],  // The spaces that they'd accept, in the order that they posted them.
  ring: List<Name> = [],  // The units in the ring that holds them, if any, in the ring's order.
  offer_id: Uuid? = none,  // Which offer of that ring it is. Older versions' offers have no id.
  last_day: Date? = none,  // That offer's. An older version's offer has none until a sweep.
  has_confirmed: Bool = false,  // Whether they've agreed to their move in that offer.
  moved_from: Name? = none,  // Their old space, from when a ring completes until they next post.
  missed_day: Date? = none,  // The last day that they let pass, until they next post or search.
}

pub Resident is Json { is_saved = true }

// Someone who needs an accessible space, and has one, can only move to another.
pub fn Resident.can_use(self, space: Space) -> Bool {
  space.is_accessible or not (@needs_accessible and @space.is_accessible)
}

pub fn Resident.can_move_to(self, space: Space) -> Bool {
  space.name != @space.name and @can_use(space)
}

pub fn Resident.wants(self, space: Space) -> Bool {
  @wishes.has(space.name) and @can_move_to(space)
}

pub fn Resident.is_paused(self) -> Bool { @missed_day is not none }

pub fn Resident.names_same_offer(self, other: Resident) -> Bool {
  @ring == other.ring and @offer_id == other.offer_id
}

// Their record once they're out of their ring.
pub fn Resident.freed(self) -> Resident {
  Resident { ..self, ring: [], offer_id: none, last_day: none, has_confirmed: false }
}

expect ["101동1203호", "B2-041", "7"].all(is_name)
expect not ["", "-a", "a-", "..", "a/b", "a b", "a,b", "a\n"].any(is_name)
expect is_name("a".repeat(100)) and not is_name("a".repeat(101))

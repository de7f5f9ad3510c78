// What residents and the office read at the terminal.
import csv
import time { Date }
import ./group { Group, MarkEffect, Refusal, next_space }
import ./resident { Name, Resident, Space }
import ./roster { yes_or_no }

// Says where one member of the group stands.
pub fn status(group: Group, unit: Name, today: Date) -> Text {
  at = group.members.find_where(each => each.unit == unit) else panic("it's the unit's group")
  member = group.members[at]
  var lines: List<Text> = ["{unit} has space {describe(member.space)}."]
  if member.needs_accessible { lines.push("Needs an accessible space.") }
  if member.moved_from is some(old_space) {
    lines.push("Moved from {old_space}: the ring is complete.")
  } else if member.wishes.is_empty() {
    lines.push("No wishes.")
  } else {
    lines.push("Wishes: {member.wishes.join(" ")}")
    lines.append(if group.is_ring() { ring_lines(group, at, today) } else { [why_no_ring(member)] })
  }

  lines.join("\n")
}

fn why_no_ring(member: Resident) -> Text {
  missed_day = member.missed_day else return "No ring yet."
  "Paused: no confirmation by {missed_day}. To go on: search {member.unit}"
}

fn ring_lines(ring: Group, reader: Size, today: Date) -> List<Text> {
  members = ring.members
  var lines: List<Text> = [heading(ring, today)]
  for at, member in members {
    answer = if member.has_confirmed { "confirmed" } else { "waiting" }
    lines.push(
      "  {member.unit}: {member.space.name} -> {describe(next_space(members, at))}, {answer}"
    )
  }

  if not members[reader].has_confirmed and ring.expired_after(today) is none {
    lines.push("To agree: confirm {members[reader].unit} {next_space(members, reader).name}")
  }

  lines
}

fn heading(ring: Group, today: Date) -> Text {
  last_day = ring.last_day() else return "In a ring of {ring.members.size}:"
  term = if ring.expired_after(today) is none { "until" } else { "expired after" }
  "In a ring of {ring.members.size}, {term} {last_day}:"
}

fn describe(space: Space) -> Text {
  if space.is_accessible { "{space.name} (accessible)" } else { space.name }
}

// Says that a post was accepted, given the record from before it.
pub fn posted(was: Resident) -> Text {
  old_space = was.moved_from else return "Posted."
  "Moved from {old_space} to {was.space.name}: the ring is complete.\nPosted."
}

pub fn marked(space: Space, holder: Name) -> Text {
  "{space.name} {if space.is_accessible { "is" } else { "isn't" }} accessible. {holder} has it."
}

// Returns none if the office has nobody to tell.
pub fn mark_warning(space: Space, effect: MarkEffect) -> Text? {
  match effect {
    :ring_unchanged => none
    :called_off(members) =>
      "the ring of {members.join(" ")} is called off, or it would take a needed accessible space"
    :made_ordinary(taker) =>
      "tell {taker} that {space.name}, which their ring offers, is no longer accessible. "
        + "Any confirmation that they gave doesn't count"
  }
}

pub fn refusal(reason: Refusal) -> Text {
  match reason {
    :own_space(space) => "{space} is your own space"
    :not_accessible(space) => "you need an accessible space, and {space} isn't one"
    :not_offered(space) => "no ring offers you {space} now"
    :expired(last_day) => "your ring expired after {last_day}"
    :too_late(space) => "too late: your ring is complete, and your space is now {space}"
    :needed(space, holder) =>
      "{holder} needs an accessible space, and has {space}, so {space} still counts as accessible. "
        + "To record the change: need {holder} no, then mark {space} no, then need {holder} yes"
  }
}

pub fn disagreement(record: Resident) -> Text {
  unit = record.unit
  problem = if record.ring.has(unit) {
    "the records of {unit}'s ring disagree"
  } else {
    "{unit} isn't in its own ring"
  }

  "{problem}. To leave it: withdraw {unit}"
}

// Says that a sweep has ended a ring, given its members' new records.
pub fn expired(members: [Resident]) -> Text {
  "Expired: {list_units(members)}. Paused: {list_units(members.filter(each => each.is_paused()))}."
}

fn list_units(members: [Resident]) -> Text {
  if members.is_empty() { "nobody" } else { members.map(member => member.unit).join(" ") }
}

pub fn offered(ring: [Name], last_day: Date) -> Text {
  "Offered: {ring.join(" ")}, until {last_day}."
}

// CSV, with a row for each member of each ring.
pub fn rings_table(rings: [Group]) -> Text {
  var out = csv.Writer.for_programs(',', line_ending: :lf)
  out.write_row(["ring", "unit", "from", "to", "confirmed", "last_day"])
  for index, ring in rings {
    last_day = if ring.last_day() is some(day) { "{day}" } else { "" }
    for at, member in ring.members {
      out.write_row([
        "{index + 1}",
        member.unit,
        member.space.name,
        next_space(ring.members, at).name,
        yes_or_no(member.has_confirmed),
        last_day,
      ])
    }
  }

  out.take_text()
}

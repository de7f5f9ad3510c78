// What a resident reads at the terminal.
import ./group { Group, Refusal, next_space }
import ./resident { Name, Space }

// Says where one member of the group stands.
pub fn status(group: Group, unit: Name) -> Text {
  member = group.members.first_where(each => each.unit == unit) else panic("it's the unit's group")
  var lines: List<Text> = ["{unit} has space {describe(member.space)}."]
  if member.needs_accessible { lines.push("Needs an accessible space.") }
  lines.push(
    if member.wishes.is_empty() { "No wishes." } else { "Wishes: {member.wishes.join(" ")}" }
  )
  if group.is_ring() {
    lines.append(ring_lines(group))
  } else if not member.wishes.is_empty() {
    lines.push("No ring yet.")
  }

  lines.join("\n")
}

fn ring_lines(ring: Group) -> List<Text> {
  var lines: List<Text> = ["In a ring of {ring.members.size}:"]
  for at, member in ring.members {
    lines.push("  {member.unit}: {member.space.name} -> {describe(next_space(ring.members, at))}")
  }

  lines
}

fn describe(space: Space) -> Text {
  if space.is_accessible { "{space.name} (accessible)" } else { space.name }
}

pub fn refusal(reason: Refusal) -> Text {
  match reason {
    :own_space(space) => "{space} is your own space"
    :not_accessible(space) => "you need an accessible space, and {space} isn't one"
  }
}

// What a resident reads at the terminal.
import ./group { Group, Refusal }
import ./resident { Name, Space }

// Says where one member of the group stands.
pub fn status(group: Group, unit: Name) -> Text {
  member = group.members.first_where(each => each.unit == unit) else panic("it's the unit's group")
  var lines: List<Text> = ["{unit} has space {describe(member.space)}."]
  if member.needs_accessible { lines.push("Needs an accessible space.") }
  lines.push(
    if member.wishes.is_empty() { "No wishes." } else { "Wishes: {member.wishes.join(" ")}" }
  )
  lines.join("\n")
}

fn describe(space: Space) -> Text {
  if space.is_accessible { "{space.name} (accessible)" } else { space.name }
}

pub fn refusal(reason: Refusal) -> Text {
  match reason {
    :own_space(space) => "{space} is your own space"
    :not_accessible(space) => "you need an accessible space, and {space} isn't one"
  }
}

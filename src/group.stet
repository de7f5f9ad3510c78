// The rules for changing records. They use no files: a Group is the records that one command has
// locked.
import ./resident { Name, Resident, Space }

// What one resident can ask for.
pub type Action = look | post(List<Space>) | withdraw(List<Name>) | withdraw_all

pub type Refusal = own_space(Name) | not_accessible(Name)

pub type Group { pub readonly members: List<Resident> }

pub fn Group.of(take members: List<Resident>) -> Group { Group { members } }

// Carries out the action for the member at that position.
pub fn Group.apply(edit self, actor: Size, action: Action) {
  require actor < @members.size

  match action {
    :look => {}
    :post(spaces) => @post(actor, spaces)
    :withdraw(spaces) => @withdraw(actor, spaces)
    :withdraw_all => @withdraw(actor, copy @members[actor].wishes)
  }
}

// Adds the spaces to the member's wishes. If one is refused, none is added.
fn Group.post(edit self, actor: Size, spaces: [Space]) {
  require actor < @members.size

  edit member = @members[actor]
  for space in spaces {
    if space.name == member.space.name { fail Refusal.own_space(space.name) }
    if not member.can_use(space) { fail Refusal.not_accessible(space.name) }
  }

  for space in spaces { member.wishes.push_unique(space.name) }
}

fn Group.withdraw(edit self, actor: Size, spaces: [Name]) {
  require actor < @members.size

  edit member = @members[actor]
  if spaces.has(member.space.name) { fail Refusal.own_space(member.space.name) }
  member.wishes.retain(wish => not spaces.has(wish))
}

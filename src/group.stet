// The rules for changing records. They use no files: a Group is the records that one command has
// locked.
import ./resident { Name, Resident, Space }

// What one resident can ask for.
pub type Action =
  | look
  | post(List<Space>)
  | withdraw(List<Name>)
  | withdraw_all
  | confirm(Name)
  | set_need(Bool)

pub type Refusal =
  | own_space(Name)
  | not_accessible(Name)
  | not_offered(Name)
  | too_late(new_space: Name)

// Either residents who are in no ring, or all the members of one, in its order. In a ring, each
// member is to get the next one's space, and the last is to get the first's.
pub type Group { pub readonly members: List<Resident> }

// Returns none if the records contradict each other.
pub fn Group.of(take members: List<Resident>) -> Group? {
  if are_free(members) or are_ring(members) { Group { members } } else { none }
}

fn are_free(members: [Resident]) -> Bool {
  members.all(member => member.ring.is_empty() and not member.has_confirmed)
}

fn are_ring(members: [Resident]) -> Bool {
  units = members.map(member => member.unit)
  can_trade(members) and members.all(member => member.ring == units)
}

// Whether there are several members, all different, who each want the next one's space.
fn can_trade(members: [Resident]) -> Bool {
  members.size >= 2
    and (every i in 0..members.size, j in 0..i { members[i].unit != members[j].unit })
    and (every i in 0..members.size { members[i].wants(next_space(members, i)) })
}

pub fn next_space(members: [Resident], at: Size) -> read Space {
  require at < members.size

  members[if at + 1 == members.size { 0 } else { at + 1 }].space
}

pub fn Group.is_ring(self) -> Bool { not are_free(@members) }

// Holds the members in a ring, unless they're held already or can't trade. Returns whether it did.
pub fn Group.offer(edit self) -> Bool {
  if not are_free(@members) or not can_trade(@members) { return false }
  ring = @members.map(member => member.unit)
  @members = @members.map(member => Resident { ..member, ring })
  true
}

// Carries out the action for the member at that position.
pub fn Group.apply(edit self, actor: Size, action: Action) {
  require actor < @members.size

  match action {
    :look => {}
    :post(spaces) => @post(actor, spaces)
    :withdraw(spaces) => @withdraw(actor, spaces)
    :withdraw_all => @withdraw(actor, copy @members[actor].wishes)
    :confirm(space) => @confirm(actor, space)
    :set_need(needs_accessible) => @set_need(actor, needs_accessible)
  }
}

// Adds the spaces to the member's wishes. If one is refused, none is added.
fn Group.post(edit self, actor: Size, spaces: [Space]) {
  require actor < @members.size

  edit member = @members[actor]
  for space in spaces {
    if space.name == member.space.name { fail Refusal.own_space(space.name) }
    if not member.can_use(space) { fail Refusal.not_accessible(space.name) }
  }

  for space in spaces { member.wishes.push_unique(space.name) }
  member.moved_from = none
}

fn Group.withdraw(edit self, actor: Size, spaces: [Name]) {
  require actor < @members.size

  own = @members[actor].space.name
  if @members[actor].moved_from is not none { fail Refusal.too_late(own) }
  if spaces.has(own) { fail Refusal.own_space(own) }
  @members[actor].wishes.retain(wish => not spaces.has(wish))
  call_off_if_broken(edit @members)
}

// Wishes that the need rules out are kept, but no ring grants them.
fn Group.set_need(edit self, actor: Size, needs_accessible: Bool) {
  require actor < @members.size

  @members[actor].needs_accessible = needs_accessible
  call_off_if_broken(edit @members)
}

// A confirmation names the space, so that it can't be taken for a different move if another ring
// has replaced the one that the member saw.
fn Group.confirm(edit self, actor: Size, space: Name) {
  require actor < @members.size

  // Repeating a confirmation is harmless, even once the ring has completed.
  if @members[actor].moved_from is not none and @members[actor].space.name == space { return }
  if not @is_ring() or next_space(@members, actor).name != space { fail Refusal.not_offered(space) }

  @members[actor].has_confirmed = true
  if @members.all(member => member.has_confirmed) { @members = completed(@members) }
}

// Gives each member the next one's space. Their wishes are spent.
fn completed(members: [Resident]) -> List<Resident> {
  List.filled_by(members.size, at => Resident {
    ..members[at],
    space: next_space(members, at),
    wishes: [],
    ring: [],
    has_confirmed: false,
    moved_from: members[at].space.name,
  })
}

// Frees all of a ring's members if one of them no longer wants their part. They keep their wishes.
fn call_off_if_broken(edit members: List<Resident>) {
  if not can_trade(members) {
    members = members.map(member => Resident { ..member, ring: [], has_confirmed: false })
  }
}

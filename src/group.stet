// The rules for changing a Group, which is the records that one command has locked: an offer, a
// sweep, a mark and each of a resident's actions. They use no files.
import time { Date }
import uuid { Uuid }
import ./actions { Action, Request }
import ./calendar { Today }
import ./promises {
  could_be_ring, has_expired, is_fair, is_fair_mark, is_harmless_sweep, next_position, nobody_moves,
  offered_space, out_of_ring, respects_confirmations, respects_last_days, would_strand,
}
import ./resident { Name, Resident, Space }

pub type Refusal =
  | own_space(Name)
  | not_accessible(Name)
  | not_offered(Name)
  | expired(last_day: Date)
  | too_late(new_space: Name)
  | needed(space: Name, holder: Name)

// What a mark did to the ring that has its space, if there is one.
pub type MarkEffect =
  | ring_unchanged
  | called_off(members: List<Name>)
  | made_ordinary(taker: Name)  // The ring goes on, but this member has to confirm anew.

// Either residents who are in no ring, or all the members of one, in its order. In a ring, each
// member is to get the next one's space, and the last is to get the first's.
pub type Group { pub readonly members: List<Resident> }
  claim are_different(@members)
  claim are_free(@members) or are_ring(@members)

// Returns none if the records contradict each other.
pub fn Group.of(take members: List<Resident>) -> Group? {
  claim if result is some(group) { group.members == old members }

  // It refuses nothing that a Group may hold, so whatever one command saved, the next can use.
  claim (result is not none)
    == (are_different(old members) and (are_free(old members) or are_ring(old members)))

  if not are_different(members) { return none }
  if are_free(members) or are_ring(members) { Group { members } } else { none }
}

pub fn are_different(members: [Resident]) -> Bool {
  every i in 0..members.size, j in 0..i { members[i].unit != members[j].unit }
}

fn are_free(members: [Resident]) -> Bool {
  members.all(member => member.ring.is_empty() and not member.has_confirmed)
}

fn are_ring(members: [Resident]) -> Bool {
  units = members.map(member => member.unit)
  can_trade(members)
    and members.all(member => member.ring == units and member.names_same_offer(members[0]))
    and members.all(member => member.last_day == members[0].last_day)
}

// Whether there are several members, all different and none paused, who each want the next one's
// space.
fn can_trade(members: [Resident]) -> Bool {
  members.size >= 2
    and are_different(members)
    and members.all(member => not member.is_paused())
    and (every i in 0..members.size { members[i].wants(next_space(members, i)) })
}

pub fn next_space(members: [Resident], at: Size) -> read Space {
  require at < members.size

  members[if at + 1 == members.size { 0 } else { at + 1 }].space
}

pub fn Group.is_ring(self) -> Bool { not are_free(@members) }

pub fn Group.units(self) -> List<Name> { @members.map(member => member.unit) }

pub fn Group.last_day(self) -> Date? {
  if @is_ring() { @members[0].last_day } else { none }
}

// The ring's last day, if that has passed.
pub fn Group.expired_after(self, today: Date) -> Date? {
  last_day = try @last_day()
  if today > last_day { last_day } else { none }
}

// Holds the members in a ring, unless they're held already or can't trade. Returns whether it did.
pub fn Group.offer(edit self, offer_id: Uuid, today: Today) -> Bool {
  claim is_fair(old @members, @members) and nobody_moves(old @members, @members)
  claim result == could_be_ring(old @members)

  // Each member is put in the ring, or none is, and nothing else changes.
  claim every i, was in old @members {
    @members[i]
      == if result {
        Resident {
          ..was,
          ring: @members.map(each => each.unit),
          offer_id,
          last_day: calendar.last_day_from(today),
        }
      } else {
        was
      }
  }

  // A new ring starts with no confirmations, and takes nobody from another ring.
  claim if result {
    every member in @members { not member.has_confirmed }
  }

  claim if result {
    every member in old @members { member.ring.is_empty() }
  }

  if not are_free(@members) or not can_trade(@members) { return false }
  ring = @members.map(member => member.unit)
  last_day = calendar.last_day_from(today)
  @members = @members.map(member => Resident { ..member, ring, offer_id, last_day })
  true
}

pub fn Group.needs_sweep(self, today: Date) -> Bool {
  @expired_after(today) is not none or @lacks_last_day()
}

fn Group.lacks_last_day(self) -> Bool { @is_ring() and @last_day() is none }

// Ends the ring if it has expired, and pauses the members who hadn't confirmed. An older version's
// ring is given a last day.
pub fn Group.sweep(edit self, today: Today) {
  claim is_fair(old @members, @members) and is_harmless_sweep(old @members, @members, today)
  claim every i, was in old @members {
    if has_expired(was, today) {
      missed_day = if was.has_confirmed { none } else { was.last_day }
      @members[i] == Resident { ..out_of_ring(was), missed_day }
    } else if was.ring.size > 0 and was.last_day is none {
      @members[i] == Resident { ..was, last_day: calendar.last_day_from(today) }
    } else {
      @members[i] == was
    }
  }

  if @expired_after(today) is some(last_day) {
    @members = @members.map(member => Resident {
      ..member.freed(),
      missed_day: if member.has_confirmed { none } else { last_day },
    })
  } else if @lacks_last_day() {
    last_day = calendar.last_day_from(today)
    @members = @members.map(member => Resident { ..member, last_day })
    prove @members.map(each => each.unit) == (old @members).map(each => each.unit)
    prove can_trade(@members)
  }
}

// Marks the member's space as accessible or not. Their ring goes on, unless it would now leave
// someone without the accessible space that they need and have. If the space becomes ordinary,
// whoever is offered it has to confirm again.
pub fn Group.mark(edit self, holder: Size, is_accessible: Bool) -> MarkEffect {
  require holder < @members.size

  spec own = (old @members)[holder]
  spec space = Space { name: own.space.name, is_accessible }
  spec becomes_ordinary = own.space.is_accessible and not is_accessible
  claim fails == (own.needs_accessible and becomes_ordinary)
  claim if fails or space == own.space { @members == old @members }
  claim if succeeds { is_fair_mark(old @members, @members, space) }
  claim respects_confirmations(old @members, @members)

  // A ring ends just if it would now strand someone. Otherwise only the space changes, and the
  // confirmation of whoever was offered it as accessible.
  claim if succeeds and own.ring.size > 0 {
    strands = any i in 0..@members.size { would_strand(@members[i], offered_space(@members, i)) }
    every i, was in old @members {
      if strands {
        @members[i].ring.is_empty()
      } else if i == holder {
        @members[i] == Resident { ..was, space }
      } else if becomes_ordinary and holder == next_position(i, @members.size) {
        @members[i] == Resident { ..was, has_confirmed: false }
      } else {
        @members[i] == was
      }
    }
  }

  // The effect that's reported is the one that it had.
  claim if succeeds {
    match result {
      :ring_unchanged => own.ring.is_empty() or (@is_ring() and not becomes_ordinary)
      :called_off(members) => own.ring.size > 0 and members == own.ring and not @is_ring()
      :made_ordinary(taker) => @is_ring() and becomes_ordinary and any i, member in @members {
        member.unit == taker and holder == next_position(i, @members.size)
      }
    }
  }

  was_ring = @is_ring()
  edit member = @members[holder]
  marked = Space { name: member.space.name, is_accessible }
  if marked == member.space { return :ring_unchanged }
  if not member.can_use(marked) { fail Refusal.needed(marked.name, member.unit) }
  member.space = marked
  taker = taker_of(@members, holder)
  if not is_accessible { @members[taker].has_confirmed = false }
  call_off_if_broken(edit @members)

  if not was_ring { return :ring_unchanged }
  if not @is_ring() { return :called_off(@units()) }
  if is_accessible { :ring_unchanged } else { :made_ordinary(@members[taker].unit) }
}

// The position of the member whom the ring offers the holder's space.
fn taker_of(members: [Resident], holder: Size) -> Size {
  require holder < members.size

  if holder == 0 { members.size - 1 } else { holder - 1 }
}

// Carries out the action for the member at that position.
pub fn Group.apply(edit self, actor: Size, action: Action, today: Date) {
  require actor < @members.size

  spec request = Request { was: old @members, actor, action, today }
  claim fails == request.is_refused()
  claim if fails { @members == old @members }
  claim is_fair(old @members, @members) and respects_last_days(old @members, @members, today)
  claim request.explains_moves(@members)
  claim request.explains_rings(@members)
  claim request.explains_confirmations(@members)
  claim request.explains_wishes(@members)
  claim request.explains_needs(@members)
  claim request.explains_pauses(@members)

  match action {
    :look => {}
    :resume => @members[actor].missed_day = none
    :post(spaces) => @post(actor, spaces)
    :withdraw(spaces) => @withdraw(actor, spaces)
    :withdraw_all => @withdraw_all(actor)
    :confirm(space) => @confirm(actor, space, today)
    :set_need(needs_accessible) => @set_need(actor, needs_accessible)
  }
}

// Adds the spaces to the member's wishes. If one is refused, none is added.
fn Group.post(edit self, actor: Size, spaces: [Space]) {
  require actor < @members.size

  spec was = @members
  edit member = @members[actor]
  for space in spaces {
    if space.name == member.space.name { fail Refusal.own_space(space.name) }
    if not member.can_use(space) { fail Refusal.not_accessible(space.name) }
  }

  member.wishes = without_repeats(member.wishes + spaces.map(space => space.name))
  member.moved_from = none
  member.missed_day = none
  prove every wish in was[actor].wishes { @members[actor].wishes.has(wish) }
  prove @members.map(each => each.unit) == was.map(each => each.unit)
}

// Keeps the first of each name, in order.
fn without_repeats(names: [Name]) -> List<Name> {
  claim every name: Name { result.has(name) == names.has(name) }

  Set.of(names).keys()
}

fn Group.withdraw(edit self, actor: Size, spaces: [Name]) {
  require actor < @members.size

  // A ring ends just if the space that it offers is withdrawn.
  claim if succeeds and (old self).is_ring() {
    ends = spaces.has(offered_space(old @members, actor).name)
    every i, was in old @members {
      kept = Resident { ..was, wishes: @members[i].wishes }
      @members[i] == if ends { out_of_ring(kept) } else { kept }
    }
  }

  spec was = @members
  refuse_if_moved(@members[actor])
  own = @members[actor].space.name
  if spaces.has(own) { fail Refusal.own_space(own) }
  withdrawn = Set.of(spaces)
  @members[actor].wishes.retain(wish => not withdrawn.has(wish))
  prove are_different(@members)
  prove every i in 0..was.size { next_space(@members, i) == offered_space(was, i) }
  prove if can_trade(was) {
    can_trade(@members) == not spaces.has(offered_space(was, actor).name)
  }

  call_off_if_broken(edit @members)
}

fn Group.withdraw_all(edit self, actor: Size) {
  require actor < @members.size

  refuse_if_moved(@members[actor])
  @members[actor].wishes.clear()
  call_off_if_broken(edit @members)
}

fn refuse_if_moved(member: Resident) {
  if member.moved_from is not none { fail Refusal.too_late(member.space.name) }
}

// Wishes that the need rules out are kept, but no ring grants them.
fn Group.set_need(edit self, actor: Size, needs_accessible: Bool) {
  require actor < @members.size

  @members[actor].needs_accessible = needs_accessible
  call_off_if_broken(edit @members)
}

// A confirmation names the space, so that it can't be taken for a different move if another ring
// has replaced the one that the member saw.
fn Group.confirm(edit self, actor: Size, space: Name, today: Date) {
  require actor < @members.size

  spec request = Request { was: old @members, actor, action: :confirm(space), today }
  claim fails == request.is_refused()
  claim is_fair(old @members, @members)
  claim every i, before in old @members {
    if request.completes() {
      @members[i] == Resident {
        ..out_of_ring(before),
        space: offered_space(old @members, i),
        wishes: [],
        moved_from: before.space.name,
      }
    } else if request.agrees() and i == actor {
      @members[i] == Resident { ..before, has_confirmed: true }
    } else {
      @members[i] == before
    }
  }

  // Repeating a confirmation is harmless, even once the ring has completed.
  if @members[actor].moved_from is not none and @members[actor].space.name == space { return }
  if @expired_after(today) is some(last_day) { fail Refusal.expired(last_day) }
  if not @is_ring() or next_space(@members, actor).name != space { fail Refusal.not_offered(space) }

  spec was = @members
  @members[actor].has_confirmed = true
  prove @members.map(each => each.space) == was.map(each => each.space)
  prove @members.map(each => each.unit) == was.map(each => each.unit)
  prove are_different(@members)
  if @members.all(member => member.has_confirmed) { @members = completed(@members) }
}

// Gives each member the next one's space. Their wishes are spent.
fn completed(members: [Resident]) -> List<Resident> {
  claim is_permutation(members.map(each => each.space), result.map(each => each.space))
  claim result.size == members.size and every i in 0..members.size {
    result[i].unit == members[i].unit
      and result[i].space == offered_space(members, i)
      and result[i].needs_accessible == members[i].needs_accessible
      and result[i].wishes.is_empty()
      and result[i].ring.is_empty()
      and not result[i].has_confirmed
  }

  moved = List.filled_by(members.size, at => Resident {
    ..members[at].freed(),
    space: next_space(members, at),
    wishes: [],
    moved_from: members[at].space.name,
  })

  proof rotation_is_permutation(members.map(each => each.space), moved.map(each => each.space))
  moved
}

proof fn rotation_is_permutation(before: [Space], after: [Space]) {
  require after.size == before.size
  require every i in 0..before.size { after[i] == before[next_position(i, before.size)] }
  claim is_permutation(before, after)

  if before.size > 0 { prove after == before[1..] + before[..1] }
}

// Frees all of a ring's members if one of them no longer wants their part. They keep their wishes.
fn call_off_if_broken(edit members: List<Resident>) {
  if not can_trade(members) { members = members.map(member => member.freed()) }
}

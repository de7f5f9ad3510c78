// What a resident can ask for, and what that's promised to do to their group's records. Group.apply
// carries it out. Like src/promises.stet, the spec here calls none of the program's own rules.
import time { Date }
import ./promises { has_expired, nobody_moves, offered_space, whole_ring_moves, would_strand }
import ./resident { Name, Resident, Space }

pub type Action =
  | look
  | resume
  | post(List<Space>)
  | withdraw(List<Name>)
  | withdraw_all
  | confirm(Name)
  | set_need(Bool)

// The member at position `actor` asks for the action, while the group's records are `was`.
pub spec data Request { was: List<Resident>, actor: Int, action: Action, today: Date }
  where 0 <= actor < was.size

spec fn is_offered(members: [Resident], at: Int, space: Name) -> Bool {
  0 <= at < members.size and members[at].ring.size > 0 and offered_space(members, at).name == space
}

pub spec fn Request.is_refused(self) -> Bool {
  member = @was[@actor]
  has_moved = member.moved_from is not none
  match @action {
    :look | :resume | :set_need(_) => false
    :post(spaces) => any space in spaces {
      space.name == member.space.name or would_strand(member, space)
    }
    :withdraw(spaces) => has_moved or spaces.has(member.space.name)
    :withdraw_all => has_moved
    :confirm(space) => not @agrees() and not (has_moved and space == member.space.name)
  }
}

// The member confirms, in time, the space that they're offered.
pub spec fn Request.agrees(self) -> Bool {
  @action is :confirm(space)
    and is_offered(@was, @actor, space)
    and not has_expired(@was[@actor], @today)
}

// They're the last to agree.
pub spec fn Request.completes(self) -> Bool {
  @agrees() and every i in 0..@was.size { i == @actor or @was[i].has_confirmed }
}

// The member no longer wants the space that their ring offers.
spec fn Request.declines(self) -> Bool {
  offered = offered_space(@was, @actor)
  not @is_refused() and match @action {
    :look | :resume | :post(_) | :confirm(_) => false
    :withdraw(spaces) => spaces.has(offered.name)
    :withdraw_all => true
    :set_need(need) => need and @was[@actor].space.is_accessible and not offered.is_accessible
  }
}

// The member at this position makes a post, and it isn't refused.
spec fn Request.is_post_by(self, at: Int) -> Bool {
  at == @actor and @action is :post(_) and not @is_refused()
}

// People move exactly when their ring completes, each to the space that it offered. A move is
// remembered until that resident next posts, so that a withdrawal that's too late is refused.
pub spec fn Request.explains_moves(self, now: [Resident]) -> Bool {
  if @completes() {
    whole_ring_moves(@was, now) and every i, before in @was {
      is_offered(@was, i, now[i].space.name) and now[i].moved_from == before.space.name
    }
  } else {
    nobody_moves(@was, now) and every i, before in @was {
      now[i].moved_from == if @is_post_by(i) { none } else { before.moved_from }
    }
  }
}

spec fn Request.ends_ring(self) -> Bool { @completes() or @declines() }

// A ring ends just when it completes or a member declines. Until then it's the same offer.
pub spec fn Request.explains_rings(self, now: [Resident]) -> Bool {
  now.size == @was.size and every i, before in @was {
    if @ends_ring() {
      now[i].ring.is_empty()
    } else {
      now[i].ring == before.ring and (before.ring.is_empty() or now[i].offer_id == before.offer_id)
    }
  }
}

// A confirmation lasts as long as its offer, and nobody is taken to have given one unless they did.
pub spec fn Request.explains_confirmations(self, now: [Resident]) -> Bool {
  now.size == @was.size and every i, before in @was {
    has_agreed = before.has_confirmed or (i == @actor and @agrees())
    now[i].has_confirmed == (has_agreed and not @ends_ring())
      and (if now[i].has_confirmed { now[i].offer_id == before.offer_id })
  }
}

// Only its owner's post adds a wish, and a wish stays until it's withdrawn or a ring completes.
pub spec fn Request.explains_wishes(self, now: [Resident]) -> Bool {
  now.size == @was.size and every i, before in @was {
    if @completes() {
      now[i].wishes.is_empty()
    } else if i == @actor and not @is_refused() {
      explains_own_wishes(@action, before.wishes, now[i].wishes)
    } else {
      now[i].wishes == before.wishes
    }
  }
}

spec fn explains_own_wishes(action: Action, was: [Name], now: [Name]) -> Bool {
  match action {
    :look | :resume | :confirm(_) | :set_need(_) => now == was
    :post(spaces) => (every wish in was { now.has(wish) })
      and (every space in spaces { now.has(space.name) })
      and every wish in now { was.has(wish) or spaces.any(space => space.name == wish) }
    :withdraw(spaces) => (every wish in was { spaces.has(wish) or now.has(wish) })
      and every wish in now { was.has(wish) and not spaces.has(wish) }
    :withdraw_all => now.is_empty()
  }
}

// A need for an accessible space is whatever its owner last said.
pub spec fn Request.explains_needs(self, now: [Resident]) -> Bool {
  now.size == @was.size and every i, before in @was {
    now[i].needs_accessible
      == if i == @actor and @action is :set_need(need) { need } else { before.needs_accessible }
  }
}

// No action pauses anyone, and a pause lasts until that resident's own post or search.
pub spec fn Request.explains_pauses(self, now: [Resident]) -> Bool {
  now.size == @was.size and every i, before in @was {
    resumes = @is_post_by(i) or (i == @actor and @action is :resume)
    now[i].missed_day == if resumes { none } else { before.missed_day }
  }
}

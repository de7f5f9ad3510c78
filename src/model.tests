// Runs long random histories through the real main, and through a plain model that has no files,
// locks or groups. Unit n is called Un and starts with space Sn. Days are counted from 0.
import random
import time
import server/scenarios { CommandResult, read_file, run_command, write_file }
import ./helpers { back_up, drop_journal, offer_warning, with_complex_of }

const unit_count = 6

data Person {
  space: Int,
  needs_access: Bool = false,
  wishes: List<Int> = [],
  last_day: Int = 0,  // Of their latest offer.
  has_confirmed: Bool = false,
  left: Int? = none,  // The space that they've just moved out of.
  is_paused: Bool = false,
}

data Model {
  people: List<Person>,
  is_accessible: List<Bool> = [true, true, true, false, false, false],  // For each space.
  rings: List<List<Int>> = [],
  today: Int = 0,
}

fn date(day: Int) -> time.Date { time.date(Moment.epoch() + 24h * (20_800 + day)) }

fn Model.would_strand(self, who: Int, space: Int) -> Bool {
  @people[who].needs_access and @is_accessible[@people[who].space] and not @is_accessible[space]
}

fn Model.offered(self, who: Int) -> Int? {
  ring = try @rings.first_where(each => each.has(who))
  @people[ring[((try ring.find(who)) + 1) % ring.size]].space
}

fn Model.has_expired(self, who: Int) -> Bool {
  @offered(who) is not none and @people[who].last_day < @today
}

// Tries every way to extend the path to a ring of that size, with the earliest wishes first.
fn Model.close(self, path: [Int], size: Int) -> List<Int>? {
  last = path[path.size - 1]
  if @people[last].is_paused { return none }
  for wish in @people[last].wishes {
    holder = @people.find_where(person => person.space == wish) else panic("no space is vacant")
    if @would_strand(last, wish) or @offered(holder) is not none { continue }
    if path.size == size and holder == path[0] { return copy path }
    if path.size < size and not path.has(holder) and @close(path + [holder], size) is some(ring) {
      return ring
    }
  }

  none
}

fn Model.search(edit self, who: Int) {
  @people[who].is_paused = false
  @offer(who)
}

fn Model.offer(edit self, who: Int) {
  for size in 2..=5 {
    if @close([who], size) is some(ring) {
      for member in ring { @people[member].last_day = @today + 7 }
      return @rings.push(ring)
    }
  }
}

fn Model.end_ring(edit self, who: Int) {
  ring = @rings.remove(@rings.find_where(each => each.has(who)) else panic("they're in a ring"))
  for member in ring { @people[member].has_confirmed = false }
}

// This and the next two return whether the command is accepted.
fn Model.post(edit self, who: Int, space: Int) -> Bool {
  if space == @people[who].space or @would_strand(who, space) { return false }
  @people[who].wishes.push_unique(space)
  @people[who].left = none
  @search(who)
  true
}

fn Model.withdraw(edit self, who: Int, space: Int?) -> Bool {
  if @people[who].left is not none or space == @people[who].space { return false }
  @people[who].wishes.retain(wish => space is some(named) and wish != named)
  if @offered(who) is some(offer) and not @people[who].wishes.has(offer) { @end_ring(who) }
  true
}

fn Model.confirm(edit self, who: Int, space: Int) -> Bool {
  if @has_expired(who) { return false }
  if @offered(who) != space {
    return @people[who].left is not none and @people[who].space == space
  }

  @people[who].has_confirmed = true
  before = copy self
  ring = before.rings.first_where(each => each.has(who)) else panic("they're in a ring")
  if ring.all(member => before.people[member].has_confirmed) {
    @end_ring(who)
    for member in ring {
      new_space = before.offered(member) else panic("they're in a ring")
      left = @people[member].space
      @people[member] = Person { ..@people[member], space: new_space, wishes: [], left }
    }
  }

  true
}

fn Model.set_need(edit self, who: Int, needs_access: Bool) {
  @people[who].needs_access = needs_access
  if @offered(who) is some(offer) and @would_strand(who, offer) { @end_ring(who) }
}

// Whoever is offered the space, if this mark would make it ordinary.
fn Model.let_down_by(self, space: Int, is_accessible: Bool) -> Int? {
  for who in 0..unit_count {
    if @offered(who) == space and @is_accessible[space] and not is_accessible { return who }
  }

  none
}

// Returns what it prints, or none if it's refused. Whoever needs and has an accessible space keeps
// one.
fn Model.mark(edit self, space: Int, is_accessible: Bool) -> Text? {
  holder = @people.find_where(person => person.space == space) else panic("no space is vacant")
  if @people[holder].needs_access and @is_accessible[space] and not is_accessible { return none }
  if @let_down_by(space, is_accessible) is some(who) { @people[who].has_confirmed = false }
  @is_accessible[space] = is_accessible
  for who in 0..unit_count {
    if @offered(who) is some(offer) and @would_strand(who, offer) { @end_ring(who) }
  }

  "S{space} {if is_accessible { "is" } else { "isn't" }} accessible. U{holder} has it.\n"
}

fn names(people: [Int]) -> Text { people.map(who => "U{who}").join(" ") }

// Returns what it prints.
fn Model.sweep(edit self) -> Text {
  var text = ""
  expired = @rings.filter(ring => @has_expired(ring[0])).sorted()
  for ring in expired {
    silent = ring.filter(who => not @people[who].has_confirmed)
    for who in silent { @people[who].is_paused = true }
    @end_ring(ring[0])
    text.add("Expired: {names(ring)}. Paused: {names(silent)}.\n")
  }

  kept = @rings.size
  for who in 0..unit_count { @offer(who) }
  for ring in @rings[kept..] {
    text.add("Offered: {names(ring)}, until {date(@today + 7)}.\n")
  }

  "{text}Swept: {expired.size} expired, {@rings.size - kept} offered.\n"
}

fn Model.rings_table(self) -> Text {
  var text = "ring,unit,from,to,confirmed,last_day\n"
  for index, ring in @rings.sorted() {
    for who in ring {
      person = @people[who]
      offer = @offered(who) else panic("they're in a ring")
      text.add("{index + 1},U{who},S{person.space},S{offer},")
      text.add("{yes_no(person.has_confirmed)},{date(person.last_day)}\n")
    }
  }

  text
}

fn yes_no(is_so: Bool) -> Str {
  if is_so { "yes" } else { "no" }
}

fn Model.roster(self) -> Text {
  var text = "unit,space,accessible,needs_accessible\n"
  for who, person in @people {
    is_accessible = @is_accessible[person.space]
    text.add("U{who},S{person.space},{yes_no(is_accessible)},{yes_no(person.needs_access)}\n")
  }

  text
}

fn Model.describe(self, space: Int) -> Text {
  if @is_accessible[space] { "S{space} (accessible)" } else { "S{space}" }
}

// What the terminal tells this person.
fn Model.status(self, who: Int) -> Text {
  person = @people[who]
  var text = "U{who} has space {@describe(person.space)}.\n"
  if person.needs_access { text.add("Needs an accessible space.\n") }
  if person.left is some(space) { return "{text}Moved from S{space}: the ring is complete.\n" }
  if person.wishes.is_empty() { return "{text}No wishes.\n" }

  text.add("Wishes: {person.wishes.map(wish => "S{wish}").join(" ")}\n")
  if person.is_paused {
    return "{text}Paused: no confirmation by {date(person.last_day)}. To go on: search U{who}\n"
  }

  ring = @rings.first_where(each => each.has(who)) else return "{text}No ring yet.\n"
  term = if @has_expired(who) { "expired after" } else { "until" }
  text.add("In a ring of {ring.size}, {term} {date(person.last_day)}:\n")
  for member in ring {
    offer = @describe(@offered(member) else panic("they're in a ring"))
    answer = if @people[member].has_confirmed { "confirmed" } else { "waiting" }
    text.add("  U{member}: S{@people[member].space} -> {offer}, {answer}\n")
  }

  if not person.has_confirmed and not @has_expired(who) and @offered(who) is some(offer) {
    text.add("To agree: confirm U{who} S{offer}\n")
  }

  text
}

// What a post that's accepted now would print before the status.
fn Model.post_receipt(self, who: Int) -> Text {
  left = @people[who].left else return "Posted.\n"
  "Moved from S{left} to S{@people[who].space}: the ring is complete.\nPosted.\n"
}

// Takes one step in the model. Returns its command, and whether that's accepted.
fn Model.step(edit self, who: Int, edit rng: random.Rng) -> (Text, Bool) {
  space = rng.below(unit_count)
  offer = @offered(who) else space
  match rng.below(16) {
    0 => ("withdraw U{who}", @withdraw(who, none))
    1 => ("withdraw U{who} S{space}", @withdraw(who, space))
    2 => ("confirm U{who} S{space}", @confirm(who, space))
    3 => {
      @search(who)
      ("search U{who}", true)
    }
    4 | 5 => {
      @set_need(who, not @people[who].needs_access)
      ("need U{who} {yes_no(@people[who].needs_access)}", true)
    }
    _ if @offered(who) is not none and rng.below(4) > 0 =>
      ("confirm U{who} S{offer}", @confirm(who, offer))
    else => ("post U{who} S{space}", @post(who, space))
  }
}

fn Model.run(self, command: Str) -> CommandResult {
  run_command("--today {date(@today)} lot {command}")
}

// Has one resident give one command to both the model and the program.
fn Model.compare_step(edit self, edit rng: random.Rng) {
  who = rng.below(unit_count)
  receipt = @post_receipt(who)
  (command, is_accepted) = @step(who, edit rng)
  outcome = @run(command)
  expect outcome.exit_code == if is_accepted { 0 } else { 1 }
  opening = if command.starts_with("post") { receipt } else { "" }
  expect outcome.stdout == if is_accepted { opening + @status(who) } else { "" }
  expect @run("list") == CommandResult { stdout: @roster() }
}

// Has the office sweep both the model and the program. Returns what they printed.
fn Model.compare_sweep(edit self) -> Text {
  stdout = @sweep()
  expect @run("sweep") == CommandResult { stdout }
  stdout
}

// Has the office mark one space in both the model and the program.
fn Model.compare_mark(edit self, space: Int, is_accessible: Bool) {
  ring_count = @rings.size
  let_down = @let_down_by(space, is_accessible)
  line = @mark(space, is_accessible)
  outcome = @run("mark S{space} {yes_no(is_accessible)}")
  expect outcome.exit_code == if line is none { 1 } else { 0 }
  expect outcome.stdout == (line else "")
  expect outcome.stderr.contains("is called off") == (@rings.size < ring_count)
  if line is not none and @rings.size == ring_count {
    expect outcome.stderr == (let_down.map(who => offer_warning("U{who}", "S{space}")) else "")
  }

  expect @run("rings") == CommandResult { stdout: @rings_table() }
}

fn Model.post_for_everyone(edit self, edit rng: random.Rng) {
  for who in 0..unit_count {
    space = rng.below(unit_count)
    if @post(who, space) { expect @run("post U{who} S{space}").exit_code == 0 }
  }
}

fn with_model(scene: fn(edit Model)) {
  var model = Model { people: List.filled_by(unit_count, space => Person { space }) }
  roster = model.roster()
  with_complex_of(roster, () => scene(edit model))
}

test "the program agrees with the model" with scenarios {
  var rng = random.new(u64(each(0..12)))
  with_model((edit model) => {
    var moves = 0
    for _ in 0..150 {
      spaces_before = model.people.map(person => person.space)
      if rng.below(4) == 0 { model.today += 1 }
      model.compare_step(edit rng)
      if model.people.map(person => person.space) != spaces_before { moves += 1 }
    }

    expect moves > 0  // Otherwise this history would show little.
  })
}

test "it agrees when the office sweeps, and terminals' dates differ" with scenarios {
  var rng = random.new(u64(each(0..8)))
  with_model((edit model) => {
    var swept = ""
    for _ in 0..25 {
      // A sweep seldom has anything to offer unless people have several wishes.
      model.post_for_everyone(edit rng)

      for _ in 0..8 {
        model.today += rng.below(4) - 1
        model.compare_step(edit rng)
      }

      expect model.run("rings") == CommandResult { stdout: model.rings_table() }
      swept.add(model.compare_sweep())
    }

    // Otherwise this history would show little.
    expect swept.contains("Expired") and swept.contains("Offered")
  })
}

test "it agrees when the office marks spaces" with scenarios {
  var rng = random.new(u64(each(0..6)))
  with_model((edit model) => {
    var called_off = 0
    for _ in 0..25 {
      model.post_for_everyone(edit rng)
      for _ in 0..6 {
        model.compare_step(edit rng)
        ring_count = model.rings.size
        model.compare_mark(rng.below(unit_count), rng.below(2) == 0)
        called_off += ring_count - model.rings.size
      }

      model.today += 3
      _ = model.compare_sweep()
    }

    // Otherwise this history would show little.
    expect called_off > 0 and (any who in 0..unit_count { model.people[who].space != who })
  })
}

// Runs the commands that a refusal gives. They have to record the mark, and keep the holder's need.
fn Model.follow_advice(edit self, holder: Int) {
  space = @people[holder].space
  refused = @run("mark S{space} no")
  (_, advice) = refused.stderr.trim().cut_text("To record the change: ")
  expect refused.exit_code == 1 and advice is not none
  for command in (advice else "").split_text(", then ") { expect @run(command).exit_code == 0 }

  @set_need(holder, false)
  expect @mark(space, false) is not none
  @set_need(holder, true)
  expect @run("list") == CommandResult { stdout: @roster() }
  expect @run("rings") == CommandResult { stdout: @rings_table() }
}

test "the office can get past any refused mark by doing as it says" with scenarios {
  var rng = random.new(u64(each(0..4)))
  with_model(
    (edit model) => for _ in 0..15 {
      model.post_for_everyone(edit rng)
      for _ in 0..3 { model.compare_step(edit rng) }

      holder = rng.below(unit_count)
      model.compare_mark(model.people[holder].space, true)
      model.set_need(holder, true)
      expect model.run("need U{holder} yes").exit_code == 0
      model.follow_advice(holder)
    }
  )
}

// Puts a file, or a folder with one, in the journal. Returns the file's path and contents.
fn leave_stray(edit rng: random.Rng) -> (Text, Text) {
  unit = "U{rng.below(unit_count)}"
  names = ["#", "#json", "#.JSON", "#.json~", "#.json.bak", ".#.json", "# 사본.db", "@#/#.json"]
  path = "lot/journal/" + names[rng.below(names.size)].replace("#", unit)
  contents = ["", "thumbnails", "\{\"records\":[{back_up(unit)}]}"][rng.below(3)]
  write_file(path, contents)
  (path, contents)
}

test "it agrees whatever other programs leave in the journal, or if they drop it" with scenarios {
  var rng = random.new(u64(each(0..3)))
  with_model((edit model) => {
    var strays = Map<Text, Text>()
    for round in 0..40 {
      if round < 15 {
        drop_journal()
      } else {
        (path, contents) = leave_stray(edit rng)
        strays[path] = contents
      }

      match rng.below(6) {
        0 => model.post_for_everyone(edit rng)
        1 => model.compare_mark(rng.below(unit_count), rng.below(2) == 0)
        2 => {
          model.today += 4
          _ = model.compare_sweep()
        }
        else => model.compare_step(edit rng)
      }
    }

    expect strays.all((path, contents) => read_file(path) == contents)
  })
}

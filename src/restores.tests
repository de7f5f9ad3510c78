// Single records that are restored from backups, through the real main.
import json
import random
import server/scenarios { CommandResult }
import ./helpers {
  back_up, damaged, disagreeing, old_101, old_102, printed, restore, roster_header, run_all, spaces,
  swapring, with_complex, with_complex_of,
}
import ./resident { Resident }

test "a restored record that shares a space is reported, and no ring trades it" with scenarios {
  with_complex(() => {
    backup = back_up("101")
    run_all(["post 101 B", "post 102 A", "confirm 101 B", "confirm 102 A", "post 102 C"])
    current = back_up("101")
    restore("101", backup)

    reported = damaged("101 and 102 both have space A")
    expect swapring("list") == reported
    expect swapring("post 103 A E") == CommandResult { ..reported, stdout: "Posted.\n" }
    expect swapring("search 102") == reported
    expect swapring("withdraw 103 E") == printed("103 has space C.\nWishes: A\nNo ring yet.")

    restore("101", current)
    run_all(["search 102", "confirm 102 C", "confirm 103 A"])
    expect spaces() == "BCADE"
  })
}

test "a ring doesn't complete with a restored record's space, which is someone else's"
    with scenarios {
  with_complex(() => {
    run_all(["post 101 B", "post 102 A C"])
    backup = back_up("101")
    run_all(["withdraw 101", "post 101 C", "post 103 A", "confirm 101 C", "confirm 103 A"])

    // The same two are in a ring again, in the same order, so the backup fits it.
    run_all(["withdraw 102", "post 101 B", "post 102 A C", "confirm 102 C"])
    current = back_up("101")
    restore("101", backup)
    expect swapring("confirm 101 B") == damaged("101 and 103 both have space A")

    restore("101", current)
    expect spaces() == "CBADE"
    run_all(["confirm 101 B"])
    expect spaces() == "BCADE"
  })
}

test "a confirmation that's restored from an earlier offer moves nobody" with scenarios {
  with_complex(() => {
    run_all(["post 101 B", "post 102 A", "confirm 101 B"])
    backup = back_up("101")
    run_all(["withdraw 102", "post 102 A"])
    restore("101", backup)
    expect swapring("confirm 102 A") == disagreeing("102")
    expect spaces() == "ABCDE"
  })
}

test "a confirmation of an offer that had no id doesn't count for a new one" with scenarios {
  with_complex(() => {
    run_all(["post 101 B", "post 102 A"])
    restore("101", old_101)
    expect swapring("confirm 102 A") == disagreeing("102")
    expect spaces() == "ABCDE"
  })
}

test "nobody is told that they've withdrawn from a ring that may have completed" with scenarios {
  with_complex(() => {
    run_all(["post 101 B", "post 102 A", "confirm 101 B", "confirm 102 A", "post 101 C"])
    restore("102", old_102)
    expect swapring("withdraw 102") == damaged("101 and 102 both have space B")
    expect back_up("102") == old_102
  })
}

// The rest of this file runs random histories. It numbers the offers itself, so it doesn't rely on
// how the program tells them apart.

// Each unit is named after its position.
const roster = roster_header + "0,A,no,no\n1,B,no,no\n2,C,no,no\n"
const unit_count = 3

// A record's file at one moment, and the number of the step that offered the ring that it names.
data Version { text: Text, record: Resident, offer: Int? }

data History { now: List<Version>, backups: List<Version>, last_sound: List<Version> }

fn read_version(unit: Int, offer: Int) -> Version {
  text = back_up("{unit}")
  record = json.try_decode<Resident>(text) else panic("the program wrote it")
  Version { text, record, offer: if record.ring.is_empty() { none } else { offer } }
}

fn members_of(versions: [Version], unit: Int) -> List<Version> {
  versions[unit].record.ring.map(name => versions[name.to_int() else panic("it's a position")])
}

fn is_listable(versions: [Version]) -> Bool {
  Set.of(versions.map(each => each.record.space.name)).size == unit_count
}

fn disagrees(versions: [Version], unit: Int) -> Bool {
  members_of(versions, unit).any(member => member.offer != versions[unit].offer)
}

fn History.restore(edit self, backup: Version) {
  restore(backup.record.unit, backup.text)
  @now[backup.record.unit.to_int() else panic("it's a position")] = backup
}

// Sometimes restores one record from a recent backup, or mends a damaged folder by hand.
fn History.tamper(edit self, edit rng: random.Rng) {
  is_sound = is_listable(@now) and every unit in 0..unit_count { not disagrees(@now, unit) }
  if is_sound { @last_sound = @now }
  if rng.below(3) > 0 { return }
  if not is_sound and rng.below(2) == 0 {
    for backup in copy @last_sound { @restore(backup) }
  } else if rng.choice(@backups.last_items(16)) is some(backup) {
    @restore(backup)
  }
}

fn History.draw_command(self, unit: Int, edit rng: random.Rng) -> Text {
  record = @now[unit].record
  if rng.below(4) == 0 { return "withdraw {unit}" }
  if record.ring.find(record.unit) is some(at) {
    return "confirm {unit} {members_of(@now, unit)[(at + 1) % record.ring.size].record.space.name}"
  }

  // Most wish for the next unit's space, so that there are rings of three too.
  holder = (unit + if rng.below(4) == 0 { 2 } else { 1 }) % unit_count
  "post {unit} {@now[holder].record.space.name}"
}

fn History.run(edit self, command: Str, step: Int) -> CommandResult {
  outcome = swapring(command)
  for unit in 0..unit_count {
    version = read_version(unit, @now[unit].offer else step)
    if version != @now[unit] { @backups.push(version) }
    @now[unit] = version
  }

  outcome
}

// Whoever moved was in the actor's offer, and had confirmed it.
fn check_moves(was: [Version], now: [Version], actor: Int, command: Str) {
  for unit, before in was {
    if now[unit].record.space != before.record.space {
      expect command.starts_with("confirm") and before.offer == was[actor].offer
      expect before.record.has_confirmed or unit == actor
    }
  }
}

// Nobody is held against their will, unless their ring may have completed.
fn check_withdrawal(was: [Version], now: [Version], actor: Int, outcome: CommandResult) {
  own = was[actor]
  if own.record.moved_from is not none {
    expect outcome.exit_code == 1 and now == was
    return
  }

  if disagrees(was, actor) and not is_listable(was) {
    expect outcome.exit_code == 3 and now == was
    return
  }

  expect outcome
    == CommandResult { stdout: "{actor} has space {own.record.space.name}.\nNo wishes.\n" }
  for unit, before in was {
    var expected = copy before.record
    if unit == actor { expected.wishes.clear() }
    if before.offer == own.offer {
      expected = Resident {
        ..expected,
        ring: [],
        offer_id: none,
        last_day: none,
        has_confirmed: false,
      }
    }

    expect now[unit].record == expected
  }
}

// A list warns of just those whose ring disagrees.
fn check_list(versions: [Version]) {
  listed = swapring("list")
  expect listed.exit_code == if is_listable(versions) { 0 } else { 3 }
  if listed.exit_code == 0 {
    held = List.filled_by(unit_count, unit => unit).filter(unit => disagrees(versions, unit))
    expect listed.stderr.lines()
        .map(line => line.words().last()?.to_int() else panic("it ends with a unit"))
      == held
  }
}

test "the rules hold whichever records are restored" with scenarios {
  var rng = random.new(u64(each(0..12)))
  with_complex_of(roster, () => {
    first = List.filled_by(unit_count, unit => read_version(unit, 0))
    var history = History { now: first, backups: first, last_sound: first }
    for step in 0..400 {
      history.tamper(edit rng)
      check_list(history.now)
      was = history.now
      actor = rng.below(unit_count)
      command = history.draw_command(actor, edit rng)
      outcome = history.run(command, step)
      check_moves(was, history.now, actor, command)
      if command.starts_with("withdraw") { check_withdrawal(was, history.now, actor, outcome) }
    }

    // Otherwise this history would show little.
    expect history.backups.any(backup => backup.record.moved_from is not none)
  })
}

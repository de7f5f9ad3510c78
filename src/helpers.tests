// Helpers for the tests that run the real main on a simulated machine. Most start from the complex
// of five in first_roster.
import io
import server/scenarios {
  CommandResult, check_concurrent, main_host, read_file, run_command, write_file,
}
import ./main as program

pub const roster_header = "unit,space,accessible,needs_accessible\n"

// D and E are accessible, and 104 needs that.
pub const first_roster = """
  unit,space,accessible,needs_accessible
  101,A,no,no
  102,B,no,no
  103,C,no,no
  104,D,yes,yes
  105,E,yes,no

  """

pub fn with_roster(scene: fn()) {
  scenarios.run(program.main, autostart: false, files: [("roster.csv", first_roster)], scene)
}

pub fn with_complex(scene: fn()) {
  with_roster(() => {
    expect swapring("init roster.csv") == printed("Made the folder for 5 residents.")
    scene()
  })
}

// Starts from a new folder for some other roster.
pub fn with_complex_of(roster: Str, scene: fn()) {
  scenarios.run(program.main, autostart: false, files: [("roster.csv", roster)], () => {
    run_all(["init roster.csv"])
    scene()
  })
}

pub fn swapring(command: Str) -> CommandResult { run_command("lot {command}") }

pub fn on_the_10th(command: Str) -> CommandResult { swapring("{command} --today 2027-01-10") }

pub fn run_all(commands: [Str]) {
  for command in commands { expect swapring(command).exit_code == 0 }
}

// Runs each command at every step of the other. They have to end as if one of them had gone first.
pub fn check_take_turns(one: Str, other: Str, reads: [Text]) {
  (first, second) = each((one, other), (other, one))
  check_concurrent(first, second, reads, busy: ["is busy"])
}

pub fn printed(lines: Str) -> CommandResult { CommandResult { stdout: "{lines}\n" } }

pub fn stopped(exit_code: Int, message: Str) -> CommandResult {
  CommandResult { exit_code, stderr: "swapring: {message}\n" }
}

pub fn damaged(reason: Str) -> CommandResult { stopped(3, "the folder is damaged: {reason}") }

pub fn disagreeing(unit: Str) -> CommandResult {
  damaged("the records of {unit}'s ring disagree. To leave it: withdraw {unit}")
}

pub fn offer_warning(unit: Str, space: Str) -> Text {
  "swapring: warning: tell {unit} that {space}, which their ring offers, is no longer accessible. "
    + "Any confirmation that they gave doesn't count\n"
}

pub fn is_in_ring(unit: Str) -> Bool {
  shown = swapring("show {unit}")
  expect shown.exit_code == 0
  shown.stdout.contains("In a ring")
}

// The spaces of 101 to 105.
pub fn spaces() -> Text {
  listed = swapring("list")
  expect listed.exit_code == 0
  listed.stdout.lines()[1..].map(line => line.split(',').get(1) else "?").join("")
}

// 101 is to move to B, 102 to C and 103 to A.
pub fn with_ring(scene: fn()) {
  with_complex(() => {
    run_all(["post 102 C", "post 103 A", "post 101 B"])
    scene()
  })
}

// The ring lacks only 103's confirmation.
pub fn with_last_to_confirm(scene: fn()) {
  with_ring(() => {
    run_all(["confirm 101 B", "confirm 102 C"])
    scene()
  })
}

// 105 has agreed to give up an accessible space for 101's.
pub fn with_accessible_offer(scene: fn()) {
  with_complex(() => {
    run_all(["post 105 A", "post 101 E", "confirm 105 A"])
    scene()
  })
}

pub const show_members: List<Text> = ["lot show 103", "lot show 102", "lot show 101"]

pub fn back_up(unit: Str) -> Text {
  read_file("lot/residents/{unit}.json") else panic("every unit has a record")
}

pub fn all_records() -> List<Text> { ["101", "102", "103", "104", "105"].map(back_up) }

pub fn restore(unit: Str, backup: Str) { write_file("lot/residents/{unit}.json", backup) }

// Drops the empty folder, as a backup tool may.
pub fn drop_journal() { main_host().run_function(() => io.remove("lot/journal")) }

pub fn alter_record(unit: Str, from: Str, to: Str) {
  saved = back_up(unit)
  expect saved.contains(from)
  restore(unit, saved.replace(from, to))
}

// 101 has confirmed a swap with 102, as that was saved before offers had ids.
pub const old_101 =
  `{"unit":"101","space":{"name":"A","is_accessible":false},"needs_accessible":false,`
    + `"wishes":["B"],"ring":["102","101"],"has_confirmed":true}`

pub const old_102 =
  `{"unit":"102","space":{"name":"B","is_accessible":false},"needs_accessible":false,`
    + `"wishes":["A"],"ring":["102","101"],"has_confirmed":false}`

// 102 and 101 are in a ring that has no id or last day, as an older version offered it.
pub fn with_older_ring(scene: fn()) {
  with_complex(() => {
    restore("101", old_101)
    restore("102", old_102)
    scene()
  })
}

// 102 and 103 name a ring that 103 has confirmed, but 101's record is from before its offer.
pub fn with_disagreeing_ring(scene: fn()) {
  with_complex(() => {
    run_all(["post 101 B"])
    backup = back_up("101")
    run_all(["post 102 C", "post 103 A", "confirm 103 A"])
    restore("101", backup)
    scene()
  })
}

// Marking a space as accessible or not, through the real main.
import tasks
import server/scenarios { CommandResult, check_all_or_nothing, power_loss, read_file, write_file }
import ./helpers {
  all_records, alter_record, back_up, check_take_turns, damaged, first_roster, is_in_ring,
  offer_warning, old_101, old_102, on_the_10th, printed, restore, roster_header, run_all, spaces,
  stopped, swapring, with_complex, with_complex_of, with_disagreeing_ring, with_last_to_confirm,
}

fn all_files() -> (List<Text>, Text?) { (all_records(), read_file("lot/complex.json")) }

// C and E are accessible, and 103 needs that. 101 has confirmed a swap with 102, whose last day is
// 2027-01-15, and 104 wishes for C.
fn with_swap_under_way(scene: fn()) {
  rows = "101,A,no,no\n102,B,no,no\n103,C,yes,yes\n104,D,no,no\n105,E,yes,no\n"
  with_complex_of("{roster_header}{rows}", () => {
    offer = `,"offer_id":"861a5d5e-236e-40d4-9b48-2c6b6541c43a","last_day":"2027-01-15"}`
    restore("101", old_101.trim_suffix("}") + offer)
    restore("102", old_102.trim_suffix("}") + offer)
    alter_record("104", `"wishes":[]`, `"wishes":["C"]`)
    scene()
  })
}

test "marks change what's posted, shown and listed" with scenarios {
  with_swap_under_way(() => {
    expect on_the_10th("mark D yes") == printed("D is accessible. 104 has it.")
    expect on_the_10th("post 103 D") == printed("""
      Posted.
      103 has space C (accessible).
      Needs an accessible space.
      Wishes: D
      In a ring of 2, until 2027-01-17:
        103: C -> D (accessible), waiting
        104: D -> C (accessible), waiting
      To agree: confirm 103 D
      """)
    expect on_the_10th("mark B yes") == printed("B is accessible. 102 has it.")
    expect on_the_10th("show 102") == printed("""
      102 has space B (accessible).
      Wishes: A
      In a ring of 2, until 2027-01-15:
        102: B -> A, waiting
        101: A -> B (accessible), confirmed
      To agree: confirm 102 A
      """)
    expect on_the_10th("confirm 102 A")
      == printed("102 has space A.\nMoved from B: the ring is complete.")
    expect on_the_10th("mark E no") == printed("E isn't accessible. 105 has it.")
    expect on_the_10th("mark Z9 yes") == stopped(1, "there's no space Z9")
    expect on_the_10th("list") == printed("""
      unit,space,accessible,needs_accessible
      101,B,yes,no
      102,A,no,no
      103,C,yes,yes
      104,D,yes,no
      105,E,no,no
      """)
    expect on_the_10th("mark B no") == printed("B isn't accessible. 101 has it.")
  })
}

test "a mark that's already so, or is mistyped, changes nothing" with scenarios {
  with_last_to_confirm(() => {
    files = all_files()
    expect swapring("mark A no") == printed("A isn't accessible. 101 has it.")
    expect swapring("mark D yes") == printed("D is accessible. 104 has it.")
    expect swapring("mark a yes") == stopped(1, "there's no space a")
    for command in ["mark A maybe", "mark A", "mark A yes B"] {
      expect swapring(command).exit_code == 2
    }

    expect all_files() == files
  })
}

test "a mark starts no search, and the next one finds the ring that it allows" with scenarios {
  with_complex(() => {
    run_all(["post 104 E", "mark E no", "post 105 D"])
    expect swapring("post 104 E") == stopped(1, "you need an accessible space, and E isn't one")
    run_all(["mark E yes"])
    expect not is_in_ring("104")
    run_all([each("search 105", "sweep")])
    expect is_in_ring("104")
  })
}

test "a mark leaves an expired ring to the sweep, and ends no pause" with scenarios {
  with_last_to_confirm(() => {
    run_all(["mark C yes --today 2027-03-09"])
    expect swapring("sweep --today 2027-03-09").stdout
      .starts_with("Expired: 101 102 103. Paused: 103.\n")
    run_all(["mark C no"])
    expect swapring("show 103").stdout.contains("Paused")
  })
}

fn refused_mark(unit: Str, space: Str) -> CommandResult {
  stopped(
    1,
    "{unit} needs an accessible space, and has {space}, so {space} still counts as accessible. "
      + "To record the change: need {unit} no, then mark {space} no, then need {unit} yes",
  )
}

test "a mark doesn't leave its holder without the accessible space that they need" with scenarios {
  with_complex(() => {
    files = all_files()
    expect swapring("mark D no") == refused_mark("104", "D")
    expect all_files() == files

    run_all(["need 104 no", "mark D no", "need 104 yes", "mark D no"])
    expect swapring("list").stdout.contains("104,D,no,yes\n")
  })
}

test "a refused mark says how to record the change, or undo a mistaken one" with scenarios {
  with_swap_under_way(() => {
    run_all(["need 104 yes", "mark D yes"])
    (unit, space) = each(("103", "C"), ("104", "D"))
    expect swapring("mark {space} no") == refused_mark(unit, space)
  })
}

fn called_off(line: Str, members: Str) -> CommandResult {
  warning = "the ring of {members} is called off, or it would take a needed accessible space"
  CommandResult { ..printed(line), stderr: "swapring: warning: {warning}\n" }
}

// 104, who needs an accessible space, has agreed to swap D for 105's E.
fn with_needed_offer(scene: fn()) {
  with_complex(() => {
    run_all(["post 104 E", "post 105 D", "confirm 104 E"])
    scene()
  })
}

test "a ring is called off if the space that it offers no longer meets a need" with scenarios {
  with_needed_offer(() => {
    expect swapring("mark E no") == called_off("E isn't accessible. 105 has it.", "105 104")
    expect swapring("confirm 105 D") == stopped(1, "no ring offers you D now")
    expect swapring("search 104") == printed(
      "104 has space D (accessible).\nNeeds an accessible space.\nWishes: E\nNo ring yet."
    )
  })
}

test "a mark that calls a ring off warns of that, and not of a lost confirmation" with scenarios {
  with_complex_of("{roster_header}103,C,yes,yes\n105,E,yes,no\n", () => {
    run_all(["post 103 E", "post 105 C --today 2027-01-08", "confirm 103 E --today 2027-01-08"])
    expect on_the_10th("mark E no") == called_off("E isn't accessible. 105 has it.", "105 103")
  })
}

test "a ring is called off if the space that it takes now meets a need" with scenarios {
  with_last_to_confirm(() => {
    run_all(["need 101 yes"])
    expect swapring("mark A yes") == called_off("A is accessible. 101 has it.", "101 102 103")
    expect swapring("confirm 103 A") == stopped(1, "no ring offers you A now")
    expect swapring("show 102") == printed("102 has space B.\nWishes: C\nNo ring yet.")
  })
}

test "a ring goes on if its member with a need loses no accessible space" with scenarios {
  with_last_to_confirm(() => {
    run_all(["need 101 yes", "mark B yes", "mark B no", "mark B yes", "mark A yes"])
    run_all(["confirm 103 A"])
    expect spaces() == "ABCDE"  // Undoing B's mark didn't restore 101's confirmation.
    run_all(["confirm 101 B"])
    expect spaces() == "BCADE"
  })
}

test "a ring that disagrees doesn't stop the mark of someone else's space" with scenarios {
  with_disagreeing_ring(() => {
    warnings = swapring("list").stderr
    expect swapring("mark E no") == printed("E isn't accessible. 105 has it.")
    expect swapring("mark A yes") == printed("A is accessible. 101 has it.")
    expect swapring("list").stderr == warnings
  })
}

test "a record that's restored from before a mark is reported, and doesn't undo it" with scenarios {
  with_last_to_confirm(() => {
    backup = back_up("101")
    run_all(["mark A yes"])
    restore("101", backup)
    expect swapring(each("list", "confirm 103 A", "mark A no"))
      == damaged("101's space A doesn't match complex.json")
  })
}

test "whatever fails, a mark is made whole, with any ring that it calls off" with scenarios {
  with_needed_offer(() => {
    mark = each("lot mark A yes", "lot mark E no")
    check_all_or_nothing(mark, reads: ["lot show 104", "lot list"])
  })
}

test "a mark and any other command take turns" with scenarios {
  with_last_to_confirm(() => {
    mark = "lot mark A yes"
    other = each(
      mark,
      "lot mark A no",
      "lot mark E no",
      "lot confirm 103 A",
      "lot need 101 yes",
      "lot post 104 A",
      "lot search 105",
      "lot list",
      "lot sweep --today 2027-03-09",
    )
    check_take_turns(mark, other, reads: ["lot list", "lot rings"])
  })
}

test "whatever fails as a mark races the last confirmation, the need is met" with scenarios {
  with_needed_offer(() => {
    (confirmed, marked) =
      simulate(() => tasks.all(() => swapring("confirm 105 D"), () => swapring("mark E no")))
    power_loss()

    listed = swapring("list")
    expect listed.stderr == "" and not (confirmed.stderr + marked.stderr).contains("damaged")
    rows = listed.stdout.lines()[4..].join(" ")
    (moved, kept) = ("104,E,yes,yes 105,D,yes,no", "104,D,yes,yes 105,E,no,no")
    expect rows == moved or rows == kept or listed.stdout == first_roster
    if confirmed.exit_code == 0 or marked.exit_code == 1 { expect rows == moved }
    if marked.exit_code == 0 or confirmed.exit_code == 1 { expect rows == kept }
  })
}

test "a ring that a mark rules out during a search isn't left on offer" with scenarios {
  with_complex(() => {
    run_all(["post 104 E"])
    simulate(only: [], () => tasks.all(() => run_all(["post 105 D"]), () => run_all(["mark E no"])))
    expect not is_in_ring("104") and not is_in_ring("105")
  })
}

test "an interrupted mark never comes back to undo a later one" with scenarios {
  with_complex(() => {
    later = each("mark A no", "mark B yes")
    (first, second) = simulate(() => (swapring("mark A yes"), swapring(later)))
    power_loss()

    listed = swapring("list")
    expect listed.exit_code == 0
    if second.exit_code == 0 {
      expect listed.stdout.contains(if later == "mark A no" { "101,A,no" } else { "102,B,yes" })
    }

    if first.exit_code == 0 and later == "mark B yes" { expect listed.stdout.contains("101,A,yes") }
  })
}

// Leaves the folder as a process would that died while it was marking A, which 101 has.
fn leave_half_a_mark(is_record_written: Bool) {
  record = back_up("101").replace(`"is_accessible":false`, `"is_accessible":true`)
  marked = `{"name":"A","is_accessible":true}`
  write_file("lot/journal/101.json", "\{\"records\":[{record}],\"marked\":{marked}}")
  if is_record_written { restore("101", record) }
}

const listed_with_mark = CommandResult { stdout: first_roster.replace("101,A,no", "101,A,yes") }

test "whatever fails as a half-done mark is finished, all of it still happens" with scenarios {
  with_complex(() => {
    leave_half_a_mark(is_record_written: each(false, true))
    command = each("show 101", "list")
    _ = simulate(() => swapring(command))
    power_loss()
    expect swapring("list") == listed_with_mark
    expect read_file("lot/journal/101.json") is none
  })
}

test "a half-done mark counts for someone who doesn't have the space" with scenarios {
  with_complex(() => {
    run_all(["post 101 D"])
    expect swapring("post 104 A") == stopped(1, "you need an accessible space, and A isn't one")
    leave_half_a_mark(is_record_written: each(false, true))
    expect swapring("post 104 A").stdout.contains("  104: D -> A (accessible), waiting\n")
  })
}

test "a post that a half-done mark allows is offered its ring" with scenarios {
  with_complex_of("{roster_header}101,A,no,no\n103,C,yes,yes\n", () => {
    run_all(["post 101 C"])
    leave_half_a_mark(is_record_written: false)
    expect on_the_10th("post 103 A") == printed("""
      Posted.
      103 has space C (accessible).
      Needs an accessible space.
      Wishes: A
      In a ring of 2, until 2027-01-17:
        103: C -> A (accessible), waiting
        101: A -> C (accessible), waiting
      To agree: confirm 103 A
      """)
  })
}

test "a command sees a half-done mark even as another finishes it" with scenarios {
  with_complex(() => {
    leave_half_a_mark(is_record_written: true)
    other = each("lot post 104 A", "lot search 102", "lot list")
    check_take_turns("lot show 101", other, reads: ["lot list", "lot show 104"])
  })
}

test "an entry whose mark isn't in its records is reported, and not written" with scenarios {
  with_complex(() => {
    marked = each(`{"name":"A","is_accessible":true}`, `{"name":"B","is_accessible":false}`)
    write_file("lot/journal/101.json", "\{\"records\":[{back_up("101")}],\"marked\":{marked}}")
    complex = read_file("lot/complex.json")
    listed = swapring("list")
    expect listed.exit_code == 3 and listed.stderr.contains("damaged: journal/101.json")
    expect read_file("lot/complex.json") == complex
  })
}

// 104 needs an accessible space and has none. A ring offers them 105's E, until 2027-01-17.
fn with_offer_of_access(scene: fn()) {
  with_swap_under_way(() => {
    run_all(["withdraw 101", "need 104 yes", "post 104 E", "post 105 D --today 2027-01-10"])
    scene()
  })
}

const warned_of_104 = CommandResult {
  ..printed("E isn't accessible. 105 has it."),
  stderr: offer_warning("104", "E"),
}

const waiting_for_104 = printed("""
  105 has space E.
  Wishes: D
  In a ring of 2, until 2027-01-17:
    105: E -> D, confirmed
    104: D -> E, waiting
  """)

test "a ring waits for a new confirmation of a space that's no longer accessible" with scenarios {
  with_offer_of_access(() => {
    run_all(["need 104 {each("yes", "no")}", "confirm 104 E --today 2027-01-10"])
    expect on_the_10th("mark E no") == warned_of_104
    expect on_the_10th("confirm 105 D") == waiting_for_104
    expect on_the_10th("confirm 104 E").stdout.ends_with("Moved from D: the ring is complete.\n")
    expect spaces() == "ABCED"
  })
}

test "a mark names a member who hasn't confirmed, and its repeat takes nothing" with scenarios {
  with_offer_of_access(() => {
    expect on_the_10th("mark E no") == warned_of_104
    run_all(["confirm 104 E --today 2027-01-10"])
    expect on_the_10th("mark E no") == printed("E isn't accessible. 105 has it.")
    run_all(["confirm 105 D --today 2027-01-10"])
    expect spaces() == "ABCED"
  })
}

test "a sweep pauses whoever lost their confirmation to a mark" with scenarios {
  with_offer_of_access(() => {
    run_all(["confirm 104 E --today 2027-01-10"])
    expect swapring("mark E no --today {each("2027-01-17", "2027-01-18")}") == warned_of_104
    expect swapring("sweep --today 2027-01-18")
      == printed("Expired: 105 104. Paused: 105 104.\nSwept: 1 expired, 0 offered.")
  })
}

test "whatever fails as a mark races the last confirmation, nobody gets less than they agreed to"
    with scenarios {
  with_offer_of_access(() => {
    run_all(["confirm 104 E --today 2027-01-10"])
    (confirmed, marked) =
      simulate(() => tasks.all(() => on_the_10th("confirm 105 D"), () => on_the_10th("mark E no")))
    power_loss()

    // This would complete the ring if the mark had been made only in part.
    run_all(["confirm 105 D --today 2027-01-10"])
    rows = swapring("list").stdout.lines()[4..].join(" ")
    (moved, kept) = ("104,E,yes,yes 105,D,no,no", "104,D,no,yes 105,E,no,no")
    expect rows == moved or rows == kept
    if confirmed.stdout.contains("Moved") or marked.exit_code == 1 { expect rows == moved }
    if confirmed == waiting_for_104 or marked.exit_code == 0 { expect rows == kept }
  })
}

test "a mark that takes a confirmation and the last confirmation take turns" with scenarios {
  with_offer_of_access(() => {
    run_all(["confirm 104 E --today 2027-01-10"])
    (mark, confirm) = ("lot mark E no", "lot confirm 105 D --today 2027-01-10")
    check_take_turns(mark, confirm, reads: ["lot list", "lot rings"])
  })
}

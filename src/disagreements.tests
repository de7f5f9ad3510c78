// Rings whose members' records disagree, through the real main.
import tasks
import server/scenarios { CommandResult, check_all_or_nothing }
import ./helpers {
  alter_record, back_up, check_take_turns, damaged, disagreeing, first_roster, is_in_ring, old_101,
  printed, restore, run_all, show_members, spaces, swapring, with_complex, with_disagreeing_ring,
  with_last_to_confirm, with_ring,
}

test "records that disagree about a ring are reported" with scenarios {
  with_complex(() => {
    backup = back_up("102")
    run_all(["post 102 A", "post 101 B"])
    restore("102", backup)
    expect swapring("show 101") == disagreeing("101")
  })
}

test "a record that's missing from its own ring is reported" with scenarios {
  with_ring(() => {
    alter_record("101", `["101",`, "[")
    expect swapring("confirm 101 B")
      == damaged("101 isn't in its own ring. To leave it: withdraw 101")
  })
}

test "other commands stop at a ring that disagrees, and say how to leave it" with scenarios {
  with_disagreeing_ring(() => {
    record = back_up("102")
    command = each(
      "show 102",
      "post 102 E",
      "search 102",
      "confirm 102 C",
      "withdraw 102 C",
      "need 102 yes",
      "mark B yes",
      "mark B no",
    )
    expect swapring(command) == disagreeing("102")
    expect back_up("102") == record
  })
}

test "withdrawing all wishes frees the members of a ring that disagrees" with scenarios {
  with_disagreeing_ring(() => {
    expect swapring("withdraw 102") == printed("102 has space B.\nNo wishes.")
    expect swapring("show 103") == printed("103 has space C.\nWishes: A\nNo ring yet.")

    run_all(["post 102 C", "confirm 101 B", "confirm 102 C"])
    expect spaces() == "ABCDE"
    run_all(["confirm 103 A"])
    expect spaces() == "BCADE"
  })
}

test "leaving a ring that disagrees doesn't touch a member's new ring" with scenarios {
  with_disagreeing_ring(() => {
    run_all(["post 101 E", "post 105 A", "confirm 101 E", "withdraw 102", "confirm 105 A"])
    expect spaces() == "EBCDA"
  })
}

test "each offer of a ring that disagrees is left separately" with scenarios {
  with_complex(() => {
    run_all(["post 101 B", "post 102 A"])
    restore("101", old_101)
    expect swapring("withdraw 102") == printed("102 has space B.\nNo wishes.")
    expect back_up("101") == old_101
    expect swapring("withdraw 101") == printed("101 has space A.\nNo wishes.")
  })
}

// Slips in editing 101's record by hand, each of which makes its ring disagree.
table Slip      | from: Str       | to: Str {
  no_wish       | `["B"]`         | "[]"
  not_a_member  | `["101",`       | "["
  unknown_unit  | `"103"]`        | `"999"]`
  repeated_unit | `"103"]`        | `"103","101"]`
  alone         | `,"102","103"]` | "]"
}

test "a ring that disagrees after a slip in editing is listed, and can be left" with scenarios {
  with_ring(() => {
    slip = each(Slip.all)
    alter_record("101", slip.from, slip.to)
    warnings = swapring("list").stderr
    expect ["101", "102", "103"].all(unit => warnings.contains("withdraw {unit}\n"))
    expect swapring("withdraw 101") == printed("101 has space A.\nNo wishes.")
    expect swapring("withdraw 102") == printed("102 has space B.\nNo wishes.")
    expect not is_in_ring("103") and spaces() == "ABCDE"
  })
}

test "whatever fails, a ring that disagrees frees all of its members or none" with scenarios {
  with_disagreeing_ring(() => check_all_or_nothing("lot withdraw 102", reads: show_members))
}

test "leaving a ring that disagrees and any other command take turns" with scenarios {
  with_disagreeing_ring(() => {
    leave = "lot withdraw 102"
    other = each("lot withdraw 102", "lot withdraw 103", "lot need 101 yes", "lot list")
    check_take_turns(leave, other, reads: show_members)
  })
}

test "someone who is freed and offered a new ring as they leave is out of that too" with scenarios {
  with_disagreeing_ring(() => {
    simulate(
      only: [],
      () => tasks.all(
        () => run_all(["withdraw 102"]),
        () => run_all(["withdraw 103", "post 103 B"]),
      ),
    )
    expect swapring("show 102") == printed("102 has space B.\nNo wishes.")
    expect swapring("show 103") == printed("103 has space C.\nWishes: B\nNo ring yet.")
  })
}

test "list warns of each unit whose record names a ring that disagrees" with scenarios {
  with_disagreeing_ring(() => {
    run_all(["post 101 E", "post 105 A"])
    expect swapring("list") == CommandResult {
      stdout: first_roster,
      stderr: """
        swapring: warning: the records of 102's ring disagree. To leave it: withdraw 102
        swapring: warning: the records of 103's ring disagree. To leave it: withdraw 103

        """,
    }

    run_all(["withdraw 103"])
    expect swapring("list") == CommandResult { stdout: first_roster }
  })
}

test "whatever fails as a ring ends and another starts, list doesn't warn" with scenarios {
  with_last_to_confirm(() => {
    run_all(["post 105 A C"])
    ending = each("confirm 103 A", "withdraw 101")
    (_, listed) = simulate(
      () => tasks.all(() => (swapring(ending), swapring("post 103 E")), () => swapring("list"))
    )
    expect not listed.stderr.contains("warning")
    expect swapring("list").stderr == ""
  })
}

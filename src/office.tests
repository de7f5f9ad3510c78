// The office's commands, through the real main. The simulated clock starts on 2027-03-01.
import server/scenarios { CommandResult, check_concurrent, write_file }
import ./helpers {
  alter_record, back_up, old_101, old_102, printed, restore, run_all, swapring, with_complex,
  with_disagreeing_ring, with_last_to_confirm, with_ring,
}

const header = "ring,unit,from,to,confirmed,last_day"

fn all_records() -> List<Text> { ["101", "102", "103", "104", "105"].map(back_up) }

// The older ring has the roster's first unit, but its first member comes later than the other's.
fn with_two_rings(scene: fn()) {
  with_complex(() => {
    run_all(["post 101 E", "post 105 A", "confirm 101 E"])
    run_all(["post 102 C", "post 103 B --today 2027-03-02"])
    scene()
  })
}

test "rings are numbered in the roster's order of their first members" with scenarios {
  with_two_rings(() => {
    expect swapring("rings --today {each("2027-03-02", "2027-03-09")}") == printed("""
      {header}
      1,103,C,B,no,2027-03-09
      1,102,B,C,no,2027-03-09
      2,105,E,A,no,2027-03-08
      2,101,A,E,yes,2027-03-08
      """)
  })
}

test "rings prints an older version's ring with no last day" with scenarios {
  with_complex(() => {
    expect swapring("rings") == printed(header)
    restore("101", old_101)
    restore("102", old_102)
    expect swapring("rings") == printed("{header}\n1,102,B,A,no,\n1,101,A,B,yes,")
  })
}

test "rings shows one moment, even as a ring ends" with scenarios {
  with_last_to_confirm(() => {
    ending = each("lot confirm 103 A", "lot withdraw 102")
    (first, second) = each(("lot rings", ending), (ending, "lot rings"))
    check_concurrent(first, second, reads: ["lot rings"], busy: ["is busy"])
  })
}

test "rings leaves out a ring that disagrees, and warns as list does" with scenarios {
  with_disagreeing_ring(() => {
    run_all(["post 101 E", "post 105 A"])
    expect swapring("rings") == CommandResult {
      stdout: "{header}\n1,105,E,A,no,2027-03-08\n1,101,A,E,no,2027-03-08\n",
      stderr: swapring("list").stderr,
    }
  })
}

test "damage that stops list stops the office's commands, before any change" with scenarios {
  with_ring(() => {
    match each(0..3) {
      0 => restore("105", "")
      1 => alter_record("105", `"E"`, `"D"`)
      else => write_file("lot/journal/105.json", "")
    }

    records = all_records()
    outcome = swapring("rings")
    expect outcome.exit_code == 3 and outcome == swapring("list")
    expect all_records() == records
  })
}

// `rings`, `sweep` and pauses, through the real main. The simulated clock starts on 2027-03-01.
import tasks
import server/scenarios { CommandResult, check_all_or_nothing, move_clock, power_loss, write_file }
import ./helpers {
  all_records, alter_record, back_up, check_take_turns, disagreeing, is_in_ring, old_101, old_102,
  printed, restore, roster_header, run_all, show_members, spaces, stopped, swapring, with_complex,
  with_complex_of, with_disagreeing_ring, with_last_to_confirm, with_older_ring, with_ring,
}

const header = "ring,unit,from,to,confirmed,last_day"

// The older ring has the roster's first unit, but its first member comes later than the other's.
fn with_two_rings(scene: fn()) {
  with_complex(() => {
    run_all(["post 101 E", "post 105 A", "confirm 101 E"])
    run_all(["post 102 C", "post 103 B --today 2027-03-02"])
    scene()
  })
}

test "rings are numbered in the roster's order of their first members" with scenarios {
  with_two_rings(() => {
    expect swapring("rings --today {each("2027-03-02", "2027-03-09")}") == printed("""
      {header}
      1,103,C,B,no,2027-03-09
      1,102,B,C,no,2027-03-09
      2,105,E,A,no,2027-03-08
      2,101,A,E,yes,2027-03-08
      """)
  })
}

test "rings prints an older version's ring with no last day" with scenarios {
  with_older_ring(() => {
    expect swapring("rings") == printed("{header}\n1,102,B,A,no,\n1,101,A,B,yes,")
  })
}

test "rings prints just its header if there are none" with scenarios {
  with_complex(() => { expect swapring("rings") == printed(header) })
}

test "rings shows one moment, even as a ring ends" with scenarios {
  with_last_to_confirm(() => {
    ending = each("lot confirm 103 A", "lot withdraw 102")
    check_take_turns("lot rings", ending, reads: ["lot rings"])
  })
}

test "rings leaves out a ring that disagrees, and warns as list does" with scenarios {
  with_disagreeing_ring(() => {
    run_all(["post 101 E", "post 105 A"])
    expect swapring("rings") == CommandResult {
      stdout: "{header}\n1,105,E,A,no,2027-03-08\n1,101,A,E,no,2027-03-08\n",
      stderr: swapring("list").stderr,
    }
  })
}

test "damage that stops list stops the office's commands, before any change" with scenarios {
  with_ring(() => {
    match each(0..3) {
      0 => restore("105", "")
      1 => alter_record("105", `"E"`, `"D"`)
      else => write_file("lot/journal/105.json", "")
    }

    records = all_records()
    outcome = swapring(each("rings", "sweep --today 2027-03-09", "mark A yes", "mark A no"))
    expect outcome.exit_code == 3 and outcome == swapring("list")
    expect all_records() == records
  })
}

const swept_nothing = printed("Swept: 0 expired, 0 offered.")

fn is_paused(unit: Str) -> Bool { swapring("show {unit}").stdout.contains("Paused") }

test "a sweep ends a ring after its last day, and pauses those who hadn't confirmed"
    with scenarios {
  with_ring(() => {
    run_all(["confirm 102 C"])
    records = all_records()
    expect swapring("sweep --today 2027-03-08") == swept_nothing and all_records() == records

    expect swapring("sweep --today 2027-03-09")
      == printed("Expired: 101 102 103. Paused: 101 103.\nSwept: 1 expired, 0 offered.")
    expect swapring("show 102") == printed("102 has space B.\nWishes: C\nNo ring yet.")
    expect swapring("show 103") == printed("""
      103 has space C.
      Wishes: A
      Paused: no confirmation by 2027-03-08. To go on: search 103
      """)
    expect swapring("sweep --today 2027-03-10") == swept_nothing
  })
}

// 103 let the ring of 101, 102 and 103 expire.
fn with_pause(scene: fn()) {
  with_last_to_confirm(() => {
    move_clock(8 * 24h)
    run_all(["sweep"])
    scene()
  })
}

test "a resident's own search or post ends their pause, and makes a new offer" with scenarios {
  with_pause(() => {
    expect swapring(each("search 103", "post 103 A", "post 103 E")).stdout.ends_with("""
      In a ring of 3, until 2027-03-16:
        103: C -> A, waiting
        101: A -> B, waiting
        102: B -> C, waiting
      To agree: confirm 103 A

      """)
  })
}

test "nothing else ends a pause, and nobody's search finds a paused resident" with scenarios {
  with_pause(() => {
    for refused in ["post 103 C", "post 103 Z", "confirm 103 A"] {
      expect swapring(refused).exit_code == 1
    }

    run_all(["need 103 yes", "withdraw 103 E", "search 101", "post 102 C", "sweep"])
    expect is_paused("103") and swapring("rings") == printed(header)
    expect swapring("withdraw 103").stdout.ends_with("No wishes.\n")
  })
}

test "a search that damage stops doesn't end the pause" with scenarios {
  with_pause(() => {
    restore("105", "")
    expect swapring("search 103").exit_code == 3 and is_paused("103")
  })
}

test "two paused residents who search at once don't miss their ring" with scenarios {
  with_ring(() => {
    run_all(["confirm 102 C", "sweep --today 2027-03-09"])
    simulate(
      only: [],
      () => tasks.all(() => run_all(["search 101"]), () => run_all(["search 103"])),
    )
    expect is_in_ring("102")
  })
}

test "a ring with a paused member disagrees" with scenarios {
  with_ring(() => {
    alter_record("101", `"wishes"`, `"missed_day":"2027-02-01","wishes"`)
    expect swapring(each("search 101", "confirm 101 B")) == disagreeing("101")
  })
}

test "a sweep moves nobody, even if restored records show that all have confirmed" with scenarios {
  with_last_to_confirm(() => {
    alter_record("103", `"has_confirmed":false`, `"has_confirmed":true`)
    expect swapring("sweep --today 2027-03-09").stdout
      .starts_with("Expired: 101 102 103. Paused: nobody.\n")
    expect spaces() == "ABCDE"
  })
}

test "a sweep leaves a ring that disagrees alone, and warns as list does" with scenarios {
  with_disagreeing_ring(() => {
    run_all(["post 101 E", "post 105 A"])
    held = ["102", "103"].map(back_up)
    warnings = swapring("list").stderr
    expect swapring("sweep --today 2027-03-09") == CommandResult {
      stdout: "Expired: 105 101. Paused: 105 101.\nSwept: 1 expired, 0 offered.\n",
      stderr: warnings,
    }

    expect ["102", "103"].map(back_up) == held
  })
}

test "whatever fails, a sweep ends a ring with its pauses or not at all" with scenarios {
  with_last_to_confirm(
    () => check_all_or_nothing("lot sweep --today 2027-03-09", reads: show_members)
  )
}

test "a sweep takes turns with a command on the ring's last day, or another sweep" with scenarios {
  with_last_to_confirm(() => {
    sweep = "lot sweep --today 2027-03-09"
    other = each("lot confirm 103 A --today 2027-03-08", "lot withdraw 101", "lot rings", sweep)
    check_take_turns(sweep, other, reads: show_members)
  })
}

test "whatever fails as a sweep races the last confirmation, neither is misled" with scenarios {
  with_last_to_confirm(() => {
    (confirmed, swept) = simulate(
      () => tasks.all(
        () => swapring("confirm 103 A --today 2027-03-08"),
        () => swapring("sweep --today 2027-03-09"),
      )
    )
    power_loss()

    outcome = (spaces(), is_paused("103"))
    expect outcome is ("ABCDE", _) | ("BCADE", false)
    if confirmed.exit_code == 0 { expect outcome is ("BCADE", false) }
    if confirmed.exit_code == 1 or swept.stdout.contains("Expired") {
      expect outcome is ("ABCDE", true)
    }
  })
}

test "a sweep gives an older ring its last day once, and keeps its confirmations" with scenarios {
  with_older_ring(() => {
    for today in ["2027-01-08", "2027-01-15", "2027-01-01"] {
      expect swapring("sweep --today {today}") == swept_nothing
      expect swapring("rings")
        == printed("{header}\n1,102,B,A,no,2027-01-15\n1,101,A,B,yes,2027-01-15")
    }

    run_all(["confirm 102 A --today 2027-01-15"])
    expect spaces() == "BACDE"
  })
}

test "whatever fails, all of an older ring gets its last day or none does" with scenarios {
  with_older_ring(() => check_all_or_nothing("lot sweep", reads: show_members))
}

test "giving a ring its last day and any other command take turns" with scenarios {
  with_older_ring(() => {
    other = each("lot confirm 102 A", "lot withdraw 101", "lot sweep --today 2027-03-02")
    check_take_turns("lot sweep", other, reads: show_members)
  })
}

// Of six units, 102 and 101 are in an older version's ring. 103 could swap with 101, and the last
// three could share a ring, but nobody has searched.
fn with_six(scene: fn()) {
  rows = ["101,A", "102,B", "103,C", "104,D", "105,E", "106,F"].map(row => "{row},no,no\n")
  with_complex_of("{roster_header}{rows.join("")}", () => {
    restore("101", old_101.replace(`["B"]`, `["B","C"]`))
    restore("102", old_102)
    for (unit, wish) in [("103", "A"), ("104", "E"), ("105", "F"), ("106", "D")] {
      alter_record(unit, `"wishes":[]`, "\"wishes\":[\"{wish}\"]")
    }

    scene()
  })
}

test "sweeps offer, expire and offer again" with scenarios {
  with_six(() => {
    expect swapring("sweep --today 2027-01-08")
      == printed("Offered: 104 105 106, until 2027-01-15.\nSwept: 0 expired, 1 offered.")
    expect swapring("confirm 105 F --today 2027-01-15") == printed("""
      105 has space E.
      Wishes: F
      In a ring of 3, until 2027-01-15:
        104: D -> E, waiting
        105: E -> F, confirmed
        106: F -> D, waiting
      """)
    expect swapring("confirm 102 A --today 2027-01-16")
      == stopped(1, "your ring expired after 2027-01-15")
    expect swapring("rings --today 2027-01-16") == printed("""
      {header}
      1,102,B,A,no,2027-01-15
      1,101,A,B,yes,2027-01-15
      2,104,D,E,no,2027-01-15
      2,105,E,F,yes,2027-01-15
      2,106,F,D,no,2027-01-15
      """)
    expect swapring("sweep --today 2027-01-16") == printed("""
      Expired: 102 101. Paused: 102.
      Expired: 104 105 106. Paused: 104 106.
      Offered: 101 103, until 2027-01-23.
      Swept: 2 expired, 1 offered.
      """)
    expect swapring("show 102 --today 2027-01-17") == printed("""
      102 has space B.
      Wishes: A
      Paused: no confirmation by 2027-01-15. To go on: search 102
      """)
    expect swapring("search 104 --today 2027-01-17")
      == printed("104 has space D.\nWishes: E\nNo ring yet.")
    expect swapring("post 106 D --today 2027-02-25") == printed("""
      Posted.
      106 has space F.
      Wishes: D
      In a ring of 3, until 2027-03-04:
        106: F -> D, waiting
        104: D -> E, waiting
        105: E -> F, waiting
      To agree: confirm 106 D
      """)
  })
}

// A sweep has to end the ring of 102 and 101, and then offer two.
fn with_sweep_due(scene: fn()) {
  with_six(() => {
    for unit in ["101", "102"] {
      alter_record(unit, `"ring"`, `"last_day":"2027-02-28","ring"`)
    }

    scene()
  })
}

const due_lines: List<Text> = [
  "Expired: 102 101. Paused: 102.",
  "Offered: 101 103, until 2027-03-08.",
  "Offered: 104 105 106, until 2027-03-08.",
]

fn ring_lines(first: CommandResult, second: CommandResult) -> List<Text> {
  both = first.stdout + second.stdout
  both.lines().filter(line => not line.starts_with("Swept")).map(line => "{line}").sorted()
}

fn check_swept() {
  expect is_paused("102")
  expect swapring("rings") == printed("""
    {header}
    1,101,A,C,no,2027-03-08
    1,103,C,A,no,2027-03-08
    2,104,D,E,no,2027-03-08
    2,105,E,F,no,2027-03-08
    2,106,F,D,no,2027-03-08
    """)
}

test "whatever stops a sweep, another does the rest" with scenarios {
  with_sweep_due(() => {
    first = simulate(() => swapring("sweep"))
    power_loss()
    second = swapring("sweep")
    told = ring_lines(first, second)
    expect second.exit_code == 0 and told == due_lines.filter(line => told.has(line))
    check_swept()
  })
}

test "two sweeps at once do the work of one" with scenarios {
  with_sweep_due(() => {
    sweep = "sweep --wait 1m"  // The simulator's delays can make one outlast the usual wait.
    (first, second) =
      simulate(only: [], () => tasks.all(() => swapring(sweep), () => swapring(sweep)))
    expect first.exit_code == 0 and second.exit_code == 0 and first.stderr + second.stderr == ""
    expect ring_lines(first, second) == due_lines
    check_swept()
  })
}

test "a sweep that loses a member to a withdrawal goes on to the next ring" with scenarios {
  with_sweep_due(() => {
    alter_record("105", `["F"]`, `["D","F"]`)
    delay = 10ms * each(0..30)
    (swept, withdrawn) = tasks.all(
      () => swapring("sweep"),
      () => {
        _ = tasks.sleep(delay)
        swapring("withdraw 105 D")
      },
    )
    expect swept.stdout.ends_with("Swept: 1 expired, 2 offered.\n") and withdrawn.exit_code == 0

    // If the ring of two was offered first, then the withdrawal called it off.
    expect is_in_ring("104") != swept.stdout.contains("Offered: 104 105,")
    expect is_in_ring("104") == swept.stdout.contains("Offered: 104 105 106,")
    expect is_in_ring("104") == is_in_ring("106")
  })
}

// An offer's last day, through the real main. The simulated clock starts just after 18:00 on
// 2027-03-01 in Korea.
import server/scenarios { move_clock, run_command }
import ./helpers {
  alter_record, back_up, disagreeing, printed, run_all, spaces, stopped, swapring, with_complex,
  with_last_to_confirm, with_older_ring, with_ring,
}

// The line above the members of the unit's ring.
fn heading(unit: Str, today: Str) -> Text {
  shown = swapring("show {unit} --today {today}").stdout
  shown.lines().filter(line => line.starts_with("In a ring")).join("\n")
}

test "an offer's last day is seven days after it's made" with scenarios {
  with_complex(() => {
    (today, last_day) = each(
      ("2027-01-08", "2027-01-15"),
      ("2027-02-25", "2027-03-04"),
      ("2028-02-25", "2028-03-03"),
      ("2000-01-01", "2000-01-08"),
      ("2999-12-31", "3000-01-07"),
    )
    run_all(["post 101 B"])
    expect run_command("--today {today} lot post 102 A") == printed("""
      Posted.
      102 has space B.
      Wishes: A
      In a ring of 2, until {last_day}:
        102: B -> A, waiting
        101: A -> B, waiting
      To agree: confirm 102 A
      """)
  })
}

test "a member's later commands don't move the last day" with scenarios {
  with_ring(() => {
    command = each("post 101 B", "post 101 E", "search 101", "confirm 101 B", "need 101 yes")
    run_all(["{command} --today 2027-03-05"])
    expect heading("101", "2027-03-05") == "In a ring of 3, until 2027-03-08:"
  })
}

test "the date changes at midnight in Korea" with scenarios {
  with_complex(() => {
    (later, last_day) = each((5h + 55m, "2027-03-08"), (6h, "2027-03-09"))
    move_clock(later)
    run_all(["post 101 B", "post 102 A"])
    expect heading("101", "2027-03-02") == "In a ring of 2, until {last_day}:"
  })
}

test "a date that's invalid or out of range is refused" with scenarios {
  with_complex(() => {
    today = each(
      "1999-12-31",
      "3000-01-01",
      "2027-02-29",
      "2027-1-8",
      "20270108",
      "2027-01-08T09:00:00Z",
      "",
    )
    outcome = swapring("--today={today} {each("init roster.csv", "post 101 B", "list")}")
    expect outcome.exit_code == 2 and outcome.stdout == "" and outcome.stderr.contains("--today")
  })
}

test "a clock that has been reset needs --today" with scenarios {
  with_ring(() => {
    move_clock(-24h * 365 * 40)
    expect swapring("confirm 101 B")
      == stopped(2, "the clock isn't in the years 2000 to 2999, so set it or give --today")
    run_all(["confirm 101 B --today 2027-03-01"])
  })
}

test "an older version's ring has no last day" with scenarios {
  with_older_ring(() => {
    expect heading("102", "2999-12-31") == "In a ring of 2:"
    expect swapring("confirm 102 A --today 2999-12-31")
      == printed("102 has space A.\nMoved from B: the ring is complete.")
  })
}

test "records with different last days disagree, and one withdrawal frees them all" with scenarios {
  with_ring(() => {
    alter_record("102", `"2027-03-08"`, each(`"2027-03-09"`, "null"))
    expect swapring("confirm 101 B") == disagreeing("101")
    expect swapring("list").stderr.lines().size == 3

    run_all(["withdraw 101"])
    expect swapring("show 102") == printed("102 has space B.\nWishes: C\nNo ring yet.")
  })
}

test "a ring completes on its last day, and repeating that later is harmless" with scenarios {
  with_last_to_confirm(() => {
    moved = printed("103 has space A.\nMoved from C: the ring is complete.")
    expect swapring("confirm 103 A --today 2027-03-08") == moved
    expect swapring("confirm 103 A --today 2027-03-09") == moved
    expect spaces() == "BCADE"
  })
}

test "every confirmation of an expired ring is refused, and changes nothing" with scenarios {
  with_last_to_confirm(() => {
    records = ["101", "102", "103"].map(back_up)
    command = each("confirm 103 A", "confirm 101 B", "confirm 103 E")
    expect swapring("{command} --today {each("2027-03-09", "2027-04-01", "2028-01-01")}")
      == stopped(1, "your ring expired after 2027-03-08")
    expect ["101", "102", "103"].map(back_up) == records
  })
}

test "an expired ring holds its members, and asks for no confirmation" with scenarios {
  with_last_to_confirm(() => {
    move_clock(8 * 24h)
    run_all(["post 105 C"])
    expect swapring("post 103 E") == printed("""
      Posted.
      103 has space C.
      Wishes: A E
      In a ring of 3, expired after 2027-03-08:
        101: A -> B, confirmed
        102: B -> C, confirmed
        103: C -> A, waiting
      """)
  })
}

test "a withdrawal or a need calls an expired ring off" with scenarios {
  with_complex(() => {
    run_all(["post 105 A", "post 101 E"])
    move_clock(8 * 24h)
    run_all([each("withdraw 105", "withdraw 105 A", "need 105 yes")])
    expect swapring("show 101") == printed("101 has space A.\nWishes: E\nNo ring yet.")
  })
}

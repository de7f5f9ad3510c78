// These tests run the real main on a simulated machine.
import tasks
import server/scenarios {
  CommandResult, check_all_or_nothing, check_concurrent, power_loss, run_command, write_file,
}
import ./helpers {
  check_take_turns, first_roster, is_in_ring, printed, restore, roster_header, run_all,
  show_members, spaces, stopped, swapring, with_accessible_offer, with_complex,
  with_last_to_confirm, with_older_ring, with_ring, with_roster,
}

test "list prints the roster that init was given" with scenarios {
  with_complex(() => {
    expect swapring("list") == CommandResult { stdout: first_roster }
  })
}

test "init never replaces a folder" with scenarios {
  with_complex(() => {
    write_file("other.csv", "{roster_header}101,B,no,no\n")
    expect swapring("init other.csv") == stopped(1, "that folder exists already")
    expect swapring("list").stdout == first_roster
  })
}

test "a bad roster makes no folder" with scenarios {
  with_roster(() => {
    write_file("twice.csv", "{first_roster}106,A,no,no\n")
    expect swapring("init twice.csv")
      == stopped(2, "the roster can't be used: space A is listed twice")
    expect swapring("init absent.csv").exit_code == 2
    expect swapring("list") == stopped(3, "\"lot\": no such file or folder")
  })
}

test "ditto marks in an extra column make no folder, unless they're quoted" with scenarios {
  with_roster(() => {
    ditto = "unit,space,accessible,needs_accessible,note\n101,A,no,no,by the lift\n"
      + "102,B,no,no,\"\n103,C,yes,yes,\"\n104,D,no,yes,\n105,E,yes,no,\n"
    write_file("ditto.csv", ditto)
    expect swapring("init ditto.csv") == stopped(
      2,
      "the roster can't be used: a cell that starts on line 3 has a line break or an unclosed quote",
    )
    expect swapring("list") == stopped(3, "\"lot\": no such file or folder")

    quoted = ditto.replace(`"`, `""""`).replace("by the lift", `"by the lift, level 1"`)
    write_file("quoted.csv", quoted.replace("\n", "\r\n"))
    expect swapring("init quoted.csv") == printed("Made the folder for 5 residents.")
    expect spaces() == "ABCDE"
  })
}

test "init names the folder if its parent is missing" with scenarios {
  with_roster(() => {
    expect run_command("missing/lot init roster.csv")
      == stopped(3, "\"missing/lot\": no such file or folder")
  })
}

test "every command names a folder that it can't use" with scenarios {
  with_roster(() => {
    path = each("missing/lot", "roster.csv/lot", "missing/..")
    command = each(
      "init roster.csv",
      "post 101 B",
      "search 101",
      "confirm 101 B",
      "withdraw 101",
      "need 101 yes",
      "show 101",
      "mark A yes",
      "list",
      "rings",
      "sweep",
    )
    outcome = run_command("{path} {command}")
    expect outcome.exit_code == 3 and outcome.stderr.starts_with("swapring: \"{path}\": ")
  })
}

test "whatever fails, init makes the whole folder or none" with scenarios {
  with_roster(() => check_all_or_nothing("lot init roster.csv", reads: ["lot list"]))
}

test "posts add up, and can be withdrawn singly or all at once" with scenarios {
  with_complex(() => {
    expect swapring("post 101 C B C")
      == printed("Posted.\n101 has space A.\nWishes: C B\nNo ring yet.")
    expect swapring("post 101 B E")
      == printed("Posted.\n101 has space A.\nWishes: C B E\nNo ring yet.")
    expect swapring("withdraw 101 B D") == printed("101 has space A.\nWishes: C E\nNo ring yet.")
    expect swapring("show 101") == printed("101 has space A.\nWishes: C E\nNo ring yet.")
    expect swapring("withdraw 101") == printed("101 has space A.\nNo wishes.")
  })
}

test "a post with one bad space adds none" with scenarios {
  with_complex(() => {
    expect swapring("post 104 E Z") == stopped(1, "there's no space Z")
    expect swapring("post 104 E D") == stopped(1, "D is your own space")
    expect swapring("post 104 E A") == stopped(1, "you need an accessible space, and A isn't one")
    expect swapring("show 104")
      == printed("104 has space D (accessible).\nNeeds an accessible space.\nNo wishes.")
  })
}

test "names that the complex doesn't have are refused" with scenarios {
  with_complex(() => {
    expect swapring("post 999 A") == stopped(1, "there's no unit 999")
    expect swapring("withdraw 101 Z") == stopped(1, "there's no space Z")
    expect swapring("show ../complex").exit_code == 2
    expect swapring("post 101").exit_code == 2
  })
}

table WishCommand | arguments: Str {
  post            | "lot post 101 C"
  post_another    | "lot post 101 E"
  withdraw        | "lot withdraw 101"
}

test "one resident at two terminals loses no change" with scenarios {
  with_complex(() => {
    expect swapring("post 101 B").exit_code == 0
    first = each(WishCommand.all)
    second = each(WishCommand.all)
    check_concurrent(first.arguments, second.arguments, reads: ["lot show 101"], busy: ["is busy"])
  })
}

test "whatever fails, a withdrawal happens or doesn't" with scenarios {
  with_complex(() => {
    expect swapring("post 101 B C").exit_code == 0
    check_all_or_nothing("lot withdraw 101", reads: ["lot show 101"])
  })
}

test "the post that closes a ring offers it to every member, and moves nobody" with scenarios {
  with_complex(() => {
    run_all(["post 102 C", "post 103 A"])
    expect swapring("post 101 E B") == printed("""
      Posted.
      101 has space A.
      Wishes: E B
      In a ring of 3, until 2027-03-08:
        101: A -> B, waiting
        102: B -> C, waiting
        103: C -> A, waiting
      To agree: confirm 101 B
      """)
    expect is_in_ring("102") and is_in_ring("103") and not is_in_ring("105")
    expect swapring("list").stdout == first_roster
  })
}

test "withdrawing the offered space calls a ring off, and frees its members" with scenarios {
  with_ring(() => {
    run_all(["post 101 E", "post 105 A", "post 102 E", "withdraw 102 E"])
    expect is_in_ring("102") and not is_in_ring("105")

    expect swapring("withdraw 102 C") == printed("102 has space B.\nNo wishes.")
    expect swapring("show 103") == printed("103 has space C.\nWishes: A\nNo ring yet.")
    expect swapring("search 101").stdout
      .contains("  101: A -> E (accessible), waiting\n  105: E -> A")
  })
}

test "whatever fails, a ring holds all of its members or none" with scenarios {
  with_ring(() => check_all_or_nothing("lot withdraw 102", reads: show_members))
}

test "whatever fails, a search offers a ring to all of its members or none" with scenarios {
  with_ring(() => {
    run_all(["post 101 E", "post 105 A", "withdraw 102"])
    check_all_or_nothing("lot search 101", reads: ["lot show 105", "lot show 101"])
  })
}

test "two posts at once don't miss the ring that they make" with scenarios {
  with_complex(() => {
    simulate(
      only: [],
      () => tasks.all(() => run_all(["post 101 B"]), () => run_all(["post 102 A"])),
    )
    expect is_in_ring("101") and is_in_ring("102")
  })
}

test "two rings at once can't both hold one resident" with scenarios {
  with_complex(() => {
    run_all(["post 101 B C"])
    simulate(
      only: [],
      () => tasks.all(() => run_all(["post 102 A"]), () => run_all(["post 103 A"])),
    )
    expect is_in_ring("101") and is_in_ring("102") != is_in_ring("103")
  })
}

test "a search that loses a member to another ring goes on to the next ring" with scenarios {
  with_complex(() => {
    run_all(["post 102 A E", "post 103 A"])
    simulate(
      only: [],
      () => tasks.all(() => run_all(["post 101 B C"]), () => run_all(["post 105 B"])),
    )
    expect is_in_ring("101") and is_in_ring("102") and is_in_ring("103") == is_in_ring("105")
  })
}

const too_late = stopped(1, "too late: your ring is complete, and your space is now B")

test "the last confirmation moves everyone" with scenarios {
  with_last_to_confirm(() => {
    expect swapring("confirm 101 B").stdout.ends_with("B -> C, confirmed\n  103: C -> A, waiting\n")
    expect spaces() == "ABCDE"

    moved = printed("103 has space A.\nMoved from C: the ring is complete.")
    expect swapring("confirm 103 A") == moved
    expect swapring("confirm 103 A") == moved
    expect swapring(each("withdraw 101", "withdraw 101 B")) == too_late
    expect spaces() == "BCADE"
  })
}

test "a confirmation counts only for the ring that it was given in" with scenarios {
  with_last_to_confirm(() => {
    expect swapring("confirm 103 B") == stopped(1, "no ring offers you B now")
    run_all(["withdraw 101"])
    expect swapring("confirm 103 A") == stopped(1, "no ring offers you A now")

    run_all(["post 101 B", "confirm 103 A", "confirm 101 B"])
    expect spaces() == "ABCDE"
    run_all(["confirm 102 C"])
    expect spaces() == "BCADE"
  })
}

test "a wish is for a space, whoever has it by then" with scenarios {
  with_last_to_confirm(() => {
    run_all(["post 105 A", "confirm 103 A", "post 103 E", "confirm 105 A", "confirm 103 E"])
    expect spaces() == "BCEDA"
  })
}

test "whatever fails, the last confirmation moves everyone or nobody" with scenarios {
  with_last_to_confirm(() => check_all_or_nothing("lot confirm 103 A", reads: show_members))
}

test "the last confirmation and any other command take turns" with scenarios {
  with_last_to_confirm(() => {
    last = "lot confirm 103 A"
    other = each(last, "lot withdraw 101", "lot withdraw 102 C", "lot show 102", "lot list")
    check_take_turns(last, other, reads: show_members)
  })
}

test "when all confirm at once, none is lost and nobody waits forever" with scenarios {
  with_ring(() => {
    confirmations = ["confirm 103 A", "confirm 102 C", "confirm 101 B"]
    _ = simulate(only: [], () => tasks.map_index(3, i => run_all([confirmations[i]])))
    expect spaces() == "BCADE"
  })
}

test "whatever fails as a withdrawal races the last confirmation, neither is misled"
    with scenarios {
  with_last_to_confirm(() => {
    (confirmed, withdrawn) =
      simulate(() => tasks.all(() => swapring("confirm 103 A"), () => swapring("withdraw 101")))
    power_loss()

    outcome = spaces()
    expect outcome is "ABCDE" | "BCADE"
    if confirmed.exit_code == 0 or withdrawn.exit_code == 1 { expect outcome == "BCADE" }
    if withdrawn.exit_code == 0 or confirmed.exit_code == 1 {
      expect outcome == "ABCDE" and not is_in_ring("103")
    }
  })
}

test "someone who needs an accessible space can swap it for another" with scenarios {
  with_complex(() => {
    run_all(["post 104 E", "post 105 D", "confirm 104 E", "confirm 105 D"])
    expect spaces() == "ABCED"
  })
}

test "a new need calls off a ring that would take the accessible space" with scenarios {
  with_accessible_offer(() => {
    run_all(["need 101 yes"])
    expect is_in_ring("101")

    run_all(["need 105 yes", "search 101"])
    expect swapring("confirm 101 E") == stopped(1, "no ring offers you E now")
    expect swapring("list").stdout.ends_with("105,E,yes,yes\n")

    run_all(["need 105 no", "search 101"])
    expect is_in_ring("105")
  })
}

test "a new need and the last confirmation take turns" with scenarios {
  with_accessible_offer(() => {
    check_take_turns("lot need 105 yes", "lot confirm 101 E", reads: ["lot list"])
  })
}

test "a wish that's withdrawn during a search isn't left in a ring" with scenarios {
  with_complex(() => {
    run_all(["post 101 B"])
    simulate(
      only: [],
      () => tasks.all(() => run_all(["post 102 A"]), () => run_all(["withdraw 101"])),
    )
    expect not is_in_ring("101") and not is_in_ring("102")
  })
}

test "an offer that has no id keeps its confirmations, and completes" with scenarios {
  with_older_ring(() => {
    run_all(["post 101 C", "need 102 no"])
    expect swapring("confirm 102 A")
      == printed("102 has space A.\nMoved from B: the ring is complete.")
    expect spaces() == "BACDE"
  })
}

// 101 confirmed and left, and has since been moved from A to B.
fn with_untold_move(scene: fn()) {
  with_last_to_confirm(() => {
    run_all(["confirm 103 A"])
    scene()
  })
}

const told_and_posted = "Moved from A to B: the ring is complete.\nPosted.\n"

test "the first accepted post after a move tells of it" with scenarios {
  with_untold_move(() => {
    expect swapring("post 101 B") == stopped(1, "B is your own space")
    expect swapring("post 101 Z") == stopped(1, "there's no space Z")
    run_all(["need 101 no", "show 101"])

    status = "101 has space B.\nWishes: C\nNo ring yet."
    expect swapring("post 101 C") == printed("{told_and_posted}{status}")
    expect swapring("post 101 C") == printed("Posted.\n{status}")
    expect swapring("withdraw 101") == printed("101 has space B.\nNo wishes.")
  })
}

test "a post tells of a move even if its search then fails" with scenarios {
  with_untold_move(() => {
    restore("105", "")
    posted = swapring("post 101 C")
    expect posted.exit_code == 3 and posted.stdout == told_and_posted
  })
}

test "when posts race the last confirmation, just one post tells of the move" with scenarios {
  with_last_to_confirm(() => {
    commands = ["confirm 103 A", "post 101 E", "post 101 D"]
    raced = simulate(only: [], () => tasks.map_index(3, i => swapring(commands[i])))
    answers = raced + [swapring("post 101 E")]
    expect answers.all(answer => answer.exit_code == 0)
    expect answers.count(answer => answer.stdout.starts_with(told_and_posted)) == 1
  })
}

// Confirming a ring, the move that follows, and the news of it, through the real main.
import tasks
import server/scenarios { check_all_or_nothing, power_loss }
import ./helpers {
  check_take_turns, is_in_ring, printed, restore, run_all, show_members, spaces, stopped, swapring,
  with_last_to_confirm, with_older_ring, with_ring,
}

const too_late = stopped(1, "too late: your ring is complete, and your space is now B")

test "the last confirmation moves everyone" with scenarios {
  with_last_to_confirm(() => {
    expect swapring("confirm 101 B").stdout.ends_with("B -> C, confirmed\n  103: C -> A, waiting\n")
    expect spaces() == "ABCDE"

    moved = printed("103 has space A.\nMoved from C: the ring is complete.")
    expect swapring("confirm 103 A") == moved
    expect swapring("confirm 103 A") == moved
    expect swapring(each("withdraw 101", "withdraw 101 B")) == too_late
    expect spaces() == "BCADE"
  })
}

test "a confirmation counts only for the ring that it was given in" with scenarios {
  with_last_to_confirm(() => {
    expect swapring("confirm 103 B") == stopped(1, "no ring offers you B now")
    run_all(["withdraw 101"])
    expect swapring("confirm 103 A") == stopped(1, "no ring offers you A now")

    run_all(["post 101 B", "confirm 103 A", "confirm 101 B"])
    expect spaces() == "ABCDE"
    run_all(["confirm 102 C"])
    expect spaces() == "BCADE"
  })
}

test "an offer that has no id keeps its confirmations, and completes" with scenarios {
  with_older_ring(() => {
    run_all(["post 101 C", "need 102 no"])
    expect swapring("confirm 102 A")
      == printed("102 has space A.\nMoved from B: the ring is complete.")
    expect spaces() == "BACDE"
  })
}

test "whatever fails, the last confirmation moves everyone or nobody" with scenarios {
  with_last_to_confirm(() => check_all_or_nothing("lot confirm 103 A", reads: show_members))
}

test "the last confirmation and any other command take turns" with scenarios {
  with_last_to_confirm(() => {
    last = "lot confirm 103 A"
    other = each(last, "lot withdraw 101", "lot withdraw 102 C", "lot show 102", "lot list")
    check_take_turns(last, other, reads: show_members)
  })
}

test "when all confirm at once, none is lost and nobody waits forever" with scenarios {
  with_ring(() => {
    confirmations = ["confirm 103 A", "confirm 102 C", "confirm 101 B"]
    _ = simulate(only: [], () => tasks.map_index(3, i => run_all([confirmations[i]])))
    expect spaces() == "BCADE"
  })
}

test "whatever fails as a withdrawal races the last confirmation, neither is misled"
    with scenarios {
  with_last_to_confirm(() => {
    (confirmed, withdrawn) =
      simulate(() => tasks.all(() => swapring("confirm 103 A"), () => swapring("withdraw 101")))
    power_loss()

    outcome = spaces()
    expect outcome is "ABCDE" | "BCADE"
    if confirmed.exit_code == 0 or withdrawn.exit_code == 1 { expect outcome == "BCADE" }
    if withdrawn.exit_code == 0 or confirmed.exit_code == 1 {
      expect outcome == "ABCDE" and not is_in_ring("103")
    }
  })
}

// 101 confirmed and left, and has since been moved from A to B.
fn with_untold_move(scene: fn()) {
  with_last_to_confirm(() => {
    run_all(["confirm 103 A"])
    scene()
  })
}

const told_and_posted = "Moved from A to B: the ring is complete.\nPosted.\n"

test "the first accepted post after a move tells of it" with scenarios {
  with_untold_move(() => {
    expect swapring("post 101 B") == stopped(1, "B is your own space")
    expect swapring("post 101 Z") == stopped(1, "there's no space Z")
    run_all(["need 101 no", "show 101"])

    status = "101 has space B.\nWishes: C\nNo ring yet."
    expect swapring("post 101 C") == printed("{told_and_posted}{status}")
    expect swapring("post 101 C") == printed("Posted.\n{status}")
    expect swapring("withdraw 101") == printed("101 has space B.\nNo wishes.")
  })
}

test "a post tells of a move even if its search then fails" with scenarios {
  with_untold_move(() => {
    restore("105", "")
    posted = swapring("post 101 C")
    expect posted.exit_code == 3 and posted.stdout == told_and_posted
  })
}

test "when posts race the last confirmation, just one post tells of the move" with scenarios {
  with_last_to_confirm(() => {
    commands = ["confirm 103 A", "post 101 E", "post 101 D"]
    raced = simulate(only: [], () => tasks.map_index(3, i => swapring(commands[i])))
    answers = raced + [swapring("post 101 E")]
    expect answers.all(answer => answer.exit_code == 0)
    expect answers.count(answer => answer.stdout.starts_with(told_and_posted)) == 1
  })
}

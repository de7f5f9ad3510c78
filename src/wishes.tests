// Posting and withdrawing wishes, and reporting needs, through the real main.
import server/scenarios { check_all_or_nothing, check_concurrent }
import ./helpers {
  check_take_turns, is_in_ring, printed, run_all, spaces, stopped, swapring, with_accessible_offer,
  with_complex, with_last_to_confirm,
}

test "posts add up, and can be withdrawn singly or all at once" with scenarios {
  with_complex(() => {
    expect swapring("post 101 C B C")
      == printed("Posted.\n101 has space A.\nWishes: C B\nNo ring yet.")
    expect swapring("post 101 B E")
      == printed("Posted.\n101 has space A.\nWishes: C B E\nNo ring yet.")
    expect swapring("withdraw 101 B D") == printed("101 has space A.\nWishes: C E\nNo ring yet.")
    expect swapring("show 101") == printed("101 has space A.\nWishes: C E\nNo ring yet.")
    expect swapring("withdraw 101") == printed("101 has space A.\nNo wishes.")
  })
}

test "a post with one bad space adds none" with scenarios {
  with_complex(() => {
    expect swapring("post 104 E Z") == stopped(1, "there's no space Z")
    expect swapring("post 104 E D") == stopped(1, "D is your own space")
    expect swapring("post 104 E A") == stopped(1, "you need an accessible space, and A isn't one")
    expect swapring("show 104")
      == printed("104 has space D (accessible).\nNeeds an accessible space.\nNo wishes.")
  })
}

test "a wish is for a space, whoever has it by then" with scenarios {
  with_last_to_confirm(() => {
    run_all(["post 105 A", "confirm 103 A", "post 103 E", "confirm 105 A", "confirm 103 E"])
    expect spaces() == "BCEDA"
  })
}

table WishCommand | arguments: Str {
  post            | "lot post 101 C"
  post_another    | "lot post 101 E"
  withdraw        | "lot withdraw 101"
}

test "one resident at two terminals loses no change" with scenarios {
  with_complex(() => {
    expect swapring("post 101 B").exit_code == 0
    first = each(WishCommand.all)
    second = each(WishCommand.all)
    check_concurrent(first.arguments, second.arguments, reads: ["lot show 101"], busy: ["is busy"])
  })
}

test "whatever fails, a withdrawal happens or doesn't" with scenarios {
  with_complex(() => {
    expect swapring("post 101 B C").exit_code == 0
    check_all_or_nothing("lot withdraw 101", reads: ["lot show 101"])
  })
}

test "someone who needs an accessible space can swap it for another" with scenarios {
  with_complex(() => {
    run_all(["post 104 E", "post 105 D", "confirm 104 E", "confirm 105 D"])
    expect spaces() == "ABCED"
  })
}

test "a new need calls off a ring that would take the accessible space" with scenarios {
  with_accessible_offer(() => {
    run_all(["need 101 yes"])
    expect is_in_ring("101")

    run_all(["need 105 yes", "search 101"])
    expect swapring("confirm 101 E") == stopped(1, "no ring offers you E now")
    expect swapring("list").stdout.ends_with("105,E,yes,yes\n")

    run_all(["need 105 no", "search 101"])
    expect is_in_ring("105")
  })
}

test "a new need and the last confirmation take turns" with scenarios {
  with_accessible_offer(() => {
    check_take_turns("lot need 105 yes", "lot confirm 101 E", reads: ["lot list"])
  })
}

// Offering rings and calling them off, through the real main.
import tasks
import server/scenarios { check_all_or_nothing }
import ./helpers {
  first_roster, is_in_ring, on_the_10th, printed, roster_header, run_all, show_members, swapring,
  with_complex, with_complex_of, with_ring,
}

test "the post that closes a ring offers it to every member, and moves nobody" with scenarios {
  with_complex(() => {
    run_all(["post 102 C", "post 103 A"])
    expect swapring("post 101 E B") == printed("""
      Posted.
      101 has space A.
      Wishes: E B
      In a ring of 3, until 2027-03-08:
        101: A -> B, waiting
        102: B -> C, waiting
        103: C -> A, waiting
      To agree: confirm 101 B
      """)
    expect is_in_ring("102") and is_in_ring("103") and not is_in_ring("105")
    expect swapring("list").stdout == first_roster
  })
}

test "a ring of five is offered, and a ring of six isn't" with scenarios {
  rows = "101,A,no,no\n102,B,no,no\n103,C,no,no\n104,D,no,no\n105,E,yes,no\n106,F,no,no\n"
  with_complex_of("{roster_header}{rows}", () => {
    run_all(["post 102 C", "post 103 D", "post 104 E", "post 105 F", "post 106 A"])
    expect on_the_10th("post 101 B")
      == printed("Posted.\n101 has space A.\nWishes: B\nNo ring yet.")
    expect on_the_10th("post 101 C") == printed("""
      Posted.
      101 has space A.
      Wishes: B C
      In a ring of 5, until 2027-01-17:
        101: A -> C, waiting
        103: C -> D, waiting
        104: D -> E (accessible), waiting
        105: E -> F, waiting
        106: F -> A, waiting
      To agree: confirm 101 C
      """)
    expect on_the_10th("need 105 yes") == printed(
      "105 has space E (accessible).\nNeeds an accessible space.\nWishes: F\nNo ring yet."
    )
  })
}

test "of the shortest rings, the one with the earliest wish is offered" with scenarios {
  rows = "101,A,no,no\n102,B,no,no\n103,C,no,no\n104,D,no,no\n"
  with_complex_of("{roster_header}{rows}", () => {
    run_all(["post 102 A", "post 103 A", "post 104 B"])
    expect on_the_10th("post 101 D C B") == printed("""
      Posted.
      101 has space A.
      Wishes: D C B
      In a ring of 2, until 2027-01-17:
        101: A -> C, waiting
        103: C -> A, waiting
      To agree: confirm 101 C
      """)
  })
}

test "withdrawing the offered space calls a ring off, and frees its members" with scenarios {
  with_ring(() => {
    run_all(["post 101 E", "post 105 A", "post 102 E", "withdraw 102 E"])
    expect is_in_ring("102") and not is_in_ring("105")

    expect swapring("withdraw 102 C") == printed("102 has space B.\nNo wishes.")
    expect swapring("show 103") == printed("103 has space C.\nWishes: A\nNo ring yet.")
    expect swapring("search 101").stdout
      .contains("  101: A -> E (accessible), waiting\n  105: E -> A")
  })
}

test "whatever fails, a ring holds all of its members or none" with scenarios {
  with_ring(() => check_all_or_nothing("lot withdraw 102", reads: show_members))
}

test "whatever fails, a search offers a ring to all of its members or none" with scenarios {
  with_ring(() => {
    run_all(["post 101 E", "post 105 A", "withdraw 102"])
    check_all_or_nothing("lot search 101", reads: ["lot show 105", "lot show 101"])
  })
}

test "two posts at once don't miss the ring that they make" with scenarios {
  with_complex(() => {
    simulate(
      only: [],
      () => tasks.all(() => run_all(["post 101 B"]), () => run_all(["post 102 A"])),
    )
    expect is_in_ring("101") and is_in_ring("102")
  })
}

test "two rings at once can't both hold one resident" with scenarios {
  with_complex(() => {
    run_all(["post 101 B C"])
    simulate(
      only: [],
      () => tasks.all(() => run_all(["post 102 A"]), () => run_all(["post 103 A"])),
    )
    expect is_in_ring("101") and is_in_ring("102") != is_in_ring("103")
  })
}

test "a search that loses a member to another ring goes on to the next ring" with scenarios {
  with_complex(() => {
    run_all(["post 102 A E", "post 103 A"])
    simulate(
      only: [],
      () => tasks.all(() => run_all(["post 101 B C"]), () => run_all(["post 105 B"])),
    )
    expect is_in_ring("101") and is_in_ring("102") and is_in_ring("103") == is_in_ring("105")
  })
}

test "a wish that's withdrawn during a search isn't left in a ring" with scenarios {
  with_complex(() => {
    run_all(["post 101 B"])
    simulate(
      only: [],
      () => tasks.all(() => run_all(["post 102 A"]), () => run_all(["withdraw 101"])),
    )
    expect not is_in_ring("101") and not is_in_ring("102")
  })
}

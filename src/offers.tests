// Offering rings and calling them off, through the real main.
import tasks
import server/scenarios { check_all_or_nothing }
import ./helpers {
  first_roster, is_in_ring, printed, run_all, show_members, swapring, with_complex, with_ring,
}

test "the post that closes a ring offers it to every member, and moves nobody" with scenarios {
  with_complex(() => {
    run_all(["post 102 C", "post 103 A"])
    expect swapring("post 101 E B") == printed("""
      Posted.
      101 has space A.
      Wishes: E B
      In a ring of 3, until 2027-03-08:
        101: A -> B, waiting
        102: B -> C, waiting
        103: C -> A, waiting
      To agree: confirm 101 B
      """)
    expect is_in_ring("102") and is_in_ring("103") and not is_in_ring("105")
    expect swapring("list").stdout == first_roster
  })
}

test "withdrawing the offered space calls a ring off, and frees its members" with scenarios {
  with_ring(() => {
    run_all(["post 101 E", "post 105 A", "post 102 E", "withdraw 102 E"])
    expect is_in_ring("102") and not is_in_ring("105")

    expect swapring("withdraw 102 C") == printed("102 has space B.\nNo wishes.")
    expect swapring("show 103") == printed("103 has space C.\nWishes: A\nNo ring yet.")
    expect swapring("search 101").stdout
      .contains("  101: A -> E (accessible), waiting\n  105: E -> A")
  })
}

test "whatever fails, a ring holds all of its members or none" with scenarios {
  with_ring(() => check_all_or_nothing("lot withdraw 102", reads: show_members))
}

test "whatever fails, a search offers a ring to all of its members or none" with scenarios {
  with_ring(() => {
    run_all(["post 101 E", "post 105 A", "withdraw 102"])
    check_all_or_nothing("lot search 101", reads: ["lot show 105", "lot show 101"])
  })
}

test "two posts at once don't miss the ring that they make" with scenarios {
  with_complex(() => {
    simulate(
      only: [],
      () => tasks.all(() => run_all(["post 101 B"]), () => run_all(["post 102 A"])),
    )
    expect is_in_ring("101") and is_in_ring("102")
  })
}

test "two rings at once can't both hold one resident" with scenarios {
  with_complex(() => {
    run_all(["post 101 B C"])
    simulate(
      only: [],
      () => tasks.all(() => run_all(["post 102 A"]), () => run_all(["post 103 A"])),
    )
    expect is_in_ring("101") and is_in_ring("102") != is_in_ring("103")
  })
}

test "a search that loses a member to another ring goes on to the next ring" with scenarios {
  with_complex(() => {
    run_all(["post 102 A E", "post 103 A"])
    simulate(
      only: [],
      () => tasks.all(() => run_all(["post 101 B C"]), () => run_all(["post 105 B"])),
    )
    expect is_in_ring("101") and is_in_ring("102") and is_in_ring("103") == is_in_ring("105")
  })
}

test "a wish that's withdrawn during a search isn't left in a ring" with scenarios {
  with_complex(() => {
    run_all(["post 101 B"])
    simulate(
      only: [],
      () => tasks.all(() => run_all(["post 102 A"]), () => run_all(["withdraw 101"])),
    )
    expect not is_in_ring("101") and not is_in_ring("102")
  })
}

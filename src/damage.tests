// Records that are damaged or edited by hand, through the real main.
import server/scenarios { CommandResult }
import ./helpers {
  alter_record, back_up, check_take_turns, damaged, is_in_ring, printed, restore, run_all, stopped,
  swapring, with_accessible_offer, with_complex, with_last_to_confirm,
}

test "a damaged record is reported" with scenarios {
  with_complex(() => {
    restore("101", back_up("102"))
    expect swapring("list")
      == stopped(3, "the folder is damaged: residents/101.json is another unit's record")
    restore("101", "")
    expect swapring("list").stderr
      .starts_with("swapring: the folder is damaged: residents/101.json")
  })
}

test "a space that isn't as the roster had it is reported" with scenarios {
  with_complex(() => {
    (from, to, space) =
      each((`"D"`, `"Z"`, "Z"), (`"is_accessible":true`, `"is_accessible":false`, "D"))
    alter_record("104", from, to)
    expect swapring(each("list", "search 101"))
      == damaged("104's space {space} doesn't match complex.json")
  })
}

test "a ring doesn't take a needed accessible space that its record calls ordinary" with scenarios {
  with_accessible_offer(() => {
    alter_record("105", `"is_accessible":true`, `"is_accessible":false`)
    run_all(["need 105 yes"])
    expect swapring("confirm 101 E") == damaged("105's space E doesn't match complex.json")

    run_all(["withdraw 105"])  // The damage doesn't keep anyone from backing out.
    expect not is_in_ring("101")
  })
}

test "a confirmation with no ring is reported, and doesn't keep a search going" with scenarios {
  with_complex(() => {
    run_all(["post 101 B"])
    alter_record("101", `"has_confirmed":false`, `"has_confirmed":true`)
    expect swapring("post 102 A")
      == CommandResult { ..damaged("101 has confirmed, but is in no ring"), stdout: "Posted.\n" }
  })
}

test "a record that was mended by hand to hold one of its wishes can withdraw all" with scenarios {
  with_complex(() => {
    run_all(["post 101 B C"])
    alter_record("101", `"name":"A"`, `"name":"B"`)
    alter_record("102", `"name":"B"`, `"name":"A"`)
    expect swapring("withdraw 101") == printed("101 has space B.\nNo wishes.")
  })
}

test "a ring that completes during a search isn't taken for damage" with scenarios {
  with_last_to_confirm(() => {
    check_take_turns("lot search 105", "lot confirm 103 A", reads: ["lot list"])
  })
}

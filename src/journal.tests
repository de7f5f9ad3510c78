// Changes that were left half done, and what other programs do to the journal's folder, through the
// real main.
import tasks
import server/scenarios {
  check_all_or_nothing, check_concurrent, power_loss, read_file, remove_file, write_file,
}
import ./helpers {
  back_up, damaged, drop_journal, is_in_ring, printed, restore, run_all, show_members, spaces,
  stopped, swapring, with_complex, with_last_to_confirm, with_ring,
}

fn write_entry(name: Str, records: [Text]) {
  write_file("lot/journal/{name}.json", "\{\"records\":[{records.join(",")}]}")
}

// Leaves the folder as a process would that died between the two records of a swap.
fn leave_half_a_swap() {
  first = `{"unit":"101","space":{"name":"B","is_accessible":false},"needs_accessible":false}`
  second = `{"unit":"102","space":{"name":"A","is_accessible":false},"needs_accessible":false}`
  write_entry("101", [first, second])
  restore("101", first)
}

test "the next command to need one of its records finishes a half-done change" with scenarios {
  with_complex(() => {
    leave_half_a_swap()
    expect swapring("show 103").exit_code == 0
    expect read_file("lot/journal/101.json") is not none

    expect swapring(each("show 101", "show 102", "post 102 C", "list")).exit_code == 0
    expect read_file("lot/journal/101.json") is none
    expect swapring("list").stdout.contains("101,B,no,no\n102,A,no,no\n")
  })
}

test "whatever fails as a half-done change is finished, all of it still happens" with scenarios {
  with_complex(() => {
    leave_half_a_swap()
    command = each("show 102", "list")
    _ = simulate(() => swapring(command))
    power_loss()
    expect spaces() == "BACDE"
  })
}

test "a withdrawal is too late once the move is in the journal" with scenarios {
  with_complex(() => {
    run_all(["post 102 A", "post 101 B", "confirm 102 A"])
    confirmed = back_up("102")
    run_all(["confirm 101 B"])
    write_entry("101", [back_up("101"), back_up("102")])
    restore("102", confirmed)
    expect swapring("withdraw 102")
      == stopped(1, "too late: your ring is complete, and your space is now A")
  })
}

test "two commands can come upon the same half-done change" with scenarios {
  with_complex(() => {
    leave_half_a_swap()
    check_concurrent(
      "lot post 102 C",
      each("lot post 101 E", "lot list"),
      reads: ["lot show 101", "lot show 102"],
      busy: ["is busy"],
    )
  })
}

test "a search finds residents who were freed by a half-done change" with scenarios {
  with_ring(() => {
    run_all(["post 103 E"])
    in_ring = back_up("103")
    run_all(["withdraw 101"])
    freed = ["101", "102", "103"].map(back_up)
    write_entry("101", freed)
    restore("103", in_ring)

    run_all(["post 105 C"])
    expect is_in_ring("105") and is_in_ring("103") and not is_in_ring("101")
  })
}

test "an interrupted change never comes back to undo a later one" with scenarios {
  with_last_to_confirm(() => {
    posted = simulate(() => {
      _ = swapring("confirm 103 A")
      swapring("post 102 E")
    })

    power_loss()
    if posted.stdout.starts_with("Posted.") {
      expect swapring("show 102").stdout.lines().any(line => line is "Wishes: E" | "Wishes: C E")
    }

    expect spaces() is "ABCDE" | "BCADE"
  })
}

test "an entry with the wrong name or an unknown unit is reported, and not written" with scenarios {
  with_complex(() => {
    (unit, name, problem) =
      each(("101", "102", "is another unit's entry"), ("999", "999", "has an unknown unit"))
    record = read_file("lot/residents/{unit}.json")
    changed = back_up("103").replace("103", unit)
    write_entry(name, [changed])
    expect swapring(each("list", "show 101")) == damaged("journal/{name}.json {problem}")
    expect read_file("lot/residents/{unit}.json") == record
  })
}

test "hidden files in the journal are ignored, but a damaged entry is reported" with scenarios {
  with_complex(() => {
    write_file("lot/journal/.nfs000001", "left by the file server")
    expect swapring("post 101 B").exit_code == 0

    write_file("lot/journal/102.json", "")
    expect swapring("post 101 C").stderr.contains("the folder is damaged: journal/102.json")
  })
}

test "a stray file in the journal doesn't stop a withdrawal" with scenarios {
  with_last_to_confirm(() => {
    stray = "lot/journal/{each("Thumbs.db", "desktop.ini", "@eaDir/index")}"
    write_file(stray, "thumbnails")
    expect swapring("withdraw 101") == printed("101 has space A.\nNo wishes.")
    expect read_file(stray) == "thumbnails"
  })
}

test "a missing journal doesn't stop a move" with scenarios {
  with_last_to_confirm(() => {
    drop_journal()
    expect swapring("confirm 103 A")
      == printed("103 has space A.\nMoved from C: the ring is complete.")
    expect spaces() == "BCADE"
  })
}

test "any other missing file is still reported" with scenarios {
  with_last_to_confirm(() => {
    drop_journal()
    file = "lot/{each("complex.json", "locks", "residents/101.json")}"
    remove_file(file)
    expect swapring("withdraw 101") == stopped(3, "\"{file}\": no such file or folder")
  })
}

test "whatever fails as the journal is made again, everyone moves or nobody does" with scenarios {
  with_last_to_confirm(() => {
    drop_journal()
    check_all_or_nothing("lot confirm 103 A", reads: show_members)
  })
}

test "a terminal can make the journal again at any step of another's command" with scenarios {
  with_last_to_confirm(() => {
    drop_journal()
    check_concurrent(each("lot need 105 yes", "lot search 105"), "lot withdraw 101")
  })
}

test "several terminals can make the journal again at once" with scenarios {
  with_last_to_confirm(() => {
    drop_journal()
    commands = ["confirm 103 A", "need 104 no", "need 105 yes"]
    _ = simulate(only: [], () => tasks.map_index(3, i => run_all([commands[i]])))
    expect swapring("list").stdout.ends_with("103,A,no,no\n104,D,yes,no\n105,E,yes,yes\n")
  })
}

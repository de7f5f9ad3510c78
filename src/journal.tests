// What other programs do to the journal's folder, through the real main.
import tasks
import server/scenarios {
  check_all_or_nothing, check_concurrent, power_loss, read_file, remove_file, write_file,
}
import ./helpers {
  drop_journal, printed, run_all, show_members, spaces, stopped, swapring, with_last_to_confirm,
}

test "a stray file in the journal doesn't stop a withdrawal" with scenarios {
  with_last_to_confirm(() => {
    stray = "lot/journal/{each("Thumbs.db", "desktop.ini", "@eaDir/index")}"
    write_file(stray, "thumbnails")
    expect swapring("withdraw 101") == printed("101 has space A.\nNo wishes.")
    expect read_file(stray) == "thumbnails"
  })
}

test "a missing journal doesn't stop a move" with scenarios {
  with_last_to_confirm(() => {
    drop_journal()
    expect swapring("confirm 103 A")
      == printed("103 has space A.\nMoved from C: the ring is complete.")
    expect spaces() == "BCADE"
  })
}

test "any other missing file is still reported" with scenarios {
  with_last_to_confirm(() => {
    drop_journal()
    file = "lot/{each("complex.json", "locks", "residents/101.json")}"
    remove_file(file)
    expect swapring("withdraw 101") == stopped(3, "\"{file}\": no such file or folder")
  })
}

test "whatever fails as the journal is made again, everyone moves or nobody does" with scenarios {
  with_last_to_confirm(() => {
    drop_journal()
    check_all_or_nothing("lot confirm 103 A", reads: show_members)
  })
}

test "a terminal can make the journal again at any step of another's command" with scenarios {
  with_last_to_confirm(() => {
    drop_journal()
    check_concurrent(each("lot need 105 yes", "lot search 105"), "lot withdraw 101")
  })
}

test "several terminals can make the journal again at once" with scenarios {
  with_last_to_confirm(() => {
    drop_journal()
    commands = ["confirm 103 A", "need 104 no", "need 105 yes"]
    _ = simulate(only: [], () => tasks.map_index(3, i => run_all([commands[i]])))
    expect swapring("list").stdout.ends_with("103,A,no,no\n104,D,yes,no\n105,E,yes,yes\n")
  })
}

// What other programs do to the journal's folder, through the real main.
import server/scenarios { main_host, read_file, write_file }
import ./helpers { printed, spaces, swapring, with_last_to_confirm }

// Drops the empty folder, as a backup tool may.
fn drop_journal() { main_host().run_function(() => io.remove("lot/journal")) }

test "a stray file in the journal doesn't stop a withdrawal" with scenarios {
  with_last_to_confirm(() => {
    stray = "lot/journal/{each("Thumbs.db", "desktop.ini", "@eaDir/index")}"
    write_file(stray, "thumbnails")
    expect swapring("withdraw 101") == printed("101 has space A.\nNo wishes.")
    expect read_file(stray) == "thumbnails"
  })
}

test "a missing journal doesn't stop a move" with scenarios {
  with_last_to_confirm(() => {
    drop_journal()
    expect swapring("confirm 103 A")
      == printed("103 has space A.\nMoved from C: the ring is complete.")
    expect spaces() == "BCADE"
  })
}

// Marking a space as accessible or not, through the real main.
import server/scenarios { CommandResult, check_concurrent, power_loss, read_file, write_file }
import ./helpers {
  back_up, first_roster, printed, restore, run_all, stopped, swapring, with_complex,
}

// Leaves the folder as a process would that died while it was marking A, which 101 has.
fn leave_half_a_mark(is_record_written: Bool) {
  record = back_up("101").replace(`"is_accessible":false`, `"is_accessible":true`)
  marked = `{"name":"A","is_accessible":true}`
  write_file("lot/journal/101.json", "\{\"records\":[{record}],\"marked\":{marked}}")
  if is_record_written { restore("101", record) }
}

const listed_with_mark = CommandResult { stdout: first_roster.replace("101,A,no", "101,A,yes") }

test "whatever fails as a half-done mark is finished, all of it still happens" with scenarios {
  with_complex(() => {
    leave_half_a_mark(is_record_written: each(false, true))
    command = each("show 101", "list")
    _ = simulate(() => swapring(command))
    power_loss()
    expect swapring("list") == listed_with_mark
    expect read_file("lot/journal/101.json") is none
  })
}

test "a half-done mark counts for someone who doesn't have the space" with scenarios {
  with_complex(() => {
    run_all(["post 101 D"])
    expect swapring("post 104 A") == stopped(1, "you need an accessible space, and A isn't one")
    leave_half_a_mark(is_record_written: each(false, true))
    expect swapring("post 104 A").stdout.contains("  104: D -> A (accessible), waiting\n")
  })
}

test "a command sees a half-done mark even as another finishes it" with scenarios {
  with_complex(() => {
    leave_half_a_mark(is_record_written: true)
    other = each("lot post 104 A", "lot search 102", "lot list")
    (first, second) = each(("lot show 101", other), (other, "lot show 101"))
    check_concurrent(first, second, reads: ["lot list", "lot show 104"], busy: ["is busy"])
  })
}

test "an entry whose mark isn't in its records is reported, and not written" with scenarios {
  with_complex(() => {
    marked = each(`{"name":"A","is_accessible":true}`, `{"name":"B","is_accessible":false}`)
    write_file("lot/journal/101.json", "\{\"records\":[{back_up("101")}],\"marked\":{marked}}")
    complex = read_file("lot/complex.json")
    listed = swapring("list")
    expect listed.exit_code == 3 and listed.stderr.contains("damaged: journal/101.json")
    expect read_file("lot/complex.json") == complex
  })
}

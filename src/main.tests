// Making the folder, and the folders and names that a command line gives, through the real main.
// The other commands' tests are in files named for their subjects.
import server/scenarios { CommandResult, check_all_or_nothing, run_command, write_file }
import ./helpers {
  first_roster, printed, roster_header, spaces, stopped, swapring, with_complex, with_roster,
}

test "list prints the roster that init was given" with scenarios {
  with_complex(() => {
    expect swapring("list") == CommandResult { stdout: first_roster }
  })
}

test "init never replaces a folder" with scenarios {
  with_complex(() => {
    write_file("other.csv", "{roster_header}101,B,no,no\n")
    expect swapring("init other.csv") == stopped(1, "that folder exists already")
    expect swapring("list").stdout == first_roster
  })
}

test "a bad roster makes no folder" with scenarios {
  with_roster(() => {
    write_file("twice.csv", "{first_roster}106,A,no,no\n")
    expect swapring("init twice.csv")
      == stopped(2, "the roster can't be used: space A is listed twice")
    expect swapring("init absent.csv").exit_code == 2
    expect swapring("list") == stopped(3, "\"lot\": no such file or folder")
  })
}

test "ditto marks in an extra column make no folder, unless they're quoted" with scenarios {
  with_roster(() => {
    ditto = "unit,space,accessible,needs_accessible,note\n101,A,no,no,by the lift\n"
      + "102,B,no,no,\"\n103,C,yes,yes,\"\n104,D,no,yes,\n105,E,yes,no,\n"
    write_file("ditto.csv", ditto)
    expect swapring("init ditto.csv") == stopped(
      2,
      "the roster can't be used: a cell that starts on line 3 has a line break or an unclosed quote",
    )
    expect swapring("list") == stopped(3, "\"lot\": no such file or folder")

    quoted = ditto.replace(`"`, `""""`).replace("by the lift", `"by the lift, level 1"`)
    write_file("quoted.csv", quoted.replace("\n", "\r\n"))
    expect swapring("init quoted.csv") == printed("Made the folder for 5 residents.")
    expect spaces() == "ABCDE"
  })
}

test "init names the folder if its parent is missing" with scenarios {
  with_roster(() => {
    expect run_command("missing/lot init roster.csv")
      == stopped(3, "\"missing/lot\": no such file or folder")
  })
}

test "every command names a folder that it can't use" with scenarios {
  with_roster(() => {
    path = each("missing/lot", "roster.csv/lot", "missing/..")
    command = each(
      "init roster.csv",
      "post 101 B",
      "search 101",
      "confirm 101 B",
      "withdraw 101",
      "need 101 yes",
      "show 101",
      "mark A yes",
      "list",
      "rings",
      "sweep",
    )
    outcome = run_command("{path} {command}")
    expect outcome.exit_code == 3 and outcome.stderr.starts_with("swapring: \"{path}\": ")
  })
}

test "whatever fails, init makes the whole folder or none" with scenarios {
  with_roster(() => check_all_or_nothing("lot init roster.csv", reads: ["lot list"]))
}

test "names that the complex doesn't have are refused" with scenarios {
  with_complex(() => {
    expect swapring("post 999 A") == stopped(1, "there's no unit 999")
    expect swapring("post 999 Z9") == stopped(1, "there's no space Z9")
    expect swapring("withdraw 101 Z") == stopped(1, "there's no space Z")
    expect swapring("show ../complex").exit_code == 2
    expect swapring("post 101").exit_code == 2
  })
}

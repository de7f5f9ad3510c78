const header = "unit,space,accessible,needs_accessible\n"

fn problem(rows: Str) -> Text {
  _ = parse("{header}{rows}") catch e { return e.reason }
  "none"
}

test "a roster is printed as it was read" {
  text = "{header}101동1203호,지하2-041,yes,no\n102-301,B1-007,no,yes\n"
  expect format(parse(text)) == text
}

test "a spreadsheet's byte-order mark, line ends and column order are accepted" {
  text = "\u{feff}space,unit,needs_accessible,accessible\r\nA,101,no,yes\r\n"
  expect format(parse(text)) == "{header}101,A,yes,no\n"
}

test "a roster gives each unit one space of its own" {
  expect problem("") == "it has no residents"
  expect problem("101,A,no,no\n101,B,no,no\n") == "unit 101 is listed twice"
  expect problem("101,A,no,no\n102,a,no,no\n") == "space a is listed twice"
}

test "a bad cell is reported with its line" {
  for row in ["../1,A,no,no", "101,,no,no", "101,A,maybe,no", "101,A,no,", "101,A,no"] {
    expect problem("100,Z,no,no\n{row}\n").contains("line 3")
  }
}

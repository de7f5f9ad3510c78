import random

const header = "unit,space,accessible,needs_accessible\n"

fn problem(rows: Str) -> Text {
  _ = parse("{header}{rows}") catch e { return e.reason }
  "none"
}

test "a roster is printed as it was read" {
  text = "{header}101동1203호,지하2-041,yes,no\n102-301,B1-007,no,yes\n"
  expect format(parse(text)) == text
}

test "a spreadsheet's byte-order mark, line ends and column order are accepted" {
  text = "\u{feff}space,unit,needs_accessible,accessible\r\nA,101,no,yes\r\n"
  expect format(parse(text)) == "{header}101,A,yes,no\n"
}

test "a roster gives each unit one space of its own" {
  expect problem("") == "it has no residents"
  expect problem("101,A,no,no\n101,B,no,no\n") == "unit 101 is listed twice"
  expect problem("101,A,no,no\n102,a,no,no\n") == "space a is listed twice"
}

test "a bad cell is reported with its line" {
  for row in ["../1,A,no,no", "101,,no,no", "101,A,maybe,no", "101,A,no,", "101,A,no"] {
    expect problem("100,Z,no,no\n{row}\n").contains("line 3")
  }
}

const whole_notes: List<Text> = ["", "by the lift", `""`, `""""`, `"a, b"`, `"5"" pipe, ""wide"""`]
const broken_notes: List<Text> = [`"`, `"""`, `"a, b`, "\"a\nb\"", "\"a\r\n\r\n\"", "\"a\rb\""]

const plain_rows: List<Text> = [
  header.trim(),
  "101,A,no,no",
  "102,B,yes,no",
  "103,C,yes,yes",
  "104,D,no,yes",
]

// Adds a note to each row. Returns that roster, and the line of the first note that's broken.
fn draw_roster(seed: u64) -> (Text, Int?) {
  var rng = random.new(seed)
  (ending, is_note_first) = (["\n", "\r\n"][rng.below(2)], rng.below(2) == 0)
  var text = "\u{feff}".repeat(rng.below(2)), broken_lines = List<Int>()
  for row in plain_rows {
    is_broken = rng.below(4) == 0
    if is_broken { broken_lines.push(text.count("\n") + 1) }
    note =
      rng.choice(if is_broken { broken_notes } else { whole_notes }) else panic("there are some")
    text.add(if is_note_first { "{note},{row}" } else { "{row},{note}" })
    text.add(ending.repeat(1 + rng.below(2)))
  }

  (text, broken_lines.first())
}

test "a roster that's accepted has every resident's line" (seed: u64) {
  residents = parse(draw_roster(seed).0) catch _ { return }
  expect format(residents) == "{plain_rows.join("\n")}\n"
}

test "just a note with a line break is refused, and the first one's line is named" (seed: u64) {
  (text, broken_line) = draw_roster(seed)
  if broken_line is some(line) {
    named = "a cell that starts on line {line} has a line break or an unclosed quote"
    expect (format(parse(text)) catch e { e.reason }) == named
  } else {
    expect parse(text).size == 4
  }
}

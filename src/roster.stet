// The roster is a CSV file that says who has which space. `init` reads one, and `list` prints one.
import csv
import ./resident { Name, Resident, Space }

pub type Answer = yes | no

data Row { unit: Name, space: Name, accessible: Answer, needs_accessible: Answer }
Row is csv.Csv

pub data Invalid { reason: Text }

// Returns the residents in the roster's order.
pub fn parse(text: Str) -> List<Resident> {
  // Each unit starts with one space, which nobody else has.
  claim if succeeds {
    every i in 0..result.size, j in 0..i {
      result[i].unit != result[j].unit and result[i].space.name != result[j].space.name
    }
  }

  if first_broken_cell(text) is some(line) {
    fail Invalid {
      reason: "a cell that starts on line {line} has a line break or an unclosed quote",
    }
  }

  rows = csv.decode<Row>(text, ',') catch e { fail Invalid { reason: "{e}" } }
  if rows.is_empty() { fail Invalid { reason: "it has no residents" } }
  if first_repeat(rows.map(row => row.unit)) is some(unit) {
    fail Invalid { reason: "unit {unit} is listed twice" }
  }

  if first_repeat(rows.map(row => row.space)) is some(space) {
    fail Invalid { reason: "space {space} is listed twice" }
  }

  rows.map(row => Resident {
    unit: row.unit,
    space: Space { name: row.space, is_accessible: row.accessible is :yes },
    needs_accessible: row.needs_accessible is :yes,
  })
}

// CSV lets a quoted cell run over several lines, so two stray quotes would swallow the residents
// between them. Returns the number of the first line that starts such a cell.
fn first_broken_cell(text: Str) -> Int? {
  for index, line in text.lines() {
    rows = csv.rows(line, ',') catch e {
      // Any other mistake is reported when the whole roster is read.
      return if e.kind is :unclosed_quote { index + 1 } else { none }
    }

    if rows.any(row => row.any(cell => cell.has('\r'))) { return index + 1 }
  }

  none
}

// Ignores case, since b2-041 beside B2-041 is a slip, and some disks take them for one file.
fn first_repeat(names: [Name]) -> Name? {
  claim if result is none {
    every i in 0..names.size, j in 0..i { names[i] != names[j] }
  }

  var seen = Set<Text>()
  for name in names {
    if seen.has(name.lower_ascii()) { return name }
    seen.add(name.lower_ascii())
  }

  none
}

pub fn format(residents: [Resident]) -> Text {
  var out = csv.Writer.for_programs(',', line_ending: :lf)
  out.write_header<Row>()
  for each in residents {
    out.write_row([
      each.unit,
      each.space.name,
      yes_or_no(each.space.is_accessible),
      yes_or_no(each.needs_accessible),
    ])
  }

  out.take_text()
}

pub fn yes_or_no(is_so: Bool) -> Text {
  if is_so { "yes" } else { "no" }
}

import ./choice_rows
import ./choices { Choices }
import ./revisions

pub const demo_revision: Str = embed "../demo/revision.json"

pub const heading = "object,term,version,choice\n"

// The files are named 1.csv, 2.csv and so on.
pub fn choices_in(files: [Str], source: Str = demo_revision) -> Choices {
  revision = revisions.parse(source) catch e { panic("{e.message}") }
  var reader = Reader()
  for at, text in files { reader.add_file("{at + 1}.csv", text) }
  choice_rows.check(reader.rows, reader.problems, revision.old_terms)
}

pub fn problems_in(files: [Str]) -> List<Text> {
  _ = choices_in(files) catch e { return e.problems }
  []
}

// Returns what the file chooses for ships on version 3 of the object 007, or else its problems.
pub fn outcome_of(file: Str) -> Text {
  choices = choices_in([file]) catch e { return e.problems.join("\n") }
  choices.get("007", "ships", 3)?.join(" ") else "nothing"
}

test "a file is read however a spreadsheet saved it" {
  rows: List<List<Text>> = [
    ["note, or; so", "choice", "", "'version", "", "term", "object"],
    ["a;b;c;d;e;f;g,\r\n\"h\"", "'steam; sail", "", "'3", "", "'ships", "'007"],
  ]
  (separator, quotes_all, ending) = (each(",", ";"), each(false, true), each("\n", "\r\n"))
  lines = rows.map(row => {
    row
      .map(cell => {
        needs_quotes = cell.contains(separator) or cell.contains("\n")
        if quotes_all or needs_quotes { quoted(cell.replace("\"", "\"\"")) } else { cell }
      })
      .join(separator)
  })

  expect outcome_of("{each("", "\u{feff}")}{lines.join(ending)}{each("", ending)}") == "sail steam"
}

test outcome_of {
  ""                                  => """
    1.csv: it has no column "object"
    1.csv: it has no column "term"
    1.csv: it has no column "version"
    1.csv: it has no column "choice"
    """
  "object;term;version;choice"        => "nothing"
  "object;term;Version;choice"        => `1.csv: it has no column "version"`
  "object,term,version,choice,choice" => `1.csv: it has more than one column "choice"`
}

type Heading = named | empty | spaces
type ColumnCount = Int where 0 <= it <= 4

// A column that the reader has no use for.
data Extra { heading: Heading, has_text: Bool }

// Returns the heading row's cells and the row's. Each text is different, as in "<left 0>".
fn extra_cells(side: Str, extras: [Extra]) -> (List<Text>, List<Text>) {
  var names = List<Text>(), cells = List<Text>()
  for at, extra in extras {
    names.push(match extra.heading {
      :named => "notes"
      :empty => ""
      :spaces => " \u{a0}"
    })

    cells.push(if extra.has_text { "<{side} {at}>" } else { " " })
  }

  (names, cells)
}

test "text to the right of a choice is reported, unless its column has a name" (
  left: [Extra; 2],
  right: [Extra; 4],
  headed: ColumnCount,
  has_object_last: Bool,
  has_semicolons: Bool,
) {
  (left_names, left_cells) = extra_cells("left", left)
  (right_names, right_cells) = extra_cells("right", right)
  var names = left_names + ["term", "version", "choice"] + right_names[..headed]
  var row = left_cells + ["ships", "3", "sail"] + right_cells
  object_at = if has_object_last { names.size } else { 0 }
  names.insert(object_at, "object")
  row.insert(object_at, "007")

  separator: Str = if has_semicolons { ";" } else { "," }
  outcome = outcome_of("{names.join(separator)}\n{row.join(separator)}\n")

  var is_valid = true
  for at, extra in right {
    is_stray = extra.has_text and (at >= headed or extra.heading is not :named)
    expect outcome.contains("\"<right {at}>\"") == is_stray
    if is_stray { is_valid = false }
  }

  expect not outcome.contains("<left")
  expect if is_valid {
    outcome == "sail"
  } else {
    outcome.starts_with(`1.csv, row 2, object "007"`)
  }
}

test "no file makes the reader panic" (start: Text, rest: Text) {
  _ = problems_in([start, heading + rest, "{heading}{start},ships,1,{rest}"])
  _ = problems_in(["{heading}a,ships,1,other:{rest}"])
}

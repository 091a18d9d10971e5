import ./revisions

const demo_revision: Str = embed "../demo/revision.json"

// The files are named 1.csv, 2.csv and so on.
fn choices_in(files: [Str]) -> Choices {
  revision = revisions.parse(demo_revision) catch e { panic("{e.message}") }
  var reader = Reader()
  for at, text in files { reader.add_file("{at + 1}.csv", text) }
  reader.finish(revision.old_terms)
}

fn problems_in(files: [Str]) -> List<Text> {
  _ = choices_in(files) catch e { return e.problems }
  []
}

// Returns what the file chooses for ships on version 3 of the object 007, or else its problems.
fn outcome_of(file: Str) -> Text {
  choices = choices_in([file]) catch e { return e.problems.join("\n") }
  choices.get("007", "ships", 3)?.join(" ") else "nothing"
}

test "a file is read however a spreadsheet saved it" {
  rows: List<List<Text>> = [
    ["note, or; so", "choice", "", "'version", "", "term", "object"],
    ["a;b;c;d;e;f;g,\r\n\"h\"", "'steam; sail", "", "'3", "", "'ships", "'007"],
  ]
  (separator, quotes_all, ending) = (each(",", ";"), each(false, true), each("\n", "\r\n"))
  lines = rows.map(row => {
    row
      .map(cell => {
        needs_quotes = cell.contains(separator) or cell.contains("\n")
        if quotes_all or needs_quotes { quoted(cell.replace("\"", "\"\"")) } else { cell }
      })
      .join(separator)
  })

  expect outcome_of("{each("", "\u{feff}")}{lines.join(ending)}{each("", ending)}") == "sail steam"
}

test outcome_of {
  ""                                  => """
    1.csv: it has no column "object"
    1.csv: it has no column "term"
    1.csv: it has no column "version"
    1.csv: it has no column "choice"
    """
  "object;term;version;choice"        => "nothing"
  "object;term;Version;choice"        => `1.csv: it has no column "version"`
  "object,term,version,choice,choice" => `1.csv: it has more than one column "choice"`
}

fn outcome_of_row(row: Str) -> Text {
  outcome_of("object;term;version;choice\n{row}\n").trim_prefix(`1.csv, row 2, object `)
}

test outcome_of_row {
  "007;ships;3;sail"                           => "sail"
  "007;ships; 03 ;\" steam\u{a0};sail;steam\"" => "sail steam"
  "007;ships;3;sail;; "                        => "sail"
  "007;ships;4;sail"                           => "nothing"
  "007 ;ships;3;sail"                          => "nothing"
  "''007;ships;3;sail"                         => "nothing"
  ";mugs;drie;' \u{a0};more"                   => "nothing"
  "007;ships"                                  => "nothing"
  "' ;ships;3;sail"                            => `" ": its object is blank`
  "007;ships;;sail"                            => `"007": its version "" can't be read as a whole number`
  "007;ships;3.5;sail"                         => `"007": its version "3.5" can't be read as a whole number`
  "007;mugs;3;cups"                            => `"007": the revision doesn't split "mugs"`
  "007;sail;3;sail"                            => `"007": the revision doesn't split "sail"`
  "007;ships;3;ceramics"                       => `"007": "ceramics" isn't a candidate for ships`
  "007;ships;3;Sail"                           => `"007": "Sail" isn't a candidate for ships`
  "007;ships;3;\";\""                          => `"007": "" isn't a candidate for ships`
  "007;ships;3;sail;steam"                     => `"007": "steam" is beyond the last heading`
}

fn outcome_of_choice(choice: Str) -> Text { outcome_of_row("007;ships;3;{quoted(choice)}") }

test outcome_of_choice {
  "other:yards"                           => "yards"
  "other: \u{a0}yards ;steam;other:yards" => "steam yards"
  "other:steam; other:sail; sail"         => "sail steam"
  "other:é; other:z; other:Z; other:a b"  => "Z a b z é"
  "other:other:x"                         => "other:x"
  "sail; other: "                         => `"007": "other:" has no id after it`
  "other:yards; yards"                    => `"007": "yards" isn't a candidate for ships`
  "Other:yards"                           => `"007": "Other:yards" isn't a candidate for ships`
  "other :yards"                          => `"007": "other :yards" isn't a candidate for ships`
}

test "text that's exactly a candidate's id means that candidate" {
  revision =
    revisions.parse(demo_revision.replace(`"sail"`, `"other:x"`).replace(`"steam"`, `"other:"`))
  (choice, ids) = each(
    ("other:x", "other:x"),
    ("other:other:x", "other:x"),
    ("other:", "other:"),
    ("other: x; other:x", "other:x x"),
  )
  var reader = Reader()
  reader.add_file("1.csv", "{heading}a,ships,1,{choice}")
  expect reader.finish(revision.old_terms).get("a", "ships", 1)?.join(" ") == ids

  reader.add_file("2.csv", "{heading}a,ships,1,other: x")
  expect reader.finish(revision.old_terms) fails Invalid { .. }
}

const heading = "object,term,version,choice\n"

test "rows may repeat a choice, or differ in their object, term or version" {
  expect problems_in([
    heading + "a,ships,1,sail;steam\na,ships,2,sail\nb,ships,1,sail\na,plates,1,ceramics",
    heading + "'a,ships,01,steam; sail; steam",
  ]).is_empty()
}

test "every bad row is reported, with the number that a spreadsheet shows" {
  first =
    "object,term,version,choice,note\na,ships,1,sail,\"two\nlines\"\n\nb,ships,x,stoom;sail;zeil"
  second = heading + "a,ships,1,sail\n'a,ships,01,steam\nc,ships,1,\"sail"
  expect problems_in([first, second]) == [
    "2.csv: it isn't valid CSV: a quote isn't closed, on line 4",
    `1.csv, row 2, object "a": its choice "sail" differs from "steam" in 2.csv, row 3`,
    `1.csv, row 4, object "b": its version "x" can't be read as a whole number; `
      + `"stoom" isn't a candidate for ships; "zeil" isn't a candidate for ships`,
    `2.csv, row 2, object "a": its choice "sail" differs from "steam" in 2.csv, row 3`,
    `2.csv, row 3, object "a": its choice "steam" differs from "sail" in 1.csv, row 2`,
  ]
}

type Heading = named | empty | spaces
type ColumnCount = Int where 0 <= it <= 4

// A column that the reader has no use for.
data Extra { heading: Heading, has_text: Bool }

// Returns the heading row's cells and the row's. Each text is different, as in "<left 0>".
fn extra_cells(side: Str, extras: [Extra]) -> (List<Text>, List<Text>) {
  var names = List<Text>(), cells = List<Text>()
  for at, extra in extras {
    names.push(match extra.heading {
      :named => "notes"
      :empty => ""
      :spaces => " \u{a0}"
    })

    cells.push(if extra.has_text { "<{side} {at}>" } else { " " })
  }

  (names, cells)
}

test "text to the right of a choice is reported, unless its column has a name" (
  left: [Extra; 2],
  right: [Extra; 4],
  headed: ColumnCount,
  has_object_last: Bool,
  has_semicolons: Bool,
) {
  (left_names, left_cells) = extra_cells("left", left)
  (right_names, right_cells) = extra_cells("right", right)
  var names = left_names + ["term", "version", "choice"] + right_names[..headed]
  var row = left_cells + ["ships", "3", "sail"] + right_cells
  object_at = if has_object_last { names.size } else { 0 }
  names.insert(object_at, "object")
  row.insert(object_at, "007")

  separator: Str = if has_semicolons { ";" } else { "," }
  outcome = outcome_of("{names.join(separator)}\n{row.join(separator)}\n")

  var is_valid = true
  for at, extra in right {
    is_stray = extra.has_text and (at >= headed or extra.heading is not :named)
    expect outcome.contains("\"<right {at}>\"") == is_stray
    if is_stray { is_valid = false }
  }

  expect not outcome.contains("<left")
  expect if is_valid {
    outcome == "sail"
  } else {
    outcome.starts_with(`1.csv, row 2, object "007"`)
  }
}

test "no file makes the reader panic" (start: Text, rest: Text) {
  _ = problems_in([start, heading + rest, "{heading}{start},ships,1,{rest}"])
  _ = problems_in(["{heading}a,ships,1,other:{rest}"])
}

// Reads the list that a run wrote, as a curator would. It shares nothing with the program's own
// table of columns.
import csv
import server/scenarios { CommandResult }

pub const list_heading =
  "object,title,earliest,latest,materials,term,reason,candidates,version,choice"

// Each cell is as a spreadsheet shows it, with any ' that the list added.
pub data ListRow {
  object: Text,
  title: Text = "",
  earliest: Text = "",
  latest: Text = "",
  materials: Text = "",
  term: Text,
  reason: Text,
  candidates: Text,
  version: Text,
  choice: Text = "",
}

// The candidates for ships if the demo's revision created them, and if the catalog had them.
pub const new_ship_terms = "sail (zeilschepen / sailing ships); steam (stoomschepen / steamships)"
pub const plain_ship_terms = "sail (sail (nl) / sail (en)); steam (steam (nl) / steam (en))"

// Returns the rows after the heading.
pub fn rows_of(run: CommandResult) -> List<ListRow> {
  rows = csv.rows(run.stdout, ',') catch e { panic("{e}") }
  expect rows[0] == headings()
  rows[1..].map(cells => {
    [object, title, earliest, latest, materials, term, reason, candidates, version, choice] =
      cells else panic("a row has a cell for each heading")
    ListRow {
      object,
      title,
      earliest,
      latest,
      materials,
      term,
      reason,
      candidates,
      version,
      choice,
    }
  })
}

fn headings() -> List<Text> { list_heading.split(',').map(heading => Text(heading)) }

pub fn listed_objects(run: CommandResult) -> List<Text> { rows_of(run).map(row => row.object) }

pub fn listed_under(term: Str, run: CommandResult) -> List<Text> {
  rows_of(run).filter(row => row.term == term).map(row => row.object).sorted()
}

pub fn reasons_of(run: CommandResult) -> List<Text> {
  rows_of(run).map(row => "{row.object}: {row.reason}")
}

pub fn versions_of(run: CommandResult) -> List<Text> {
  rows_of(run).map(row => "{row.object} {row.term} {row.version}")
}

// Returns the list with a choice in each row, in order.
pub fn filled_in(run: CommandResult, choices: [Text]) -> Text {
  expect rows_of(run).size == choices.size
  column = headings().find("choice") else panic("the list has that column")
  changes = List.filled_by(choices.size, at => csv.Change.set(at + 2, column, choices[at]))
  csv.with_changes(run.stdout, csv.Writer.for_programs(','), changes) catch e { panic("{e}") }
}

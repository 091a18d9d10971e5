// Reads the filled-in rows from the lists that curators hand back. choice_rows.stet checks them.
import csv
import ./cells { is_blank }
import ./choice_rows { Row, Stray }
import ./columns { Column }
import ./quoting { quoted }

const needed_columns: List<Column> = [:object, :term, :version, :choice]

// Collects the files' rows, so that all that's wrong can be reported at once.
pub type Reader { pub readonly rows: List<Row> = [], pub readonly problems: List<Text> = [] }

pub fn Reader.new() -> Reader { Reader {} }

pub fn Reader.add_problem(edit self, problem: Str) { @problems.push(problem) }

pub fn Reader.add_file(edit self, name: Str, contents: [u8]) {
  text = contents.utf8() else return @add_problem("{name}: it isn't UTF-8")
  @add_rows(name, text) catch e { @add_problem("{name}: it isn't valid CSV: {e}") }
}

fn Reader.add_rows(edit self, name: Str, text: Str) {
  var sheet = csv.reader(text, separator_of(text))
  names = read_names(edit sheet)
  positions = @find_columns(name, names) else return
  while sheet.next() {
    choice = cells.text_in(cell_at(sheet.row, positions[:choice]))
    if is_blank(choice) { continue }

    @rows.push(Row {
      place: "{name}, row {sheet.row_number}",
      object: cells.id_in(cell_at(sheet.row, positions[:object])),
      term: cells.id_in(cell_at(sheet.row, positions[:term])),
      version: cells.text_in(cell_at(sheet.row, positions[:version])),
      choice,
      strays: strays_after(positions[:choice], sheet.row, names),
    })
  }
}

// A spreadsheet may leave off a row's last cells if they're empty.
fn cell_at(row: [Text], at: Int) -> Str { row.get(at) else "" }

fn strays_after(choice_column: Int, row: [Text], names: [Text]) -> List<Stray> {
  var strays = List<Stray>()
  for at, text in row {
    if at > choice_column and not is_blank(text) and is_blank(cell_at(names, at)) {
      strays.push(Stray { text, has_heading: at < names.size })
    }
  }

  strays
}

// Returns where each needed column is in this file, unless one is missing or repeated.
fn Reader.find_columns(edit self, name: Str, names: [Text]) -> Map<Column, Int>? {
  var positions = Map<Column, Int>()
  for column in needed_columns {
    heading = column.heading()
    match names.find(heading) {
      none => @add_problem("{name}: it has no column {quoted(heading)}")
      some(at) if names[at + 1..].has(heading) => {
        @add_problem("{name}: it has more than one column {quoted(heading)}")
      }
      some(at) => positions[column] = at
    }
  }

  if positions.size == needed_columns.size { positions } else { none }
}

// Both separators are common within cells, so only the headings can tell.
fn separator_of(text: Str) -> csv.Separator {
  if count_headings(text, ';') > count_headings(text, ',') { ';' } else { ',' }
}

fn count_headings(text: Str, separator: csv.Separator) -> Int {
  var sheet = csv.reader(text, separator)
  names = read_names(edit sheet) catch csv.ParseError(_) { return 0 }
  needed_columns.count(column => names.has(column.heading()))
}

fn read_names(edit sheet: csv.Reader) -> List<Text> {
  if sheet.next() { sheet.row.map(cell => Text(cells.text_in(cell))) } else { [] }
}

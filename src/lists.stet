// Writes the list of the objects that need a curator's choice.
import csv
import printf
import ./cells
import ./choice_parts
import ./choices { Choices }
import ./fates { DateEnd, Object }
import ./revisions { Revision }
import ./sweeps { ListedObject, Standing }
import ./tree { TermId, Tree }

// Returns a spreadsheet with a row for each choice that a curator has to make.
pub fn csv_of(standings: [Standing], revision: Revision, choices: Choices, revised: Tree) -> Text {
  claim csv.Writer.write_row.calls.size == 1 + standings.sum(standing => standing.listed.size)
  claim last csv.Writer.take_text(_) returned text and text == result

  var sheet = csv.Writer.for_people(',', line_ending: :lf)
  sheet.write_row([
    "object", "title", "earliest", "latest", "materials", "term", "reason", "candidates", "version",
    "choice",
  ])
  for at, standing in standings {
    // The heading, and the rows of the earlier terms.
    spec rows = 1 + standings[..at].sum(each => each.listed.size)

    invariant csv.Writer.write_row.calls.size == rows

    targets = revision.old_terms[standing.term].targets()
    candidates = targets.map(id => revised.terms[id].with_labels()).join("; ")
    for done, listed in standing.listed {
      invariant csv.Writer.write_row.calls.size == rows + done

      row = object_cells(listed.object) + [
        cells.of_id(standing.term),
        reason(listed, standing.term, targets, choices),
        candidates,
        "{listed.object.version}",
        "",
      ]
      printable = row.map(cell => printf.replace_control_chars(cell))
      sheet.write_row_with_nulls(printable, nulls: [], kinds: cell_formats(listed.object))
    }
  }

  sheet.take_text()
}

// An object with a current choice isn't listed, so any that it has is out of date.
fn reason(listed: ListedObject, term: Str, candidates: [TermId], choices: Choices) -> Text {
  chosen = choices.latest(listed.object.id, term) else return listed.doubt.reason
  parts = chosen.map(id => choice_parts.text_for(id, candidates))
  "{listed.doubt.reason}; changed since this was chosen: {parts.join("; ")}"
}

fn object_cells(object: Object) -> List<Text> {
  [
    cells.of_id(object.id),
    object.title else "",
    date_cell(object.earliest),
    date_cell(object.latest),
    object.materials.join("; "),
  ]
}

fn date_cell(end: DateEnd) -> Text {
  match end {
    :year(year) => "{year}"
    :unreadable(some(text)) => text
    :unreadable(none) | :unknown => ""
  }
}

// Only the years are numbers. A spreadsheet would take an id or an unreadable date such as 1923-4
// for a month, and round a long version.
fn cell_formats(object: Object) -> List<csv.ColumnFormat> {
  var formats = List.filled(10, csv.ColumnFormat.words)
  if object.earliest is :year(_) { formats[2] = :general }
  if object.latest is :year(_) { formats[3] = :general }
  formats
}

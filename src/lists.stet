// Writes the list of the objects that need a curator's choice.
import csv
import printf
import ./cells
import ./choice_parts
import ./choices { Choices }
import ./columns { Column }
import ./objects { DateEnd, Object }
import ./revisions { Revision }
import ./sweeps { ListedObject, Standing }
import ./tree { TermId, Tree }

// What the rows for one old term share.
data OldTerm { id: Str, candidates: List<TermId>, labeled_candidates: Text }

// Returns a spreadsheet with a row for each choice that a curator has to make.
pub fn csv_of(standings: [Standing], revision: Revision, choices: Choices, revised: Tree) -> Text {
  claim csv.Writer.write_row.calls.size == 1 + standings.sum(standing => standing.listed.size)
  claim last csv.Writer.take_text(_) returned text and text == result

  var sheet = csv.Writer.for_people(',', line_ending: :lf)
  sheet.write_row(Column.all.map(column => Text(column.heading())))
  for at, standing in standings {
    // The heading, and the rows of the earlier terms.
    spec rows = 1 + standings[..at].sum(each => each.listed.size)

    invariant csv.Writer.write_row.calls.size == rows

    candidates = revision.old_terms[standing.term].targets()
    labeled_candidates = candidates.map(id => revised.terms[id].with_labels()).join("; ")
    term = OldTerm { id: standing.term, candidates, labeled_candidates }
    for done, listed in standing.listed {
      invariant csv.Writer.write_row.calls.size == rows + done

      row = Column.all.map(
        column => printf.replace_control_chars(cell(column, listed, term, choices))
      )
      formats = Column.all.map(column => cell_format(column, listed.object))
      sheet.write_row_with_nulls(row, nulls: [], kinds: formats)
    }
  }

  sheet.take_text()
}

fn cell(column: Column, listed: ListedObject, term: OldTerm, choices: Choices) -> Text {
  object = listed.object
  match column {
    :object => cells.of_id(object.id)
    :title => object.title else ""
    :earliest => date_cell(object.earliest)
    :latest => date_cell(object.latest)
    :materials => object.materials.join("; ")
    :term => cells.of_id(term.id)
    :reason => reason(listed, term, choices)
    :candidates => term.labeled_candidates
    :version => "{object.version}"
    :choice => ""
  }
}

// Only the years are numbers. A spreadsheet would take an id or an unreadable date such as 1923-4
// for a month, and round a long version.
fn cell_format(column: Column, object: Object) -> csv.ColumnFormat {
  match column {
    :earliest if object.earliest is :year(_) => :general
    :latest if object.latest is :year(_) => :general
    else => :words
  }
}

// An object with a current choice isn't listed, so any that it has is out of date.
fn reason(listed: ListedObject, term: OldTerm, choices: Choices) -> Text {
  chosen = choices.latest(listed.object.id, term.id) else return listed.doubt.reason
  parts = chosen.map(id => choice_parts.text_for(id, term.candidates))
  "{listed.doubt.reason}; changed since this was chosen: {parts.join("; ")}"
}

fn date_cell(end: DateEnd) -> Text {
  match end {
    :year(year) => "{year}"
    :unreadable(some(text)) => text
    :unreadable(none) | :unknown => ""
  }
}

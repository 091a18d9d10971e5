// What the command tells its user.
import csv
import io
import printf
import ./cells
import ./choice_parts
import ./choices { Choices }
import ./fates { DateEnd, Fate, Object }
import ./revisions { Revision }
import ./sweeps { ListedObject, Standing }
import ./tree { Step, Term, TermId, Tree }

// Progress goes to standard error. It may hold other people's text, such as labels.
pub fn tell(line: Str) { io.print_error(printf.replace_control_chars(line)) }

pub fn print(line: Str) { Console.print(printf.replace_control_chars(line)) }

pub fn step_line(step: Step) -> Text {
  match step {
    :create(term) => "create {with_labels(term)}, {place(term.parent)}"
    :move(id, parent) => "put {id} {place(parent)}"
  }
}

fn place(parent: TermId?) -> Text {
  if parent is some(id) { "under {id}" } else { "at the top" }
}

pub fn standing_line(standing: Standing) -> Text {
  status: Text = match standing.state {
    :retired => "retired"
    :has_children(_, children) => "kept until its narrower terms are gone: {children.join(", ")}"
    :needs_choices(_) => "kept until a curator chooses for {objects(standing.listed.size)}"
    :unsettled(usage) if usage.count == 0 => "unfinished, so run this again"
    :unsettled(usage) => "unfinished, and still on {objects(usage.count)}, so run this again"
  }

  "{standing.term}: {status}"
}

// Says where an old term's objects would go. `count` is how many it has, found or not.
pub fn forecast_line(
  term: Str,
  fate: Fate,
  choices: Choices,
  count: Size,
  found: [Object],
) -> Text {
  outcomes = found.map(object => choices.outcome(object, term, fate))
  candidates = fate.targets()
  var gains = Map.of(candidates, id => (id, 0))
  for outcome in outcomes {
    :replace(ids) = outcome else continue
    for id in ids { gains.increment(id) }
  }

  var parts = choice_parts.in_order(gains.keys(), candidates).map(id => "{gains[id]} to {id}")

  undecided = outcomes.count(outcome => outcome is :ask_curator(_))
  if undecided > 0 { parts.push("{undecided} for a curator") }
  if count > found.size { parts.push("{count - found.size} not found by search") }
  "retag {term}: {parts.join(", ")}"
}

// Says which materials a split leaves out, and how many of the objects have each.
pub fn unlisted_line(term: Str, fate: Fate, found: [Object]) -> Text? {
  var counts = Map<Text, Int>()
  for object in found {
    for material in fate.unlisted_materials(object) { counts.increment(material) }
  }

  if counts.is_empty() { return none }
  materials = counts.keys().sorted_by(material => (-counts[material], material))
  parts = materials.map(material => "{material} ({counts[material]})")
  "unlisted in {term}: {parts.join("; ")}"
}

// Says how the objects that have a choice for the term stand, if there are any.
pub fn choices_line(term: Str, choices: Choices, found: [Object]) -> Text? {
  chosen_for = choices.objects_for(term)
  if chosen_for.is_empty() { return none }

  present = found.count(object => chosen_for.has(object.id))
  current = found.count(object => choices.current(object, term) is not none)
  missing = chosen_for.size - present
  "choices for {term}: {current} current, {present - current} out of date, {missing} not found"
}

fn objects(count: Int) -> Text { count.with_noun("object", "objects") }

// Returns the list: a spreadsheet with a row for each choice that a curator has to make.
pub fn list_csv(
  standings: [Standing],
  revision: Revision,
  choices: Choices,
  revised: Tree,
) -> Text {
  claim csv.Writer.write_row.calls.size == 1 + standings.sum(standing => standing.listed.size)
  claim last csv.Writer.take_text(_) returned text and text == result

  var sheet = csv.Writer.for_people(',', line_ending: :lf)
  sheet.write_row([
    "object", "title", "earliest", "latest", "materials", "term", "reason", "candidates", "version",
    "choice",
  ])
  for at, standing in standings {
    // The heading, and the rows of the earlier terms.
    spec rows = 1 + standings[..at].sum(each => each.listed.size)

    invariant csv.Writer.write_row.calls.size == rows

    targets = revision.old_terms[standing.term].targets()
    candidates = targets.map(id => with_labels(revised.terms[id])).join("; ")
    for done, listed in standing.listed {
      invariant csv.Writer.write_row.calls.size == rows + done

      row = object_cells(listed.object) + [
        cells.of_id(standing.term),
        reason(listed, standing.term, targets, choices),
        candidates,
        "{listed.object.version}",
        "",
      ]
      printable = row.map(cell => printf.replace_control_chars(cell))
      sheet.write_row_with_nulls(printable, nulls: [], kinds: cell_formats(listed.object))
    }
  }

  sheet.take_text()
}

// An object with a current choice isn't listed, so any that it has is out of date.
fn reason(listed: ListedObject, term: Str, candidates: [TermId], choices: Choices) -> Text {
  chosen = choices.latest(listed.object.id, term) else return listed.doubt.reason
  parts = chosen.map(id => choice_parts.text_for(id, candidates))
  "{listed.doubt.reason}; changed since this was chosen: {parts.join("; ")}"
}

fn object_cells(object: Object) -> List<Text> {
  [
    cells.of_id(object.id),
    object.title else "",
    date_cell(object.earliest),
    date_cell(object.latest),
    object.materials.join("; "),
  ]
}

fn date_cell(end: DateEnd) -> Text {
  match end {
    :year(year) => "{year}"
    :unreadable(some(text)) => text
    :unreadable(none) | :unknown => ""
  }
}

// Only the years are numbers. A spreadsheet would take an id or an unreadable date such as 1923-4
// for a month, and round a long version.
fn cell_formats(object: Object) -> List<csv.ColumnFormat> {
  var formats = List.filled(10, csv.ColumnFormat.words)
  if object.earliest is :year(_) { formats[2] = :general }
  if object.latest is :year(_) { formats[3] = :general }
  formats
}

fn with_labels(term: Term) -> Text { "{term.id} ({term.nl} / {term.en})" }

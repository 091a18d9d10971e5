// Reads the lists that curators have filled in, and checks them against the revision.
import csv
import unicode
import ./cells
import ./choices { Choice, Choices, Successors }
import ./fates { Fate }
import ./tree { TermId }

pub data Invalid { problems: List<Text> }

const headings: List<Text> = ["object", "term", "version", "choice"]

// A row whose choice isn't blank.
data Row { place: Text, object: Text, term: Text, version: Text, choice: Text, strays: List<Stray> }

// Text to the right of a choice, in a column with no name. It may be a second term.
data Stray { text: Text, has_heading: Bool }

// Collects the files' rows, so that all that's wrong can be reported at once.
pub type Reader { rows: List<Row> = [], problems: List<Text> = [] }

pub fn Reader.new() -> Reader { Reader {} }

pub fn Reader.add_problem(edit self, problem: Str) { @problems.push(problem) }

pub fn Reader.add_file(edit self, name: Str, contents: [u8]) {
  text = contents.utf8() else return @add_problem("{name}: it isn't UTF-8")
  @add_rows(name, text) catch e { @add_problem("{name}: it isn't valid CSV: {e}") }
}

fn Reader.add_rows(edit self, name: Str, text: Str) {
  var sheet = csv.reader(text, separator_of(text))
  names = read_names(edit sheet)
  columns = @find_columns(name, names) else return
  while sheet.next() {
    // A spreadsheet may leave off a row's last cells if they're empty.
    [object, term, version, choice] = columns.map(at => Text(sheet.row.get(at) else ""))
      else panic("there's a column for each heading")
    if is_blank(unmarked(choice)) { continue }

    @rows.push(Row {
      place: "{name}, row {sheet.row_number}",
      object: cells.id_in(object),
      term: cells.id_in(term),
      version: unmarked(version),
      choice: unmarked(choice),
      strays: strays_after(columns[3], sheet.row, names),
    })
  }
}

fn strays_after(choice_column: Int, row: [Text], names: [Text]) -> List<Stray> {
  var strays = List<Stray>()
  for at, text in row {
    if at > choice_column and not is_blank(text) and is_blank(names.get(at) else "") {
      strays.push(Stray { text, has_heading: at < names.size })
    }
  }

  strays
}

fn Reader.find_columns(edit self, name: Str, names: [Text]) -> List<Int>? {
  var columns = List<Int>()
  for heading in headings {
    match names.find(heading) {
      none => @add_problem("{name}: it has no column {quoted(heading)}")
      some(at) if names[at + 1..].has(heading) => {
        @add_problem("{name}: it has more than one column {quoted(heading)}")
      }
      some(at) => columns.push(at)
    }
  }

  if columns.size == headings.size { columns } else { none }
}

// Both separators are common within cells, so only the headings can tell.
fn separator_of(text: Str) -> csv.Separator {
  if count_headings(text, ';') > count_headings(text, ',') { ';' } else { ',' }
}

fn count_headings(text: Str, separator: csv.Separator) -> Int {
  var sheet = csv.reader(text, separator)
  names = read_names(edit sheet) catch csv.ParseError(_) { return 0 }
  headings.count(heading => names.has(heading))
}

fn read_names(edit sheet: csv.Reader) -> List<Text> {
  if sheet.next() { sheet.row.map(cell => Text(unmarked(cell))) } else { [] }
}

fn unmarked(cell: Str) -> Str { cell.trim_prefix("'") }

fn is_blank(text: Str) -> Bool { unicode.trim(text).is_empty() }

pub fn quoted(value: Str) -> Text { "\"{value}\"" }

// ## Checking the rows

// Fails with a line for each problem with a file, and then one for each bad row.
pub fn Reader.finish(self, old_terms: Map<Text, Fate>) -> Choices {
  claim if succeeds { result.fit(old_terms) }

  // An id that isn't a candidate was written after `other:`, in a row for that object, term and
  // version.
  claim if succeeds {
    every choice in result.with_others {
      any row in @rows { row.is_source_of(choice) }
    }
  }

  var problems = copy @problems, valid = List<Choice>()
  samples = differing_samples(@rows, old_terms)
  for row in @rows {
    invariant every choice in valid {
      any source in @rows { source.is_source_of(choice) }
    }

    invariant every choice in valid {
      choices.is_split(choice.term, old_terms) and every id in choice.chosen {
        old_terms[choice.term].has_target(id) or choice.others.has(id)
      }
    }

    var faults = row.faults(old_terms)
    if row.rival_among(samples, old_terms) is some(rival) {
      faults.push(
        "its choice {quoted(row.choice)} differs from {quoted(rival.choice)} in {rival.place}"
      )
    }

    if faults.is_empty() {
      valid.push(row.to_choice(old_terms[row.term]))
    } else {
      problems.push("{row.origin()}: {faults.join("; ")}")
    }
  }

  if not problems.is_empty() { fail Invalid { problems } }
  Choices(valid)
}

spec fn Row.marks_all_others(self, fate: Fate) -> Bool {
  every part in @parts() {
    part.starts_with("other:") or any id in fate.targets() { id == part }
  }
}

fn Row.faults(self, old_terms: Map<Text, Fate>) -> List<Text> {
  claim if result.is_empty() {
    choices.is_split(@term, old_terms) and @marks_all_others(old_terms[@term])
  }

  var faults = List<Text>()
  if is_blank(@object) { faults.push("its object is blank") }
  if @version_number() is none {
    faults.push("its version {quoted(@version)} can't be read as a whole number")
  }

  if old_terms.get(@term) is some(fate) and fate is not :merge(_) {
    candidates = fate.targets()
    for part in @parts() {
      if candidates.any(candidate => candidate == part) { continue }
      if not part.starts_with(cells.other_mark) {
        faults.push("{quoted(part)} isn't a candidate for {@term}")
      } else if part == cells.other_mark {
        faults.push("{quoted(part)} has no id after it")
      }
    }
  } else {
    faults.push("the revision doesn't split {quoted(@term)}")
  }

  for stray in @strays {
    place: Str = if stray.has_heading { "under a blank heading" } else { "beyond the last heading" }
    faults.push("{quoted(stray.text)} is {place}")
  }

  faults
}

spec fn Row.names_other(self, id: Str) -> Bool {
  any part in @parts() { cells.marks(part, id) }
}

spec fn Row.is_source_of(self, choice: Choice) -> Bool {
  choice.object == @object
    and choice.term == @term
    and choice.version == @version_number()
    and every id in choice.others { @names_other(id) }
}

fn Row.to_choice(self, fate: Fate) -> Choice {
  proved require @marks_all_others(fate)
  claim @is_source_of(result)
  claim every id in result.chosen { fate.has_target(id) or result.others.has(id) }

  candidates = fate.targets()
  ids = @ids(candidates).map(id => TermId.of(id) else panic("a row with no faults has no empty id"))
  others = ids.filter(id => not candidates.has(id)).sorted()
  chosen = Successors.of(candidates.filter(candidate => ids.has(candidate)) + others)
    else panic("a row with no faults names a term")
  version = @version_number() else panic("a row with no faults has a version")
  Choice { origin: @origin(), object: @object, term: @term, version, chosen, others }
}

fn Row.origin(self) -> Text { "{@place}, object {quoted(@object)}" }

fn Row.version_number(self) -> Int? { unicode.trim(@version).parse_digits(10) }

fn Row.parts(self) -> Set<Text> {
  Set.of(@choice.split(';').map(part => Text(unicode.trim(part))))
}

fn Row.ids(self, candidates: [TermId]) -> Set<Text> {
  claim every id in result {
    any part in @parts() { cells.chosen_id(part, candidates) == id }
  }

  Set.of(@parts().map(part => cells.chosen_id(part, candidates)))
}

// Rows that have the same object, term and version have to agree.
type Subject = (Text, Text, Int)

fn Row.subject(self) -> Subject? { (@object, @term, try @version_number()) }

fn Row.differs_from(self, other: Row, old_terms: Map<Text, Fate>) -> Bool {
  if @choice == other.choice { return false }
  candidates = old_terms.get(@term)?.targets() else []
  @ids(candidates) != other.ids(candidates)
}

// Keeps two different rows for each subject, since any row then differs from one of them.
fn differing_samples(rows: [Row], old_terms: Map<Text, Fate>) -> Map<Subject, List<Row>> {
  var samples = Map<Subject, List<Row>>()
  for row in rows {
    edit kept = samples.get_or_insert(row.subject() else continue, [])
    if kept.size < 2 and kept.all(other => row.differs_from(other, old_terms)) { kept.push(row) }
  }

  samples
}

fn Row.rival_among(self, samples: Map<Subject, List<Row>>, old_terms: Map<Text, Fate>) -> Row? {
  samples[try @subject()].first_where(other => @differs_from(other, old_terms))
}

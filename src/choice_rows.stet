// Checks the rows that curators have filled in against the revision, and makes choices of them.
import unicode
import ./cells { is_blank }
import ./choice_parts { Part }
import ./choices { Choice, Choices, Successors }
import ./fates { Fate }
import ./quoting { quoted }
import ./tree { TermId }

// A row whose choice isn't blank. `place` has its file and number.
pub data Row {
  place: Text,
  object: Text,
  term: Text,
  version: Text,
  choice: Text,
  strays: List<Stray>,
}

// Text to the right of a choice, in a column with no name. It may be a second term.
pub data Stray { text: Text, has_heading: Bool }

pub data Invalid { problems: List<Text> }

// Fails with a line for each problem with a file, and then one for each bad row.
pub fn check(rows: [Row], file_problems: [Text], old_terms: Map<Text, Fate>) -> Choices {
  claim if succeeds { result.fit(old_terms) }

  // An id that isn't a candidate was written after `other:`, in a row for that object, term and
  // version.
  claim if succeeds {
    every choice in result.with_others {
      any row in rows { row.is_source_of(choice) }
    }
  }

  var problems = copy file_problems, valid = List<Choice>()
  samples = differing_samples(rows, old_terms)
  for row in rows {
    invariant every choice in valid {
      any source in rows { source.is_source_of(choice) }
    }

    invariant every choice in valid {
      choices.is_split(choice.term, old_terms) and every id in choice.chosen {
        old_terms[choice.term].has_target(id) or choice.others.has(id)
      }
    }

    var faults = row.faults(old_terms)
    if row.rival_among(samples, old_terms) is some(rival) {
      faults.push(
        "its choice {quoted(row.choice)} differs from {quoted(rival.choice)} in {rival.place}"
      )
    }

    if faults.is_empty() {
      valid.push(row.to_choice(old_terms[row.term]))
    } else {
      problems.push("{row.origin()}: {faults.join("; ")}")
    }
  }

  if not problems.is_empty() { fail Invalid { problems } }
  Choices(valid)
}

spec fn Row.marks_all_others(self, fate: Fate) -> Bool {
  every part in @parts() {
    part.starts_with("other:") or any id in fate.targets() { id == part }
  }
}

fn Row.faults(self, old_terms: Map<Text, Fate>) -> List<Text> {
  claim if result.is_empty() {
    choices.is_split(@term, old_terms) and @marks_all_others(old_terms[@term])
  }

  var faults = List<Text>()
  if is_blank(@object) { faults.push("its object is blank") }
  if @version_number() is none {
    faults.push("its version {quoted(@version)} can't be read as a whole number")
  }

  if old_terms.get(@term) is some(fate) and fate is not :merge(_) {
    candidates = fate.targets()
    for part in @parts() {
      match Part(part, candidates) {
        :candidate(_) => {}
        :other(id) => if id.is_empty() { faults.push("{quoted(part)} has no id after it") }
        :slip(_) => faults.push("{quoted(part)} isn't a candidate for {@term}")
      }
    }
  } else {
    faults.push("the revision doesn't split {quoted(@term)}")
  }

  for stray in @strays {
    place: Str = if stray.has_heading { "under a blank heading" } else { "beyond the last heading" }
    faults.push("{quoted(stray.text)} is {place}")
  }

  faults
}

spec fn Row.names_other(self, id: Str) -> Bool {
  any part in @parts() { choice_parts.marks(part, id) }
}

spec fn Row.is_source_of(self, choice: Choice) -> Bool {
  choice.object == @object
    and choice.term == @term
    and choice.version == @version_number()
    and every id in choice.others { @names_other(id) }
}

fn Row.to_choice(self, fate: Fate) -> Choice {
  proved require @marks_all_others(fate)
  claim @is_source_of(result)
  claim every id in result.chosen { fate.has_target(id) or result.others.has(id) }

  candidates = fate.targets()
  ids = @ids(candidates).map(id => TermId.of(id) else panic("a row with no faults has no empty id"))
  others = choice_parts.others_among(ids, candidates)
  chosen = Successors.of(choice_parts.in_order(ids, candidates))
    else panic("a row with no faults names a term")
  version = @version_number() else panic("a row with no faults has a version")
  Choice { origin: @origin(), object: @object, term: @term, version, chosen, others }
}

fn Row.origin(self) -> Text { "{@place}, object {quoted(@object)}" }

fn Row.version_number(self) -> Int? { unicode.trim(@version).parse_digits(10) }

fn Row.parts(self) -> Set<Text> {
  Set.of(@choice.split(';').map(part => Text(unicode.trim(part))))
}

fn Row.ids(self, candidates: [TermId]) -> Set<Text> {
  claim every id in result {
    any part in @parts() { Part(part, candidates).id() == id }
  }

  Set.of(@parts().map(part => Text(Part(part, candidates).id())))
}

// Rows that have the same object, term and version have to agree.
type Subject = (Text, Text, Int)

fn Row.subject(self) -> Subject? { (@object, @term, try @version_number()) }

fn Row.differs_from(self, other: Row, old_terms: Map<Text, Fate>) -> Bool {
  if @choice == other.choice { return false }
  candidates = old_terms.get(@term)?.targets() else []
  @ids(candidates) != other.ids(candidates)
}

// Keeps two different rows for each subject, since any row then differs from one of them.
fn differing_samples(rows: [Row], old_terms: Map<Text, Fate>) -> Map<Subject, List<Row>> {
  var samples = Map<Subject, List<Row>>()
  for row in rows {
    edit kept = samples.get_or_insert(row.subject() else continue, [])
    if kept.size < 2 and kept.all(other => row.differs_from(other, old_terms)) { kept.push(row) }
  }

  samples
}

fn Row.rival_among(self, samples: Map<Subject, List<Row>>, old_terms: Map<Text, Fate>) -> Row? {
  samples[try @subject()].first_where(other => @differs_from(other, old_terms))
}

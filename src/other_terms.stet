// Checks the terms that curators chose from outside the candidates against the catalog.
import ./answer_files { Invalid, quoted }
import ./answers { Answers }
import ./revisions { Revision }
import ./tree { Tree }

// Fails with a line for each row that names an unknown term.
pub fn check_rows(answers: Answers, revision: Revision, current: Tree) {
  new_ids = Set.of(revision.new_terms.map(term => term.id))
  var problems = List<Text>()
  for row in answers.with_others {
    var faults = List<Text>()
    for id in row.others {
      if not current.terms.has(id) and not new_ids.has(id) {
        faults.push("{quoted(id)} isn't in the vocabulary, and the revision doesn't create it")
      }
    }

    if not faults.is_empty() { problems.push("{row.origin}: {faults.join("; ")}") }
  }

  if not problems.is_empty() { fail Invalid { problems } }
}

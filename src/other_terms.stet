// Checks the terms that curators chose from outside the candidates against the catalog.
import ./catalogs { BatchSize, Catalog }
import ./choice_rows { Invalid }
import ./choices { Choices }
import ./quoting { quoted }
import ./revisions { Revision }
import ./tree { TermId, Tree }

// Why no object can be given a term.
pub table Obstacle | reason: Str {
  unknown          | "isn't in the vocabulary, and the revision doesn't create it"
  retired          | "is retired"
  to_be_retired    | "is to be retired by the revision"
}

pub data Unusable { id: TermId, obstacle: Obstacle }

pub fn Unusable.message(self) -> Text { "{quoted(@id)} {@obstacle.reason}" }

pub fn obstacle_to(id: Str, revision: Revision, current: Tree) -> Obstacle? {
  term = current.terms.get(id) else return :unknown
  if term.is_retired { return :retired }
  if revision.old_terms.has(id) { :to_be_retired } else { none }
}

// Fails with a line for each row that names an unknown term, or that's current and names one that
// no object can be given.
pub fn check_rows(
  choices: Choices,
  revision: Revision,
  current: Tree,
  catalog: Catalog,
  page_size: BatchSize,
) {
  new_ids = Set.of(revision.new_terms.map(term => term.id))
  var problems = List<Text>(), versions_by_term = Map<Text, Map<Text, Int>>()
  for row in choices.with_others {
    var faults = List<Text>()
    for id in row.others {
      obstacle = obstacle_to(id, revision, current) else continue
      if obstacle is :unknown and new_ids.has(id) { continue }

      // The term may have been retired since the row was used, and files can be given again.
      if obstacle is not :unknown {
        if not versions_by_term.has(row.term) {
          found = catalog.search(row.term, page_size)
          versions_by_term[row.term] = Map.of(found, object => (object.id, object.version))
        }

        if versions_by_term[row.term].get(row.object) != row.version { continue }
      }

      faults.push(Unusable { id, obstacle }.message())
    }

    if not faults.is_empty() { problems.push("{row.origin}: {faults.join("; ")}") }
  }

  if not problems.is_empty() { fail Invalid { problems } }
}

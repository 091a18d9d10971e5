// Short ways to write test data.
import json
import ./objects { DateEnd, Object }
import ./tree { Term, TermId }

// In an outline such as "a b<a c<b", a is at the top, b is under a, and c is under b.
pub fn terms_of(outline: Str) -> List<Term> { outline.words().map(word => term_of(word)) }

pub fn term_of(word: Str) -> Term {
  (id, parent) = word.cut('<')
  Term { id, parent: parent.map(text => TermId(text)), nl: "{id} (nl)", en: "{id} (en)" }
}

// Returns a revision that creates these terms.
pub fn creating(terms: List<Term>) -> Text {
  json.object().put("create", terms).finish().replace(`,"retired":false`, "")
}

pub fn object_of(
  id: Str,
  tags: Str,
  earliest: Int? = none,
  latest: Int? = none,
  materials: Str = "",
) -> Object {
  Object {
    id,
    version: 0,
    terms: tags.words().map(word => TermId(word)),
    earliest: end_of(earliest),
    latest: end_of(latest),
    materials: materials.words().map(word => Text(word)),
  }
}

pub fn end_of(year: Int?) -> DateEnd {
  if year is some(known) { :year(known) } else { :unknown }
}

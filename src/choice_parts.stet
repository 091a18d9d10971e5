// A choice has one or more parts, with semicolons between them. This says what each part stands
// for, how to write one, and in what order their terms come.
import unicode
import ./tree { TermId }

// Comes before a term that needn't be a candidate.
const other_mark = "other:"

// Each case holds the id that the part stands for.
pub type Part =
  | candidate(Str)
  | other(Str)  // It's written after `other:`, and is empty if nothing is.
  | slip(Str)   // It isn't a candidate, and has no `other:`.

// Whether the text is `other:` and then this id.
pub spec fn marks(text: Str, id: Str) -> Bool {
  text.strip_prefix("other:") is some(rest) and unicode.trim(rest) == id
}

// Reads one trimmed part. Text that's exactly a candidate's id means that candidate, even if it
// begins with `other:`.
pub fn Part.new(text: Str, candidates: [TermId]) -> Part {
  claim (result is :candidate(_)) == any id in candidates { id == text }
  claim if text.starts_with("other:") and candidates.all(id => id != text) {
    result is :other(id) and marks(text, id)
  } else {
    result is not :other(_) and result.id() == text
  }

  if candidates.any(candidate => candidate == text) { return :candidate(text) }
  :other(unicode.trim(text.strip_prefix(other_mark) else return :slip(text)))
}

pub fn Part.id(self) -> Str {
  match self {
    :candidate(id) | :other(id) | :slip(id) => id
  }
}

// Returns the text of a part that stands for this id.
pub fn text_for(id: TermId, candidates: [TermId]) -> Text {
  if candidates.has(id) { return id }

  // If a candidate has the id other:x, only a space can tell the term x from it.
  var mark = Text(other_mark)
  while candidates.any(candidate => candidate == "{mark}{id}") { mark.push(' ') }
  "{mark}{id}"
}

// Returns the ids that are candidates in the split's order, and then the others by code point.
pub fn in_order(ids: [TermId], candidates: [TermId]) -> List<TermId> {
  claim every id: TermId { result.has(id) == ids.has(id) }

  candidates.filter(candidate => ids.has(candidate)) + others_among(ids, candidates)
}

// Returns the ids that aren't candidates, by code point.
pub fn others_among(ids: [TermId], candidates: [TermId]) -> List<TermId> {
  claim every id: TermId { result.has(id) == (ids.has(id) and not candidates.has(id)) }

  ids.filter(id => not candidates.has(id)).sorted()
}

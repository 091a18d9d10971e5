// The choices that curators have made in the list, and what they do.
import ./fates { Doubt, Fate }
import ./objects { Object }
import ./tree { TermId }

// The terms that are to replace an old one on an object, whether a curator or the revision picked
// them.
pub type Successors = List<TermId> where not it.is_empty()

// What a curator wrote in one row of the list, once it has been checked against the revision.
pub data Choice {
  // Its file, row number and object, as a message gives them.
  origin: Text,
  object: Text,
  term: Text,
  // The one that the object had when it was listed.
  version: Int,
  chosen: Successors,
  // The chosen terms that aren't candidates, and so were named with `other:`.
  others: List<TermId>,
}

pub type Choices {
  // They're kept by term, then by object, and then by version.
  by_term: Map<Text, Map<Text, Map<Int, Successors>>>,
  // Only the catalog can tell whether these rows are valid.
  pub readonly with_others: List<Choice>,
}

pub fn Choices.new(rows: [Choice]) -> Choices {
  // **A choice belongs to its own row's object, term and version,** and to no other.
  claim result.come_from(rows)
  claim every row in rows { result.get(row.object, row.term, row.version) is not none }

  // No row with other terms escapes the check against the catalog.
  claim every row: Choice {
    result.with_others.has(row) == (rows.has(row) and not row.others.is_empty())
  }

  claim every row in rows {
    every id in row.others { result.names_other(row.object, row.term, row.version, id) }
  }

  var choices = Choices {
    by_term: Map(),
    with_others: rows.filter(row => not row.others.is_empty()),
  }

  for row in rows { choices.add(row) }
  choices
}

fn Choices.add(edit self, row: Choice) {
  claim every object: Text, term: Text, version: Int {
    @get(object, term, version)
      == if object == row.object and term == row.term and version == row.version {
        some(row.chosen)
      } else {
        (old self).get(object, term, version)
      }
  }

  edit by_version = @by_term.get_or_insert(row.term, Map()).get_or_insert(row.object, Map())
  by_version[row.version] = row.chosen
}

pub spec fn Choices.come_from(self, rows: [Choice]) -> Bool {
  every object: Text, term: Text, version: Int {
    if @get(object, term, version) is some(chosen) {
      any row in rows {
        row.object == object
          and row.term == term
          and row.version == version
          and row.chosen == chosen
      }
    }
  }
}

pub spec fn is_split(term: Str, old_terms: Map<Text, Fate>) -> Bool {
  old_terms.has(term) and old_terms[term] is not :merge(_)
}

// Whether a row for exactly this object, term and version names the id with `other:`.
pub spec fn Choices.names_other(self, object: Str, term: Str, version: Int, id: TermId) -> Bool {
  any row in @with_others {
    row.object == object and row.term == term and row.version == version and row.others.has(id)
  }
}

// Whether each choice is for a split term, and has only its candidates and terms named with
// `other:`.
pub spec fn Choices.fit(self, old_terms: Map<Text, Fate>) -> Bool {
  every object: Text, term: Text, version: Int {
    if @get(object, term, version) is some(chosen) {
      is_split(term, old_terms) and every id in chosen {
        old_terms[term].has_target(id) or @names_other(object, term, version, id)
      }
    }
  }
}

// Returns what was chosen for exactly this object, term and version.
pub fn Choices.get(self, object: Str, term: Str, version: Int) -> Successors? {
  by_object = try @by_term.get(term)
  by_version = try by_object.get(object)
  by_version.get(version)
}

// Returns what was chosen for the object as it is now.
pub fn Choices.current(self, object: Object, term: Str) -> Successors? {
  @get(object.id, term, object.version)
}

// Whether one of the object's current choices has this term.
pub spec fn Choices.chooses(self, object: Object, id: TermId) -> Bool {
  any term in object.terms {
    @get(object.id, term, object.version) is some(chosen) and chosen.has(id)
  }
}

// Returns the terms in all of these objects' current choices.
pub fn Choices.chosen_for(self, objects: [Object]) -> Set<TermId> {
  claim every id: TermId {
    result.has(id) == any object in objects { @chooses(object, id) }
  }

  var ids = Set<TermId>()
  for object in objects {
    for term in object.terms {
      if @current(object, term) is some(chosen) { ids.extend(chosen) }
    }
  }

  ids
}

// Returns what was chosen for the highest version of the object.
pub fn Choices.latest(self, object: Str, term: Str) -> Successors? {
  claim every version: Int {
    if @get(object, term, version) is some(chosen)
        and (every later: Int { later <= version or @get(object, term, later) is none }) {
      result == chosen
    }
  }

  by_object = try @by_term.get(term)
  by_version = try by_object.get(object)
  by_version[try by_version.keys().max()]
}

// Returns the ids of the objects that have a choice for the term, at any version.
pub fn Choices.objects_for(self, term: Str) -> Set<Text> {
  by_object = @by_term.get(term) else return Set()
  Set.of(by_object.keys())
}

// What becomes of an old term on one object.
pub type Outcome = replace(Successors) | ask_curator(Doubt)

pub fn Choices.outcome(self, object: Object, term: Str, fate: Fate) -> Outcome {
  if @current(object, term) is some(chosen) { return :replace(chosen) }
  match fate.decide(object) {
    :assign(target) => :replace([target])
    :ask_curator(doubt) => :ask_curator(doubt)
  }
}

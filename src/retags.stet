// Works out an object's new tags.
import json { Json }
import ./choices { Choices }
import ./fates { Fate }
import ./objects { Object }
import ./revisions { is_target }
import ./tree { TermId }

// All of an object's tags after the change, and the version that they were worked out from.
pub type Retag {
  pub readonly id: Text,
  pub readonly version: Int,
  pub readonly terms: List<TermId>,
}

pub Retag is Json

// Replaces every old term that has a current choice or can be decided. They're all in one retag,
// since it outdates the object's version. Returns none if that changes nothing.
pub fn retag_for(object: Object, old_terms: Map<Text, Fate>, choices: Choices) -> Retag? {
  claim (result is none)
    == every term in object.terms { successors(term, object, old_terms, choices) == [term] }
  claim if result is some(retag) { retag.id == object.id and retag.version == object.version }

  // **No subject is lost,** and none is made up.
  claim if result is some(retag) {
    every term in object.terms {
      every tag in successors(term, object, old_terms, choices) { retag.terms.has(tag) }
    }
  }

  claim if result is some(retag) {
    every tag in retag.terms {
      any term in object.terms { successors(term, object, old_terms, choices).has(tag) }
    }
  }

  // Any tag that it gains is a target of one of its own tags, or was named with `other:` in a row
  // for one of them at this very version.
  claim if result is some(retag) and choices.fit(old_terms) {
    every tag in retag.terms {
      object.terms.has(tag) or any term in object.terms {
        (old_terms.has(term) and old_terms[term].has_target(tag))
          or choices.names_other(object.id, term, object.version, tag)
      }
    }
  }

  if object.terms.all(term => successors(term, object, old_terms, choices) == [term]) {
    return none
  }

  var terms = List<TermId>()
  for term in object.terms {
    for tag in successors(term, object, old_terms, choices) { _ = terms.push_unique(tag) }
  }

  Retag { id: object.id, version: object.version, terms }
}

// Whether each entry of the batch is what the revision and the curators' choices make of one of
// these objects.
pub spec fn are_retags_of(
  batch: [Retag],
  objects: [Object],
  old_terms: Map<Text, Fate>,
  choices: Choices,
) -> Bool {
  every retag in batch {
    any object in objects {
      retag_for(object, old_terms, choices) is some(made) and identical(made, retag)
    }
  }
}

// Whether the batch gives these objects nothing but the revision's targets and the terms in
// `chosen`.
pub spec fn give_only(
  batch: [Retag],
  objects: [Object],
  old_terms: Map<Text, Fate>,
  chosen: Set<TermId>,
) -> Bool {
  every retag in batch {
    any object in objects {
      object.id == retag.id and every tag in retag.terms {
        object.terms.has(tag) or is_target(tag, old_terms) or chosen.has(tag)
      }
    }
  }
}

fn successors(
  term: TermId,
  object: Object,
  old_terms: Map<Text, Fate>,
  choices: Choices,
) -> List<TermId> {
  spec choice = choices.get(object.id, term, object.version)

  // Every tag has a successor, so **no subject is lost.**
  claim not result.is_empty()

  // A tag stays if the revision doesn't mention it, or if a curator has yet to choose.
  claim if not old_terms.has(term)
      or (choice is none and old_terms[term].decide(object) is :ask_curator(_)) {
    result == [term]
  }

  claim if old_terms.has(term)
      and choice is none
      and old_terms[term].decide(object) is :assign(target) {
    result == [target]
  }

  // A choice counts only for its own object, term and version, and then wins over the revision.
  claim if old_terms.has(term) and choice is some(chosen) { result == chosen }

  if old_terms.get(term) is some(fate) and choices.outcome(object, term, fate) is :replace(terms) {
    terms
  } else {
    [term]
  }
}

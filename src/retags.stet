// Works out an object's new tags.
import json { Json }
import ./fates { Fate, Object }
import ./revisions { is_target }
import ./tree { TermId }

// All of an object's tags after the change, and the version that they were worked out from.
pub type Retag {
  pub readonly id: Text,
  pub readonly version: Int,
  pub readonly terms: List<TermId>,
}

pub Retag is Json

// Replaces every old term that can be decided. Returns none if that changes nothing.
pub fn retag_for(object: Object, old_terms: Map<Text, Fate>) -> Retag? {
  claim (result is none)
    == every term in object.terms { successor(term, object, old_terms) == term }
  claim if result is some(retag) { retag.id == object.id and retag.version == object.version }

  // **No subject is lost,** and none is made up.
  claim if result is some(retag) {
    every term in object.terms { retag.terms.has(successor(term, object, old_terms)) }
  }

  claim if result is some(retag) {
    every tag in retag.terms {
      any term in object.terms { successor(term, object, old_terms) == tag }
    }
  }

  // Any tag that it gains is the target of a merge or a split.
  claim if result is some(retag) {
    every tag in retag.terms { object.terms.has(tag) or is_target(tag, old_terms) }
  }

  if object.terms.all(term => successor(term, object, old_terms) == term) { return none }

  var terms = List<TermId>()
  for term in object.terms { _ = terms.push_unique(successor(term, object, old_terms)) }

  Retag { id: object.id, version: object.version, terms }
}

// Whether each entry of the batch is what the revision makes of one of these objects.
pub spec fn are_retags_of(batch: [Retag], objects: [Object], old_terms: Map<Text, Fate>) -> Bool {
  every retag in batch {
    any object in objects {
      retag_for(object, old_terms) is some(made) and identical(made, retag)
    }
  }
}

fn successor(term: TermId, object: Object, old_terms: Map<Text, Fate>) -> TermId {
  // A tag stays if the revision doesn't mention it, or if a curator has to choose.
  claim if not old_terms.has(term) or old_terms[term].decide(object) is :ask_curator(_) {
    result == term
  }

  claim if old_terms.has(term) and old_terms[term].decide(object) is :assign(target) {
    result == target
  }

  if old_terms.get(term) is some(fate) and fate.decide(object) is :assign(target) {
    target
  } else {
    term
  }
}

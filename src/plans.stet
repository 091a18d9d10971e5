// Finds the steps that give the tree its revised shape. They come from comparing the revision with
// the tree as it is now, so a run keeps no record of what it has done.
import ./revisions { Move, Revision, is_target }
import ./tree { Refusal, Step, Term, TermId, Tree }

// `outcome` is the tree after the steps. They create and move terms, and retire none.
pub data Plan { steps: List<Step>, outcome: Tree }

// Fails with a Refusal if the revision doesn't fit the tree.
pub fn Plan.new(current: Tree, revision: Revision) -> Plan {
  claim if succeeds { retire_nothing(result.steps) }

  // Each term that objects may be given is live already, or is created by a step.
  claim if succeeds {
    every id: TermId {
      if is_target(id, revision.old_terms) { current.is_live(id) or creates(result.steps, id) }
    }
  }

  check_named_terms(current, revision)
  creations = missing_terms(current, revision)
  check_no_cycle(revision.new_terms)

  var plan = Plan { steps: [], outcome: current }
  plan.add_in_safe_order(creations)
  plan.add_in_safe_order(needed_moves(plan.outcome, revision))
  plan
}

// Returns the old terms that will still have live children, with those children. `in_use` has the
// old terms that will still have objects.
pub fn Plan.staying_children(
  self,
  revision: Revision,
  in_use: Set<Text>,
) -> Map<Text, List<TermId>> {
  var staying = Map<Text, List<TermId>>()
  for term in revision.old_terms.keys().sorted_by(id => -@outcome.depth(id)) {
    children = @outcome.live_children(term).filter(child => {
      not revision.old_terms.has(child) or in_use.has(child) or staying.has(child)
    })

    if not children.is_empty() { staying[term] = children }
  }

  staying
}

pub spec fn creates(steps: [Step], id: TermId) -> Bool {
  any step in steps {
    step is :create(term) and term.id == id and not term.is_retired
  }
}

pub spec fn retire_nothing(steps: [Step]) -> Bool {
  every step in steps { step.retires_nothing() }
}

fn check_named_terms(current: Tree, revision: Revision) {
  claim if succeeds {
    every id: TermId {
      if is_target(id, revision.old_terms) and not current.is_live(id) {
        not current.terms.has(id) and any term in revision.new_terms { term.id == id }
      }
    }
  }

  for id, _ in revision.old_terms {
    if not current.terms.has(id) { fail Refusal.unknown(id) }
  }

  new_ids = Set.of(revision.new_terms.map(term => term.id))
  for id in revision.destinations() {
    if current.terms.has(id) or not new_ids.has(id) { _ = current.live_term(id) }
  }
}

// A term is created after its parent, so step by step a cycle would look like a missing parent.
// Here the new terms have to form a tree by themselves, with any other parent left out.
fn check_no_cycle(new_terms: [Term]) {
  ids = Set.of(new_terms.map(term => term.id))
  _ = Tree(new_terms.map(term => {
    if term.parent is some(parent) and ids.has(parent) {
      term
    } else {
      Term { ..term, parent: none }
    }
  }))
}

fn missing_terms(current: Tree, revision: Revision) -> List<Step> {
  claim if succeeds { retire_nothing(result) }
  claim if succeeds {
    every term in revision.new_terms { current.terms.has(term.id) or result.has(:create(term)) }
  }

  var steps = List<Step>()
  for term in revision.new_terms {
    if current.terms.get(term.id) is some(existing) {
      // With other labels it may be another subject, which mustn't be given the objects.
      if existing.nl != term.nl or existing.en != term.en { fail Refusal.exists(term.id) }
    } else {
      steps.push(:create(term))
    }
  }

  steps
}

// A merged term's children follow it, unless the revision moves them elsewhere.
fn needed_moves(current: Tree, revision: Revision) -> List<Step> {
  claim if succeeds { retire_nothing(result) }

  var steps = List<Step>()
  for move in revision.moves {
    if current.live_term(move.term).parent != move.parent {
      steps.push(:move(move.term, move.parent))
    }
  }

  placed = Set.of(revision.moves.map(move => move.term))
  for _, term in current.terms {
    if term.is_retired or placed.has(term.id) { continue }
    if term.parent is some(parent) and revision.old_terms.get(parent) is some(:merge(target)) {
      steps.push(:move(term.id, target))
    }
  }

  steps
}

// Puts off each step until the tree accepts it. If the revised tree has no cycle, this can't get
// stuck: the waiting term that will be nearest the top already has its final ancestors in place.
fn Plan.add_in_safe_order(edit self, take steps: List<Step>) {
  proved require retire_nothing(@steps) and retire_nothing(steps)
  claim retire_nothing(@steps)
  claim if succeeds {
    every step in old @steps + old steps { @steps.has(step) }
  }

  var waiting = steps
  while not waiting.is_empty() {
    invariant retire_nothing(@steps) and retire_nothing(waiting)

    var refused = List<(Step, Refusal)>()
    for at, step in waiting {
      invariant retire_nothing(@steps) and every pair in refused { pair.0.retires_nothing() }
      invariant every given in old @steps + old steps {
        @steps.has(given) or waiting[at..].has(given) or any pair in refused { pair.0 == given }
      }

      @outcome.apply(step) catch refusal {
        refused.push((step, refusal))
        continue
      }

      @steps.push(step)
    }

    if refused.size == waiting.size { fail refused[0].1 }
    waiting = refused.map(((step, _)) => step)
  }
}

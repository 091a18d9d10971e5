// The tree of subject terms, and the steps that change it.
import json { Json }

pub type TermId = Text where not it.is_empty(), "can't be empty"

// A term with no parent is at the top of the tree. `nl` and `en` are its Dutch and English labels.
pub data Term { id: TermId, parent: TermId?, nl: Text, en: Text, is_retired: Bool = false }
pub Term is Json { is_retired as "retired" }

pub fn Term.with_labels(self) -> Text { "{@id} ({@nl} / {@en})" }

pub type Step = create(Term) | move(term: TermId, parent: TermId?)

spec fn Step.new_parent(self) -> TermId? {
  match self {
    :create(term) => term.parent
    :move(_, parent) => parent
  }
}

pub spec fn Step.retires_nothing(self) -> Bool { not (self is :create(term) and term.is_retired) }

pub type Refusal =
  | unknown(Text)
  | retired(Text)
  | exists(Text)
  | own_ancestor(term: Text, parent: Text)
  | has_children(Text)

pub fn Refusal.message(self) -> Text {
  match self {
    :unknown(id) => "the catalog has no term {id}"
    :retired(id) => "{id} is retired"
    :exists(id) => "the catalog already has a different term with the id {id}"
    :own_ancestor(id, parent) => "putting {id} under {parent} would make it its own ancestor"
    :has_children(id) => "{id} still has narrower terms"
  }
}

pub type Tree { pub readonly terms: Map<Text, Term> }
  // **No term is its own ancestor,** however many levels up you look.
  claim has_no_cycle(@terms)

pub spec fn Tree.is_live(self, id: Str) -> Bool {
  @terms.get(id) is some(term) and not term.is_retired
}

pub spec fn Tree.is_retired(self, id: Str) -> Bool {
  @terms.get(id) is some(term) and term.is_retired
}

pub spec fn Tree.has_live_child(self, id: Str) -> Bool {
  any _, term in @terms {
    not term.is_retired and term.parent is some(parent) and parent == id
  }
}

// The terms may come in any order.
pub fn Tree.new(terms: [Term]) -> Tree {
  claim if succeeds {
    result.terms.size == terms.size and every term in terms { result.terms.get(term.id) == term }
  }

  var tree = Tree { terms: Map() }
  for term in terms {
    if tree.terms.has(term.id) { fail Refusal.exists(term.id) }
    tree.put(term.id, term)
  }

  for term in terms {
    if term.parent is some(parent) and not tree.terms.has(parent) { fail Refusal.unknown(parent) }
  }

  tree
}

pub fn Tree.apply(edit self, step: Step) {
  claim if fails { identical(self, old self) }

  // An accepted step is made in full, so it's the catalog's next tree that has no cycle.
  claim if succeeds and step is :create(term) {
    parent_of(@terms, term.id) == term.parent and differ_only_at(old @terms, @terms, term.id)
  }

  claim if succeeds and step is :move(id, parent) {
    parent_of(@terms, id) == parent and differ_only_at(old @terms, @terms, id)
  }

  claim every id: Text {
    if (old self).is_live(id) { @is_live(id) }
  }

  claim if succeeds and step is :create(term) and not term.is_retired { @is_live(term.id) }
  claim if step.retires_nothing() {
    every id: Text { @is_retired(id) == (old self).is_retired(id) }
  }

  // **No term is put under a retired one.**
  claim if succeeds and step.new_parent() is some(parent) { (old self).is_live(parent) }

  match step {
    :create(term) => {
      if @terms.has(term.id) { fail Refusal.exists(term.id) }
      if term.parent is some(parent) { _ = @live_term(parent) }
      @put(term.id, term)
    }
    :move(id, parent) => {
      term = @live_term(id)
      if parent is some(new_parent) { _ = @live_term(new_parent) }
      @put(id, Term { ..term, parent })
    }
  }
}

pub fn Tree.retire(edit self, id: Str) {
  claim if succeeds { @is_retired(id) }
  claim every other: Text { other == id or @terms.get(other) == (old @terms).get(other) }

  term = @live_term(id)
  if not @live_children(id).is_empty() { fail Refusal.has_children(id) }
  @put(id, Term { ..term, is_retired: true })
}

// Returns how many ancestors the term has.
pub fn Tree.depth(self, id: Str) -> Int {
  var current = id, depth = 0
  while @terms[current].parent is some(parent) {
    current = parent
    depth += 1
  }

  depth
}

pub fn Tree.live_term(self, id: Str) -> Term {
  term = @terms.get(id) else fail Refusal.unknown(id)
  if term.is_retired { fail Refusal.retired(id) }
  term
}

pub fn Tree.live_children(self, id: Str) -> List<TermId> {
  claim result.is_empty() == not @has_live_child(id)

  var children = List<TermId>()
  for _, term in @terms {
    if not term.is_retired and term.parent is some(parent) and parent == id {
      children.push(term.id)
    }
  }

  children
}

fn Tree.put(edit self, id: Str, take term: Term) {
  claim if fails { identical(self, old self) }
  claim if succeeds {
    parent_of(@terms, id) == (old term).parent and differ_only_at(old @terms, @terms, id)
  }

  if term.parent is some(parent) and @is_within(parent, id) {
    fail Refusal.own_ancestor(id, parent)
  }

  spec before = @terms
  @terms[id] = term
  proof stays_without_cycle(before, @terms, id)
}

// Whether `id` is `top`, or somewhere below it.
fn Tree.is_within(self, id: Str, top: Str) -> Bool {
  claim result or not leads_to(@terms, id, top)

  var current = id
  while current != top {
    invariant if leads_to(@terms, id, top) { leads_to(@terms, current, top) }

    term = @terms.get(current) else return false
    current = term.parent else return false
  }

  true
}

// ## Why one walk up from the new parent rules out every cycle

pub spec fn parent_of(terms: Map<Text, Term>, id: Str) -> TermId? { (try terms.get(id)).parent }

// Whether climbing from `id` comes to `top` within this many levels.
spec fn reaches(terms: Map<Text, Term>, id: Str, top: Str, levels: Int) -> Bool {
  if levels < 0 { return false }
  id == top or (parent_of(terms, id) is some(parent) and reaches(terms, parent, top, levels - 1))
}

spec data Climb { levels: Int }

spec fn leads_to(terms: Map<Text, Term>, id: Str, top: Str) -> Bool {
  any climb: Climb { reaches(terms, id, top, climb.levels) }
}

spec fn has_ancestor(terms: Map<Text, Term>, id: Str, top: Str, levels: Int) -> Bool {
  parent_of(terms, id) is some(parent) and reaches(terms, parent, top, levels)
}

spec fn is_own_ancestor(terms: Map<Text, Term>, id: Str) -> Bool {
  any climb: Climb { has_ancestor(terms, id, id, climb.levels) }
}

spec fn has_no_cycle(terms: Map<Text, Term>) -> Bool {
  every id: Text { not is_own_ancestor(terms, id) }
}

pub spec fn differ_only_at(before: Map<Text, Term>, after: Map<Text, Term>, moved: Str) -> Bool {
  every id: Text { id == moved or parent_of(after, id) == parent_of(before, id) }
}

proof fn stays_without_cycle(before: Map<Text, Term>, after: Map<Text, Term>, moved: Str) {
  require has_no_cycle(before), differ_only_at(before, after, moved)
  require if parent_of(after, moved) is some(parent) { not leads_to(before, parent, moved) }
  claim has_no_cycle(after)

  prove every id: Text { not is_own_ancestor(after, id) } by {
    prove every climb: Climb { not has_ancestor(after, id, id, climb.levels) } by {
      new_cycle_passes_moved(before, after, moved, id, climb.levels)
    }
  }
}

// A new cycle has to pass through the moved term, which was therefore above its new parent.
proof fn new_cycle_passes_moved(
  before: Map<Text, Term>,
  after: Map<Text, Term>,
  moved: Str,
  id: Str,
  levels: Int,
) {
  require differ_only_at(before, after, moved)
  claim if has_ancestor(after, id, id, levels) and not has_ancestor(before, id, id, levels) {
    parent_of(after, moved) is some(parent) and leads_to(before, parent, moved)
  }

  if parent_of(after, id) is some(parent) {
    path_is_old_or_passes_moved(before, after, moved, parent, id, levels)
  }

  if parent_of(after, moved) is some(new_parent) {
    paths_join(after, new_parent, id, moved, levels, levels + 1)
    path_is_old_or_passes_moved(before, after, moved, new_parent, moved, 2 * levels + 1)
  }
}

proof fn path_is_old_or_passes_moved(
  before: Map<Text, Term>,
  after: Map<Text, Term>,
  moved: Str,
  id: Str,
  top: Str,
  levels: Int,
) {
  require differ_only_at(before, after, moved)
  claim if reaches(after, id, top, levels) and not reaches(before, id, top, levels) {
    top != moved and reaches(after, id, moved, levels) and has_ancestor(after, moved, top, levels)
  }

  if levels >= 0 and parent_of(after, id) is some(parent) {
    path_is_old_or_passes_moved(before, after, moved, parent, top, levels - 1)
  }

  if parent_of(after, moved) is some(new_parent) {
    paths_join(after, new_parent, top, top, levels - 1, 1)
  }
}

proof fn paths_join(
  terms: Map<Text, Term>,
  low: Str,
  middle: Str,
  top: Str,
  first: Int,
  second: Int,
) {
  claim if reaches(terms, low, middle, first) and reaches(terms, middle, top, second) {
    reaches(terms, low, top, first + second)
  }

  decreases first + second + 2

  if first >= 0 and second >= 0 and parent_of(terms, low) is some(parent) {
    if low == middle {
      paths_join(terms, parent, parent, top, first, second - 1)
    } else {
      paths_join(terms, parent, middle, top, first - 1, second)
    }
  }
}

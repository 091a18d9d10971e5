import json
import ./revisions
import ./samples { creating, term_of, terms_of }
import ./tree { Term }

fn steps_for(outline: Str, revision: Str) -> List<Step> {
  Plan(Tree(terms_of(outline)), revisions.parse(revision)).steps
}

const two_new_terms = `
  {"create": [
    {"id": "c", "parent": "b", "nl": "c (nl)", "en": "c (en)"},
    {"id": "b", "parent": "a", "nl": "b (nl)", "en": "b (en)"}
  ]}
  `

test "new terms are created from the top down, and only once" {
  expect steps_for("a", two_new_terms) == [:create(term_of("b<a")), :create(term_of("c<b"))]
  expect steps_for("a b<a", two_new_terms) == [:create(term_of("c<b"))]
  expect steps_for("a b<a", two_new_terms.replace("b (nl)", "bee")) fails Refusal.exists("b")
  expect steps_for("x", two_new_terms) fails Refusal.unknown("a")
}

test "a parent and its child can change places" {
  revision = `{"move": [{"term": "a", "parent": "b"}, {"term": "b", "parent": null}]}`
  expect steps_for("a b<a", revision) == [:move("b", none), :move("a", "b")]
}

test "a merged term's children follow it, unless they're moved" {
  revision = `{"merge": [{"term": "a", "into": "z"}], "move": [{"term": "c"}]}`
  expect steps_for("a b<a c<a d<b z", revision) == [:move("c", none), :move("b", "z")]
}

test "a merged term's retired child stays where it is" {
  var current = Tree(terms_of("a b<a z"))
  current.retire("b")
  expect Plan(current, revisions.parse(`{"merge": [{"term": "a", "into": "z"}]}`)).steps.is_empty()
}

test "a term is merged into one below it only if that's moved out" {
  merge = `"merge": [{"term": "a", "into": "c"}]`
  expect steps_for("a b<a c<b", `{` + merge + `}`) fails Refusal.own_ancestor("b", "c")
  expect steps_for("a b<a c<b", `{"move": [{"term": "c"}], ` + merge + `}`)
    == [:move("c", none), :move("b", "c")]
}

test "both terms of a merge have to exist, and its target has to be live" {
  revision = `{"merge": [{"term": "a", "into": "b"}]}`
  expect steps_for("a", revision) fails Refusal.unknown("b")
  expect steps_for("b", revision) fails Refusal.unknown("a")

  var current = Tree(terms_of("a b"))
  current.retire("b")
  expect Plan(current, revisions.parse(revision)) fails Refusal.retired("b")
}

type Index = Int where 0 <= it < 6

fn term_at(index: Int, parent: Int?) -> Term {
  term_of(if parent is some(above) { "{index}<{above}" } else { "{index}" })
}

fn has_cycle(parents: [Index?]) -> Bool {
  parents.any(start => {
    var ancestor = start
    for _ in parents { ancestor = parents[ancestor else break] }
    ancestor is not none
  })
}

test "any tree can be rearranged into any other" (before: [Index; 6], after: [Index?; 6]) {
  current = Tree(List.filled_by(6, i => term_at(i, if before[i] < i { before[i] } else { none })))
  wanted = List.filled_by(6, i => term_at(i, after[i]))
  moves = wanted.map(term => Move { term: term.id, parent: term.parent })
  revision = revisions.parse(`{"move": ` + json.encode(moves) + `}`)
  if has_cycle(after) {
    expect Plan(current, revision) fails Refusal.own_ancestor(_, _)
    return
  }

  var replayed = copy current
  for step in Plan(current, revision).steps { replayed.apply(step) }
  expect replayed.terms.values() == wanted
}

// Terms 0 to 3 are new, though an earlier run may have created some. The catalog has 4, and nobody
// has 5.
test "new terms are placed as the revision says, or refused for what's really wrong" (
  parents: [Index?; 4],
  are_created: [Bool; 4],
) {
  new_terms = [0, 1, 2, 3]
  wanted = new_terms.map(i => term_at(i, parents[i]))
  revision = revisions.parse(creating(wanted))
  existing = new_terms.filter(i => are_created[i]) + [4]
  current = Tree(existing.map(i => term_at(i, none)))

  plan = Plan(current, revision) catch refusal {
    if parents.has(5) {
      expect refusal == :unknown("5")
    } else {
      cycle = new_terms.filter(i => is_on_cycle(i, parents)).map(i => wanted[i])
      expect refusal is :own_ancestor(id, parent) and cycle.has(term_of("{id}<{parent}"))
    }

    return
  }

  expect wanted.all(term => plan.outcome.terms[term.id] == term)
}

fn is_on_cycle(start: Int, parents: [Index?]) -> Bool {
  var ancestor = start
  for _ in parents {
    some(some(parent)) = parents.get(ancestor) else return false
    if parent == start { return true }
    ancestor = parent
  }

  false
}

import ./samples { term_of, terms_of }

test "terms may come in any order, but have to form a tree" {
  expect Tree(terms_of("c<b b<a a")).terms.size == 3
  expect Tree(terms_of("a<c b<a c<b")) fails :own_ancestor("c", "b")
  expect Tree(terms_of("a<a")) fails :own_ancestor("a", "a")
  expect Tree(terms_of("a b<x")) fails :unknown("x")
  expect Tree(terms_of("a a")) fails :exists("a")
}

test "a term moves anywhere but under itself" {
  var tree = Tree(terms_of("a b<a c<b d"))
  expect tree.apply(:move("a", TermId(each("a", "b", "c")))) fails :own_ancestor("a", _)

  tree.apply(:move("c", none))
  tree.apply(:move("a", "c"))
  expect tree.terms == Tree(terms_of("a<c b<a c d")).terms
}

test "a new term needs a free id and a parent that exists" {
  var tree = Tree(terms_of("a"))
  expect tree.apply(:create(term_of("a"))) fails :exists("a")
  expect tree.apply(:create(term_of("b<x"))) fails :unknown("x")

  tree.apply(:create(term_of("b<a")))
  expect tree.live_children("a") == ["b"]
}

test "no live term ends up under a retired one" {
  var tree = Tree(terms_of("a b<a c"))
  expect tree.retire("a") fails :has_children("a")

  tree.retire("b")
  tree.retire("a")
  expect tree.apply(:move("c", "a")) fails :retired("a")
  expect tree.apply(:create(term_of("d<a"))) fails :retired("a")
}

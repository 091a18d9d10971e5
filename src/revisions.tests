test "a revision with every kind of change" {
  revision = parse(`
    {
      "create": [{"id": "sail", "parent": "transport", "nl": "zeilschepen", "en": "sailing ships"}],
      "move": [{"term": "ports", "parent": null}],
      "merge": [{"term": "mugs", "into": "cups"}],
      "split": [
        {"term": "ships", "by_date": [{"into": "sail", "through": 9}, {"into": "steam", "from": 10}]},
        {"term": "plates", "by_material": [
          {"into": "metal", "materials": ["Tin", "zilver"]}, {"into": "wood", "materials": ["eik"]}
        ], "ignore": [" Verf"]}
      ]
    }
    `)
  expect revision.new_terms
    == [Term { id: "sail", parent: "transport", nl: "zeilschepen", en: "sailing ships" }]
  expect revision.moves
    == [Move { term: "sail", parent: "transport" }, Move { term: "ports", parent: none }]
  expect revision.old_terms.keys() == ["mugs", "ships", "plates"]
  expect revision.old_terms["plates"] is :split_by_material(materials)
    and materials.targets["tin"] == "metal"
    and materials.ignored.keys() == ["verf"]
  expect revision.destinations() == ["transport", "cups", "sail", "steam", "metal", "wood"]
}

fn problem(source: Str) -> Text? {
  _ = parse(source) catch e { return e.message }
  none
}

test problem {
  `{}`                       => none
  `{"merges": []}`           => "line 1: merges isn't allowed here. Did you mean merge?"
  `{"create": [{"id": "a", "nl": " ", "en": "a"}]}` => `"create[0].nl": can't be blank`
  `{"move": [{"term": ""}]}` => `"move[0].term": can't be empty`
  `{"move": [{"term": "a"}], "merge": [{"term": "a", "into": "b"}]}` => "a is changed more than once"
}

test "nothing may lead to a term that's to be retired" {
  source = each(
    `{"merge": [{"term": "a", "into": "a"}]}`,
    `{"merge": [{"term": "b", "into": "a"}, {"term": "a", "into": "c"}]}`,
    `{"merge": [{"term": "a", "into": "c"}], "move": [{"term": "b", "parent": "a"}]}`,
  )
  expect problem(source) == "a is to be retired, so nothing can go into it or under it"
}

fn split_problem(rule: Str) -> Text? { problem(`{"split": [{"term": "a", ` + rule + `}]}`) }

test split_problem {
  `"by_date": null`                  => "the split of a needs either by_date or by_material"
  `"by_date": [], "by_material": []` => "the split of a needs either by_date or by_material"
  `"by_date": [{"into": "b"}]`       => "the split of a needs at least two different terms"
}

test "a split can't be ambiguous" {
  expect split_problem(`"by_date": [{"into": "b", "through": 5}, {"into": "c", "from": 5}]`)
    == `"split[0].by_date": has periods that overlap`
  expect split_problem(`"by_date": [{"into": "b", "from": 6, "through": 5}]`)
    == `"split[0].by_date[0]": ends before it begins`

  groups = `[{"into": "b", "materials": ["tin"]}, {"into": "c", "materials": ["Tin"]}]`
  expect split_problem(`"by_material": ` + groups) == "the split of a lists Tin twice"
}

fn ignore_problem(ignore: Str) -> Text? {
  metal = `{"into": "b", "materials": ["tin", "zilver"]}`
  ceramic = `{"into": "c", "materials": ["faïence", "porselein"]}`
  split_problem("\"by_material\": [{metal}, {ceramic}], \"ignore\": {ignore}")
}

test ignore_problem {
  `["verf", "glazuur"]`          => none
  `[]`                           => none
  `null`                         => none
  `["verf", " Zilver"]`          => "the split of a lists  Zilver twice"
  `["verf", "glazuur", "VERF "]` => "the split of a lists VERF  twice"
  `["verf", " "]`                => `"split[0].ignore[1]": can't be blank`
}

test "a split by date can't ignore materials" {
  periods = `[{"into": "sail", "through": 1849}, {"into": "steam", "from": 1850}]`
  expect split_problem("\"by_date\": {periods}, \"ignore\": {each(`["verf"]`, `[]`)}")
    == "the split of a is by date, so it can't ignore materials"
}

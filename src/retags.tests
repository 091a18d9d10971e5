import ./choices { Choice }
import ./fates { Period }
import ./samples { end_of }

fn new_tags(terms: List<TermId>, year: Int?, rows: [Choice] = []) -> Text? {
  var old_terms = Map<Text, Fate>()
  old_terms["mug"] = :merge("cup")
  old_terms["beaker"] = :merge("cup")
  old_terms["ship"] = :split_by_date([
    Period { into: "sail", first: none, last: 1849 },
    Period { into: "steam", first: 1850, last: none },
  ])

  object = Object { id: "1", version: 1, terms, earliest: end_of(year), latest: end_of(year) }
  retag_for(object, old_terms, Choices(rows)).map(retag => retag.terms.join(" "))
}

test new_tags {
  ["sea", "ship", "mug"], 1850   => "sea steam cup"
  ["mug", "beaker", "cup"], 1850 => "cup"
  ["ship", "mug"], none          => "ship cup"
  ["ship", "steam"], none        => none
  ["sea"], 1850                  => none
  [], 1850                       => none
}

// The object is "1", at version 1.
fn tags_with_choice(terms: List<TermId>, year: Int?, object: Text, version: Int) -> Text? {
  row = Choice { origin: "", object, term: "ship", version, chosen: ["sail", "steam"], others: [] }
  new_tags(terms, year, [row])
}

test tags_with_choice {
  ["ship", "mug"], none, "1", 1   => "sail steam cup"
  ["steam", "ship"], 1700, "1", 1 => "steam sail"
  ["ship"], 1700, "1", 0          => "sail"
  ["ship"], none, "1", 2          => none
  ["ship"], none, "2", 1          => none
  ["mug"], none, "1", 1           => "cup"
}

import ./fates { Period }

fn new_tags(terms: List<TermId>, year: Int?) -> Text? {
  var old_terms = Map<Text, Fate>()
  old_terms["mug"] = :merge("cup")
  old_terms["beaker"] = :merge("cup")
  old_terms["ship"] = :split_by_date([
    Period { into: "sail", first: none, last: 1849 },
    Period { into: "steam", first: 1850, last: none },
  ])

  object = Object { id: "1", version: 1, terms, earliest: year, latest: year }
  retag_for(object, old_terms).map(retag => retag.terms.join(" "))
}

test new_tags {
  ["sea", "ship", "mug"], 1850   => "sea steam cup"
  ["mug", "beaker", "cup"], 1850 => "cup"
  ["ship", "mug"], none          => "ship cup"
  ["ship", "steam"], none        => none
  ["sea"], 1850                  => none
  [], 1850                       => none
}

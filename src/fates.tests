import ./samples { object_of }

// Nothing covers 1900 to 1949.
fn ship_made(earliest: Int?, latest: Int?) -> Decision {
  fate = Fate.split_by_date([
    Period { into: "sail", first: none, last: 1849 },
    Period { into: "motor", first: 1950, last: none },
    Period { into: "steam", first: 1850, last: 1899 },
  ])
  fate.decide(object_of("1", "", earliest, latest))
}

test ship_made {
  1849, 1849                       => :assign("sail")
  1850, 1899                       => :assign("steam")
  -500, -450                       => :assign("sail")
  none, 1849                       => :assign("sail")
  1950, none                       => :assign("motor")
  Int.max_value(), Int.max_value() => :assign("motor")
  1849, 1850                       => :ask_curator(:straddles)
  1899, 1900                       => :ask_curator(:straddles)
  1700, 2000                       => :ask_curator(:straddles)
  1860, none                       => :ask_curator(:straddles)
  none, 1860                       => :ask_curator(:straddles)
  1900, 1949                       => :ask_curator(:outside_periods)
  1870, 1860                       => :ask_curator(:reversed_dates)
  none, none                       => :ask_curator(:undated)
}

fn cup_of(materials: List<Text>) -> Decision {
  targets: List<(Text, TermId)> = [("zilver", "metal"), ("tin", "metal"), ("faïence", "ceramic")]
  fate =
    Fate.split_by_material(Materials { targets: Map.of_pairs(targets), ignored: Set.of(["verf"]) })
  fate.decide(Object { id: "1", version: 1, terms: [], materials })
}

test cup_of {
  ["zilver", "tin"]          => :assign("metal")
  ["verf", "tin"]            => :assign("metal")
  [" FAI\u{308}ENCE"]        => :assign("ceramic")
  ["Tin", "faïence"]         => :ask_curator(:mixed_materials)
  ["tin", "", "\u{a0}\t"]    => :assign("metal")
  ["aardewerk", "zilver"]    => :ask_curator(:unlisted_material)
  ["tin", "faience"]         => :ask_curator(:unlisted_material)
  ["hout", "tin", "faïence"] => :ask_curator(:mixed_materials)
  ["verf", " "]              => :ask_curator(:no_listed_material)
  ["hout"]                   => :ask_curator(:no_listed_material)
  []                         => :ask_curator(:no_listed_material)
}

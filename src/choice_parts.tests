test text_for {
  "sail", ["sail"]             => "sail"
  "x", ["sail"]                => "other:x"
  "other:x", ["other:x"]       => "other:x"
  "other:x", ["x"]             => "other:other:x"
  "x", ["other:x", "other: x"] => "other:  x"
}

test "a part of a choice reads back as its id, whatever the candidates are called" {
  ids: List<TermId> = ["x", "other:", "other:x", "other: x", "other:other:", "other:other:x"]
  for id in ids {
    for first in ids {
      for second in ids {
        expect Part(text_for(id, [first, second]), [first, second]).id() == id
      }
    }
  }
}

test in_order {
  ["z", "sail", "Z", "steam"], ["steam", "motor", "sail"] => ["steam", "sail", "Z", "z"]
  [], ["sail"] => []
}

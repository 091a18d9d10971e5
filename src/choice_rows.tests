import ./choice_files { choices_in, demo_revision, heading, outcome_of, problems_in }

fn outcome_of_row(row: Str) -> Text {
  outcome_of("object;term;version;choice\n{row}\n").trim_prefix(`1.csv, row 2, object `)
}

test outcome_of_row {
  "007;ships;3;sail"                           => "sail"
  "007;ships; 03 ;\" steam\u{a0};sail;steam\"" => "sail steam"
  "007;ships;3;sail;; "                        => "sail"
  "007;ships;4;sail"                           => "nothing"
  "007 ;ships;3;sail"                          => "nothing"
  "''007;ships;3;sail"                         => "nothing"
  ";mugs;drie;' \u{a0};more"                   => "nothing"
  "007;ships"                                  => "nothing"
  "' ;ships;3;sail"                            => `" ": its object is blank`
  "007;ships;;sail"                            => `"007": its version "" can't be read as a whole number`
  "007;ships;3.5;sail"                         => `"007": its version "3.5" can't be read as a whole number`
  "007;mugs;3;cups"                            => `"007": the revision doesn't split "mugs"`
  "007;sail;3;sail"                            => `"007": the revision doesn't split "sail"`
  "007;ships;3;ceramics"                       => `"007": "ceramics" isn't a candidate for ships`
  "007;ships;3;Sail"                           => `"007": "Sail" isn't a candidate for ships`
  "007;ships;3;\";\""                          => `"007": "" isn't a candidate for ships`
  "007;ships;3;sail;steam"                     => `"007": "steam" is beyond the last heading`
}

fn outcome_of_choice(choice: Str) -> Text { outcome_of_row("007;ships;3;{quoted(choice)}") }

test outcome_of_choice {
  "other:yards"                           => "yards"
  "other: \u{a0}yards ;steam;other:yards" => "steam yards"
  "other:steam; other:sail; sail"         => "sail steam"
  "other:é; other:z; other:Z; other:a b"  => "Z a b z é"
  "other:other:x"                         => "other:x"
  "sail; other: "                         => `"007": "other:" has no id after it`
  "other:yards; yards"                    => `"007": "yards" isn't a candidate for ships`
  "Other:yards"                           => `"007": "Other:yards" isn't a candidate for ships`
  "other :yards"                          => `"007": "other :yards" isn't a candidate for ships`
}

test "text that's exactly a candidate's id means that candidate" {
  revision = demo_revision.replace(`"sail"`, `"other:x"`).replace(`"steam"`, `"other:"`)
  (choice, ids) = each(
    ("other:x", "other:x"),
    ("other:other:x", "other:x"),
    ("other:", "other:"),
    ("other: x; other:x", "other:x x"),
  )
  file = "{heading}a,ships,1,{choice}"
  expect choices_in([file], revision).get("a", "ships", 1)?.join(" ") == ids
  expect choices_in([file, "{heading}a,ships,1,other: x"], revision) fails Invalid { .. }
}

test "rows may repeat a choice, or differ in their object, term or version" {
  expect problems_in([
    heading + "a,ships,1,sail;steam\na,ships,2,sail\nb,ships,1,sail\na,plates,1,ceramics",
    heading + "'a,ships,01,steam; sail; steam",
  ]).is_empty()
}

test "every bad row is reported, with the number that a spreadsheet shows" {
  first =
    "object,term,version,choice,note\na,ships,1,sail,\"two\nlines\"\n\nb,ships,x,stoom;sail;zeil"
  second = heading + "a,ships,1,sail\n'a,ships,01,steam\nc,ships,1,\"sail"
  expect problems_in([first, second]) == [
    "2.csv: it isn't valid CSV: a quote isn't closed, on line 4",
    `1.csv, row 2, object "a": its choice "sail" differs from "steam" in 2.csv, row 3`,
    `1.csv, row 4, object "b": its version "x" can't be read as a whole number; `
      + `"stoom" isn't a candidate for ships; "zeil" isn't a candidate for ships`,
    `2.csv, row 2, object "a": its choice "sail" differs from "steam" in 2.csv, row 3`,
    `2.csv, row 3, object "a": its choice "steam" differs from "sail" in 1.csv, row 2`,
  ]
}

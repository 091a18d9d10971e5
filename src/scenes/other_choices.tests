// Choices of a term outside the candidates, with `other:`.
import server/scenarios { CommandResult, Peers, checkpoint, run_command, write_file }
import ./helpers { choices_file, museum, set_up_shipyards, tags_of, with_catalog, write_choices }
import ./list_rows { filled_in, list_heading, plain_ship_terms, rows_of, versions_of }
import /src/samples { object_of, terms_of }

with scenarios
with Peers = museum()

test "how other: is written is checked before the catalog's settings are looked at" {
  with_catalog(() => {
    (rows, complaint) = each(
      ("NG-1,ships,3,other:shipyards\nNG-2,ships,1,steam; other: shipyards", "CATALOG_URL"),
      (
        "NG-1,ships,3,other:shipyards\nNG-7,ships,2,sail; other: ",
        `list.csv, row 3, object "NG-7": "other:" has no id after it`,
      ),
      ("NG-1,ships,3,other:shipyards; dredgers", `"dredgers" isn't a candidate for ships`),
    )
    write_choices("list.csv", [rows])
    run = run_command("CATALOG_URL= {each("plan", "apply")} revision.json --choices list.csv")
    expect run.exit_code == 2 and run.stdout == "" and run.stderr.contains(complaint)
  })
}

test "two rows agree if they mean the same terms" {
  with_catalog(() => {
    (second, complaint) = each(
      (choices_file(["NG-1,ships,3,sail; other:dredgers"]), "differs"),
      (
        "object;term;version;choice\r\n"
          + "NG-1;ships;3;\"other: shipyards;other:sail;other:shipyards\"\r\n",
        "CATALOG_URL",
      ),
    )
    write_choices("1.csv", ["NG-1,ships,3,sail; other:shipyards"])
    write_file("2.csv", second)
    command = each("plan", "apply")
    run = run_command("CATALOG_URL= {command} revision.json --choices 1.csv --choices 2.csv")
    expect run.exit_code == 2 and run.stdout == "" and run.stderr.contains(complaint)
  })
}

const choices_with_slips: List<Text> = [
  "a,ships,1,other:shipyards; steam; other: dredgers",
  "b,ships,1,other:shipyrds",
  "c,ships,1,other:werven; other:sail",
]

fn expect_refusal_of_filled(problems: [Text]) {
  since = checkpoint()
  stderr = "{problems.join("\n")}\nrevise: the choices are invalid\n"
  for command in ["plan", "apply"] {
    expect run_command("{command} revision.json --choices filled.csv")
      == CommandResult { exit_code: 2, stderr }
  }

  expect since.outgoing_calls("POST").is_empty()
}

const is_unknown = "isn't in the vocabulary, and the revision doesn't create it"

test "every row with an unknown id is reported, current or not, before any write" {
  with_catalog(() => {
    set_up_shipyards()
    if each(false, true) {
      Peers.curate(:retitle("b", "Werf"))
      Peers.curate(:delete("c"))
    }

    write_choices("filled.csv", choices_with_slips)
    expect_refusal_of_filled([
      `filled.csv, row 3, object "b": "shipyrds" ` + is_unknown,
      `filled.csv, row 4, object "c": "werven" ` + is_unknown,
    ])
  })
}

test "a curator can choose a term in the vocabulary, or one that the revision creates" {
  with_catalog(() => {
    set_up_shipyards()
    corrected = choices_with_slips.map(
      row => row.replace("shipyrds", "shipyards").replace("werven", "shipyards")
    )
    write_choices("filled.csv", corrected)
    Peers.curate(:retitle("c", "Werf"))

    since = checkpoint()
    expect run_command("plan revision.json --choices filled.csv") == CommandResult {
      stdout: """
        create dredgers (baggerschepen / dredgers), at the top
        retag ships: 0 to sail, 1 to steam, 1 to dredgers, 2 to shipyards, 1 for a curator
        choices for ships: 2 current, 1 out of date, 0 not found

        """,
    }

    expect since.outgoing_calls("POST").is_empty()

    first = run_command("apply revision.json --choices filled.csv")
    expect first.exit_code == 1 and versions_of(first) == ["c ships 2"]
    row = rows_of(first)[0]
    expect row.reason
      == "its date range straddles the split; changed since this was chosen: sail; other:shipyards"
    expect row.candidates == plain_ship_terms
    expect tags_of("a") == "steam dredgers shipyards" and tags_of("b") == "shipyards"

    write_file("second.csv", filled_in(first, ["sail; other:shipyards"]))
    last = run_command("apply revision.json --choices filled.csv --choices second.csv")
    expect last.exit_code == 0 and last.stdout == "{list_heading}\n"
    expect tags_of("c") == "sail shipyards" and not Peers.is_live("ships")
  })
}

test "plan gives other terms by code point, and only those that an object would get" {
  with_catalog(() => {
    set_up_shipyards()
    for term in terms_of("\u{1f6a2} \u{fffc} Zuiderzee") { Peers.terms[term.id] = term }
    write_choices("filled.csv", [
      "a,ships,1,other:\u{1f6a2}; other:dredgers",
      "b,ships,1,other:\u{fffc}; other:Zuiderzee",
      "c,ships,0,other:shipyards",
      "z,ships,1,other:shipyards",
    ])
    expect run_command("plan revision.json --choices filled.csv").stdout.lines()[1]
      == "retag ships: 0 to sail, 0 to steam, 1 to Zuiderzee, 1 to dredgers, 1 to \u{fffc}, "
        + "1 to \u{1f6a2}, 1 for a curator"
  })
}

test "a current choice of a term that's retired, or is to be, is refused before any write" {
  with_catalog(() => {
    Peers.curate(:retire("tankards"))
    for id in ["a", "b", "c", "d"] { Peers.put_object(object_of(id, "ships")) }
    write_choices("filled.csv", [
      "a,ships,1,other:werven; other:tankards",
      "b,ships,1,sail; other:mugs",
      "c,ships,1,other:ships",
      "d,ships,1,other:plates",
    ])
    expect_refusal_of_filled([
      `filled.csv, row 2, object "a": "tankards" is retired; "werven" ` + is_unknown,
      `filled.csv, row 3, object "b": "mugs" is to be retired by the revision`,
      `filled.csv, row 4, object "c": "ships" is to be retired by the revision`,
      `filled.csv, row 5, object "d": "plates" is to be retired by the revision`,
    ])
  })
}

test "a row may name a term that's retired, or is to be, while it isn't current" {
  with_catalog(() => {
    Peers.curate(:retire("tankards"))
    Peers.put_object(object_of("a", "ships"))
    Peers.put_object(object_of("b", "places"))
    id = each("tankards", "mugs", "ships")
    write_choices("filled.csv", ["a,ships,0,other:{id}", "b,ships,1,other:{id}"])
    expect run_command("plan revision.json --choices filled.csv").exit_code == 0
    run = run_command("apply revision.json --choices filled.csv")
    expect run.exit_code == 1 and versions_of(run) == ["a ships 1"]
    expect tags_of("a") == "ships" and tags_of("b") == "places"
  })
}

test "a row is reported for a new term that a curator has since retired" {
  with_catalog(() => {
    set_up_shipyards()
    expect run_command("apply revision.json").exit_code == 1
    Peers.curate(:retire("dredgers"))
    write_choices("filled.csv", ["a,ships,1,other:dredgers"])
    expect_refusal_of_filled([`filled.csv, row 2, object "a": "dredgers" is retired`])
  })
}

fn stopped_by_choice(problem: Str) -> Text {
  "revise: a choice can't be used, so run this again to see its row: {problem}\n"
}

test "no object is given a chosen term that a curator has just retired" {
  with_catalog(() => {
    set_up_shipyards()
    write_choices("filled.csv", ["a,ships,1,sail; other:shipyards"])
    Peers.edits = [(each("create", "objects", "retag"), :retire("shipyards"))]
    run = run_command("apply revision.json --choices filled.csv")
    expect run.exit_code == 2 and run.stdout == "" and tags_of("a") == "ships"
    expect run.stderr.ends_with(stopped_by_choice(`"shipyards" is retired`))
    expect_refusal_of_filled([`filled.csv, row 2, object "a": "shipyards" is retired`])
  })
}

test "no object is given a chosen old term because search missed it at first" {
  with_catalog(() => {
    Peers.lag_for(1)
    Peers.put_object(object_of("a", "plates"))

    // By the time that plates is swept, the run itself has retired mugs.
    (id, problem) =
      each(("mugs", `"mugs" is retired`), ("plates", `"plates" is to be retired by the revision`))
    write_choices("filled.csv", ["a,plates,1,other:{id}"])
    run = run_command("apply revision.json --choices filled.csv")
    expect run.exit_code == 2 and run.stdout == "" and tags_of("a") == "plates"
    expect run.stderr.ends_with(stopped_by_choice(problem))
  })
}

// The curators' round trip, from the list to their choices and back.
import server/scenarios { CommandResult, Peers, checkpoint, run_command, write_file }
import ./helpers {
  add_mugs, add_plate, choices_file, mugs_merge, museum, revision_of, set_up, set_up_ships_and_mugs,
  ships_split, tags_of, with_catalog, write_choices,
}
import ./list_rows {
  ListRow, filled_in, list_heading, new_ship_terms, plain_ship_terms, rows_of, versions_of,
}
import /src/objects { Object }
import /src/samples { object_of, term_of }

with scenarios
with Peers = museum()

test "a listed version counts the run's own retag, with no need for another sweep" {
  with_catalog(() => {
    // Each of these is swept after ships.
    Peers.put_object(object_of("a", "ships {each("mugs", "plates")}", 1840, 1860, "tin"))
    Peers.version_step = 10
    run = run_command("apply revision.json --sweeps 1")
    expect run.exit_code == 1 and versions_of(run) == ["a ships 11"]
  })
}

test "a listed version counts a retag that was made for a later term" {
  with_catalog(() => {
    add_mugs(1)
    Peers.put_object(object_of("a", "ships"))
    Peers.put_object(object_of("b", "plates", materials: "tin"))

    // By then ships has been swept, and plates hasn't.
    Peers.edits = [("retag", :tag("a", "plates")), ("retire", :set_material("a", "tin"))]
    if each(false, true) {
      expect run_command("apply revision.json --sweeps 1").exit_code == 3
    }

    run = run_command("apply revision.json")
    expect tags_of("a") == "ships metalware"
    expect run.exit_code == 1 and versions_of(run) == ["a ships 4"]
  })
}

test "a version that a spreadsheet would round is marked as text" {
  with_catalog(() => {
    Peers.put_object(Object { ..object_of("a", "ships"), version: 1_799_000_000_000 })
    expect versions_of(run_command("apply revision.json")) == ["a ships '1799000000001"]
  })
}

fn round_trip_revision() -> Text {
  plates_split = `
    {"term": "plates", "by_material": [
      {"into": "metalware", "materials": ["zilver"]},
      {"into": "ceramics", "materials": ["porselein"]}
    ]}
    `
  revision_of(merge: [mugs_merge], split: [ships_split, plates_split])
}

const first_choices = """
  choice;object;version;term;note
  sail;a;11;ships;
  steam;'007;1;ships;
  "ceramics; metalware";'007;1;plates;silver mount
  sail;c;1;ships;
  sail;d;1;ships;
  ;e;1;ships;ask the library
  sail;z;1;ships;

  """

test "curators' choices come back from the filled-in list" {
  with_catalog(() => {
    set_up(round_trip_revision(), "mugs cups ships sail steam plates metalware ceramics")
    Peers.put_object(object_of("a", "ships mugs", 1840, 1860))
    Peers.put_object(object_of("007", "ships plates", 1840, 1860, "porselein zilver"))
    for id in ["c", "d"] { Peers.put_object(object_of(id, "ships", 1840, 1860)) }
    Peers.put_object(object_of("e", "ships"))
    Peers.version_step = 10

    fresh = run_command("apply revision.json")
    expect fresh.exit_code == 1 and not Peers.is_live("mugs")
    expect fresh.stdout.lines()[0] == list_heading
    expect rows_of(fresh).all(row => row.choice == "")
    expect versions_of(fresh)
      == ["a ships 11", "'007 ships 1", "c ships 1", "d ships 1", "e ships 1", "'007 plates 1"]

    Peers.curate(:retitle("c", "Rede van Texel"))
    Peers.curate(:redate("d", 1855, 1860))
    write_file("first.csv", "\u{feff}" + first_choices.replace("\n", "\r\n"))

    before_plan = checkpoint()
    expect run_command("plan revision.json --choices first.csv") == CommandResult {
      stdout: """
        retag mugs: 0 to cups
        retag ships: 1 to sail, 2 to steam, 2 for a curator
        choices for ships: 2 current, 2 out of date, 1 not found
        retag plates: 1 to metalware, 1 to ceramics
        choices for plates: 1 current, 0 out of date, 0 not found

        """,
    }

    expect before_plan.outgoing_calls("POST").is_empty()

    first = run_command("apply revision.json --choices first.csv")
    expect first.exit_code == 1 and not Peers.is_live("plates")
    expect ["a", "007", "d"].map(id => tags_of(id))
      == ["sail cups", "steam metalware ceramics", "steam"]
    expect rows_of(first) == [
      ListRow {
        object: "c",
        title: "Rede van Texel",
        earliest: "1840",
        latest: "1860",
        term: "ships",
        reason: "its date range straddles the split; changed since this was chosen: sail",
        candidates: plain_ship_terms,
        version: "11",
      },
      ListRow {
        object: "e",
        term: "ships",
        reason: "it has no date",
        candidates: plain_ship_terms,
        version: "1",
      },
    ]

    since = checkpoint()
    again = run_command("apply revision.json --choices first.csv")
    expect again.exit_code == 1 and again.stdout == first.stdout
    expect since.outgoing_calls("POST").is_empty()

    amended = round_trip_revision().replace("1849", "1860").replace("1850", "1861")
    write_file("revision.json", amended)
    write_file("second.csv", filled_in(again, ["steam", "sail"]))
    last = run_command("apply revision.json --choices first.csv --choices second.csv")
    expect last.exit_code == 0 and last.stdout == "{list_heading}\n"
    expect tags_of("c") == "steam" and tags_of("e") == "sail" and not Peers.is_live("ships")
  })
}

test "plan counts an object once, and keeps no term for a child that choices will retire" {
  with_catalog(() => {
    Peers.terms["plates"] = term_of("plates<ships")
    add_plate("a", ["hout"])
    write_choices("list.csv", [
      "a,plates,0,metalware", "a,plates,1,ceramics", "z,plates,1,ceramics", "z,plates,2,ceramics",
      "a,ships,1,",
    ])
    expect run_command("plan revision.json --choices list.csv --choices list.csv").stdout
        .lines()[5..]
      == [
        "retag ships: 0 to sail, 0 to steam",
        "retag plates: 0 to metalware, 1 to ceramics",
        "unlisted in plates: hout (1)",
        "choices for plates: 1 current, 0 out of date, 1 not found",
      ]
  })
}

test "faulty choices are refused, before the catalog's settings are looked at" {
  with_catalog(() => {
    write_choices("first.csv", ["'1923-4,ships,3,sail"])
    (list, problems) = each(
      (
        "\u{feff}choice;object;version;term\r\nsail;NG-1;3;ships\r\ncups;BK-2;1;mugs\r\n"
          + "\"sail; stoom\";NG-3;4;ships\r\n",
        """
          list.csv, row 3, object "BK-2": the revision doesn't split "mugs"
          list.csv, row 4, object "NG-3": "stoom" isn't a candidate for ships
          """,
      ),
      (
        "object,title,term,choice\nNG-1,Fluitschip,ships,sail\n",
        `list.csv: it has no column "version"`,
      ),
      (
        choices_file(["NG-1,ships,,", "NG-2,ships,drie,steam"]),
        `list.csv, row 3, object "NG-2": its version "drie" can't be read as a whole number`,
      ),
      (
        "object;term;version;choice\n1923-4;ships;3;steam\n",
        """
          first.csv, row 2, object "1923-4": its choice "sail" differs from "steam" in list.csv, row 2
          list.csv, row 2, object "1923-4": its choice "steam" differs from "sail" in first.csv, row 2
          """,
      ),
    )
    write_file("list.csv", list)
    command = each("plan", "apply")
    expect run_command(
      "CATALOG_URL= {command} revision.json --choices first.csv --choices list.csv"
    ) == CommandResult { exit_code: 2, stderr: "{problems}\nrevise: the choices are invalid\n" }
  })
}

test "a marked heading counts as a repeat, and all of a row's faults are given in one line" {
  with_catalog(() => {
    set_up_ships_and_mugs()
    (list, problem) = each(
      (
        "object;term;version;choice;'choice\r\nNG-3;ships;1;sail;steam\r\n",
        `list.csv: it has more than one column "choice"`,
      ),
      (
        choices_file(["NG-1,mugs,x,',steam", ",ships,v2,stoom; other:,steam"]),
        `list.csv, row 3, object "": its object is blank; `
          + `its version "v2" can't be read as a whole number; "stoom" isn't a candidate for ships; `
          + `"other:" has no id after it; "steam" is beyond the last heading`,
      ),
    )
    write_file("list.csv", list)
    expect run_command("CATALOG_URL= {each("plan", "apply")} revision.json --choices list.csv")
      == CommandResult { exit_code: 2, stderr: "{problem}\nrevise: the choices are invalid\n" }
  })
}

test "a choice that begins with an id's own apostrophe needs a second one" {
  with_catalog(() => {
    split = ships_split.replace("sail", "'s-Gravenhage")
    set_up(
      revision_of(merge: [mugs_merge], split: [split]),
      "ships sail steam mugs cups 's-Gravenhage",
    )
    Peers.put_object(object_of("a", "ships", 1840, 1860))

    write_choices("list.csv", ["a,ships,1,'s-Gravenhage; steam"])
    since = checkpoint()
    run = run_command("apply revision.json --choices list.csv")
    expect run.exit_code == 2 and run.stderr.contains(`"s-Gravenhage" isn't a candidate for ships`)
    expect since.outgoing_calls("POST").is_empty()

    choice = each("''s-Gravenhage; steam", "steam; 's-Gravenhage")
    write_choices("list.csv", ["a,ships,1,{choice}"])
    expect run_command("apply revision.json --choices list.csv").exit_code == 0
    expect tags_of("a") == "'s-Gravenhage steam"
  })
}

test "a second term that has slipped into a column with no name isn't lost" {
  with_catalog(() => {
    set_up_ships_and_mugs()
    (list, complaint) = each(
      (
        "object,term,version,choice,\nNG-1,ships,3,sail,\nNG-3,ships,1,sail,steam\n",
        `list.csv, row 3, object "NG-3": "steam" is under a blank heading`,
      ),
      (
        "\u{feff}{list_heading.replace(",", ";")};;\r\n"
          + "NG-3;Gezicht op het IJ;1840;1860;;ships;its date range straddles the split;"
          + "\"{new_ship_terms}\";1;sail;;steam\r\n",
        `list.csv, row 2, object "NG-3": "steam" is under a blank heading`,
      ),
      (
        "object,term,version,choice, ,notes\nNG-1,ships,3,sail,,checked\n"
          + "NG-7,ships,2,sail,other:harbours,checked\n",
        `list.csv, row 3, object "NG-7": "other:harbours" is under a blank heading`,
      ),
      (
        ",object,term,version,choice,notes,,\n1,NG-1,ships,3,sail,checked, ,\n"
          + "2,NG-2,ships,1,,,later,\n3,NG-3,ships,1,sail; steam\n",
        "CATALOG_URL",
      ),
    )
    write_file("list.csv", list)
    run = run_command("CATALOG_URL= {each("plan", "apply")} revision.json --choices list.csv")
    expect run.exit_code == 2 and run.stdout == "" and run.stderr.contains(complaint)
  })
}

test "a file that can't be read doesn't hide what's wrong with the others" {
  with_catalog(() => {
    write_file("latin.csv", concat(["object,term,version,choice\nfa", [0xef], "ence,ships,1,sail"]))
    write_choices("list.csv", ["a\u{1b},ships,1,zeil"])
    expect run_command(
      "apply revision.json --choices gone.csv --choices latin.csv --choices list.csv"
    )
      == CommandResult {
        exit_code: 2,
        stderr: """
          "gone.csv": no such file or folder
          latin.csv: it isn't UTF-8
          list.csv, row 2, object "a\u{fffd}": "zeil" isn't a candidate for ships
          revise: the choices are invalid

          """,
      }
  })
}

// Which objects the list has, and what's in its cells.
import server/scenarios { Peers, run_command, write_file }
import ./helpers {
  demo_revision, mugs_merge, museum, revision_of, set_up_ships_and_mugs, tags_of, with_catalog,
}
import ./list_rows {
  ListRow, listed_objects, new_ship_terms, plain_ship_terms, reasons_of, rows_of, versions_of,
}
import /src/objects { Object }
import /src/samples { object_of, term_of }

with scenarios
with Peers = museum()

test "the objects that need a choice are listed, and each old term's state is given" {
  with_catalog(() => {
    Peers.put_object(object_of("fluit", "ships", 1640, 1660))
    Peers.put_object(Object {
      ..object_of("dish", "ships plates", 1840, 1860, "tin faience"),
      title: "Schotel, blauw",
    })

    plate_terms =
      "metalware (metalware (nl) / metalware (en)); ceramics (ceramics (nl) / ceramics (en))"
    for_ships = ListRow {
      object: "dish",
      title: "Schotel, blauw",
      earliest: "1840",
      latest: "1860",
      materials: "tin; faience",
      term: "ships",
      reason: "its date range straddles the split",
      candidates: new_ship_terms,
      version: "1",
    }

    for_plates = ListRow {
      ..for_ships,
      term: "plates",
      reason: "its materials lead to different terms",
      candidates: plate_terms,
    }

    run = run_command("apply revision.json")
    expect run.exit_code == 1 and rows_of(run) == [for_ships, for_plates]
    expect run.stderr == """
      create sail (zeilschepen / sailing ships), under transport
      create steam (stoomschepen / steamships), under transport
      put harbours under places
      put tankards under cups
      sweep 1
      retag ships: 1 of 1 confirmed
      retire mugs
      sweep 2
      ships: kept until a curator chooses for 1 object
      mugs: retired
      plates: kept until a curator chooses for 1 object

      """
  })
}

test "a title can't run in a spreadsheet or a terminal" {
  with_catalog(() => {
    Peers.put_object(Object { ..object_of("x", "ships"), title: "=A1\u{1b}c" })
    expect rows_of(run_command("apply revision.json"))[0] == ListRow {
      object: "x",
      title: "'=A1\u{fffd}c",
      term: "ships",
      reason: "it has no date",
      candidates: new_ship_terms,
      version: "1",
    }
  })
}

test "ids that a spreadsheet would read as numbers or dates are marked as text" {
  with_catalog(() => {
    id: Str = each("11E1", "1.10", "007", "3-4")
    write_file("revision.json", demo_revision.replace(`"ships"`, "\"{id}\""))
    Peers.terms[id] = term_of(id)
    Peers.put_object(object_of(id, id, -50, 1900))
    expect rows_of(run_command("apply revision.json"))[0] == ListRow {
      object: "'{id}",
      earliest: "-50",
      latest: "1900",
      term: "'{id}",
      reason: "its date range straddles the split",
      candidates: new_ship_terms,
      version: "1",
    }
  })
}

test "each cell is marked or not by its own column" {
  with_catalog(() => {
    set_up_ships_and_mugs()
    Peers.put_object(Object {
      ..object_of("007", "ships", none, -50, "tin hout"),
      title: "=A1",
      earliest: :unreadable("1840-5"),
    })

    run = run_command("apply revision.json")
    row = ListRow {
      object: "'007",
      title: "'=A1",
      earliest: "'1840-5",
      latest: "-50",
      materials: "tin; hout",
      term: "ships",
      reason: "its date can't be read",
      candidates: plain_ship_terms,
      version: "1",
    }

    expect run.exit_code == 1 and rows_of(run) == [row]
  })
}

test "two periods with one term can be straddled, and give that candidate once" {
  with_catalog(() => {
    set_up_ships_and_mugs()
    split = `
      {"term": "ships", "by_date": [
        {"into": "sail", "through": 1799},
        {"into": "sail", "from": 1800, "through": 1849},
        {"into": "steam", "from": 1850}
      ]}
      `
    write_file("revision.json", revision_of(merge: [mugs_merge], split: [split]))
    Peers.put_object(object_of("a", "ships", 1790, 1810))
    Peers.put_object(object_of("b", "ships", 1800, 1810))
    expect run_command("plan revision.json").stdout
      .lines()
      .has("retag ships: 1 to sail, 0 to steam, 1 for a curator")

    run = run_command("apply revision.json")
    expect run.exit_code == 1 and tags_of("b") == "sail"
    expect reasons_of(run) == ["a: its date range straddles the split"]
    expect rows_of(run)[0].candidates == plain_ship_terms
  })
}

test "an id that starts with an apostrophe gets a second one" {
  with_catalog(() => {
    write_file("revision.json", demo_revision.replace(`"ships"`, `"'t-schip"`))
    Peers.terms["'t-schip"] = term_of("'t-schip")
    Peers.put_object(object_of("'s-1", "'t-schip"))
    expect versions_of(run_command("apply revision.json")) == ["''s-1 ''t-schip 1"]
  })
}

test "the list is right even if one object takes another's place during a sweep" {
  with_catalog(() => {
    for id in ["a", "b"] { Peers.put_object(object_of(id, "ships")) }
    Peers.put_object(object_of("c", "places"))

    // The first sweep sees a and c, and the count is 2 both before and after it.
    Peers.edits = [("objects", :tag("c", "ships")), ("objects", :untag("a", "ships"))]
    run = run_command("apply revision.json --batch 1")
    expect run.exit_code == 1 and listed_objects(run) == ["b", "c"]
  })
}

test "the list has an object that was tagged while other terms were being swept" {
  with_catalog(() => {
    Peers.put_object(object_of("a", "ships"))
    Peers.put_object(object_of("b", "places"))
    Peers.edits = [("retire", :tag("b", "ships"))]
    expect listed_objects(run_command("apply revision.json")) == ["a", "b"]
  })
}

test "the list has an object that was given a term that's kept for its children" {
  with_catalog(() => {
    Peers.terms["ferries"] = term_of("ferries<ships")
    Peers.put_object(object_of("late", "places"))
    Peers.edits = [("retire", :tag("late", "ships"))]
    run = run_command("apply revision.json")
    expect run.exit_code == 1 and listed_objects(run) == ["late"]
  })
}

test "an object isn't listed once a curator has taken the term's last tag off it" {
  with_catalog(() => {
    Peers.put_object(object_of("clipper", "ships", 1840, 1860))
    if each(false, true) { Peers.terms["ferries"] = term_of("ferries<ships") }

    Peers.edits = [("objects", :tag("clipper", "sail")), ("usage", :untag("clipper", "ships"))]
    run = run_command("apply revision.json")
    expect run.exit_code == if Peers.is_live("ships") { 1 } else { 0 }
    expect listed_objects(run).is_empty()
  })
}

test "an object that has lost the term can't stand in for one that search misses" {
  with_catalog(() => {
    Peers.put_object(object_of("chosen", "ships"))
    Peers.put_object(object_of("missed", "places"))
    Peers.lag_for(1)
    Peers.edits = [("terms", :untag("chosen", "ships")), ("create", :tag("missed", "ships"))]

    // Search gives one undated object, and the count is 1, but they aren't the same object.
    lagging = run_command("apply revision.json --sweeps 1")
    expect lagging.exit_code == 3 and listed_objects(lagging).is_empty()

    caught_up = run_command("apply revision.json")
    expect caught_up.exit_code == 1 and listed_objects(caught_up) == ["missed"]
  })
}

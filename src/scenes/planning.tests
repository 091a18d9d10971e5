// What `plan` shows, and the revisions, settings and options that are refused.
import server/scenarios { CommandResult, Peers, checkpoint, run_command, write_file }
import ./helpers { add_mugs, demo_revision, failed, mugs_merge, museum, revision_of, with_catalog }
import /src/samples { creating, object_of, term_of, terms_of }

with scenarios
with Peers = museum()

test "plan shows the steps, and changes nothing" {
  with_catalog(() => {
    add_mugs(3)
    Peers.unindexed = ["mug2"]
    Peers.put_object(object_of("fluit", "ships plates", 1640, 1660))
    Peers.terms["saucers"] = term_of("saucers<plates")
    since = checkpoint()
    expect run_command("plan revision.json") == CommandResult {
      stdout: """
        create sail (zeilschepen / sailing ships), under transport
        create steam (stoomschepen / steamships), under transport
        put harbours under places
        put tankards under cups
        retag mugs: 2 to cups, 1 not found by search
        retag ships: 1 to sail, 0 to steam
        retag plates: 0 to metalware, 0 to ceramics, 1 for a curator
        keep plates, unless these are moved: saucers

        """,
    }

    expect since.outgoing_calls("POST").is_empty()
  })
}

test "plan warns of a term that's kept for an old term below it" {
  with_catalog(() => {
    Peers.terms["plates"] = term_of("plates<ships")
    expect not run_command("plan revision.json").stdout.contains("keep")

    Peers.put_object(object_of("dish", "plates", materials: "hout"))
    expect run_command("plan revision.json").stdout
      .contains("keep ships, unless these are moved: plates")
  })
}

test "a revision that can't be used is refused" {
  with_catalog(() => {
    expect run_command("plan bad.json") == failed(2, `"bad.json": no such file or folder`)

    write_file("bad.json", `{"move": [{"term": "cups"}, {"term": "cups"}]}`)
    expect run_command("plan bad.json")
      == failed(2, "the revision is invalid: cups is changed more than once")

    write_file(
      "bad.json",
      `{"move": [{"term": "tankards"}, {"term": "ships", "parent": "harbours"}]}`,
    )
    cycle = "putting ships under harbours would make it its own ancestor"
    expect run_command("plan bad.json")
      == failed(2, "the revision doesn't fit the catalog: {cycle}")
  })
}

test "chained merges and overlapping periods are refused, even with no catalog" {
  with_catalog(() => {
    overlapping = `
      {"term": "ships", "by_date": [{"into": "steam", "from": 1850}, {"into": "sail", "through": 1850}]}
      `
    (revision, reason) = each(
      (revision_of(merge: [mugs_merge, `{"term": "cups", "into": "beakers"}`]), "retired"),
      (revision_of(split: [overlapping]), "overlap"),
    )
    write_file("revision.json", revision)
    run = run_command("CATALOG_URL= {each("plan", "apply")} revision.json")
    expect run.exit_code == 2 and run.stdout == "" and run.stderr.contains(reason)
  })
}

test "a faulty ignore is refused, even with no catalog" {
  with_catalog(() => {
    (from, to, reason) = each(
      (`["verf"]`, `["verf", " Zilver"]`, "twice"),
      (`["verf"]`, `["verf", "glazuur", "VERF "]`, "twice"),
      (`["verf"]`, `["verf", " "]`, "blank"),
      (`"by_date"`, `"ignore": ["verf"], "by_date"`, "ignore"),
    )
    write_file("revision.json", demo_revision.replace(from, to))
    run = run_command("CATALOG_URL= {each("plan", "apply")} revision.json")
    expect run.exit_code == 2 and run.stdout == "" and run.stderr.contains(reason)
  })
}

test "a cycle of new terms is named as a cycle, and a missing parent as missing" {
  with_catalog(() => {
    (outline, message) = each(
      ("sail<sail", "putting sail under sail would make it its own ancestor"),
      (
        "yachts<sail sail<steam steam<sail",
        "putting steam under sail would make it its own ancestor",
      ),
      ("yachts<sail sail<shps", "the catalog has no term shps"),
    )
    write_file("revision.json", creating(terms_of(outline)))
    since = checkpoint()
    expect run_command("{each("plan", "apply")} revision.json")
      == failed(2, "the revision doesn't fit the catalog: {message}")
    expect since.outgoing_calls("POST").is_empty()
  })
}

test "a catalog that can't be used is reported" {
  with_catalog(() => {
    no_token = run_command("CATALOG_TOKEN= plan revision.json")
    expect no_token.exit_code == 2 and no_token.stderr.contains("CATALOG_TOKEN")

    wrong_token = run_command("CATALOG_TOKEN=wrong plan revision.json")
    expect wrong_token.exit_code == 3 and wrong_token.stderr.contains("401")

    Peers.terms["cups"] = term_of("cups<cups")
    cyclic = run_command("plan revision.json")
    expect cyclic.exit_code == 3 and cyclic.stderr.contains("terms don't form a tree")
  })
}

test "the options are explained and checked" {
  with_catalog(() => {
    expect run_command("apply --help").stdout.contains("stop after this many sweeps")
    for option in ["--batch=0", "--sweeps=0", "--pause=-1s"] {
      expect run_command("apply revision.json {option}").exit_code == 2
    }

    add_mugs(2)
    expect run_command("apply revision.json --batch {Int.max_value()}").exit_code == 0
  })
}

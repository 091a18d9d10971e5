// These tests run the real main against a fake catalog, on a simulated network and clock.
import server/scenarios {
  CommandResult, Peers, checkpoint, peer_address, run_command, set_peer, write_file,
}
import ./fake_catalog { FakeCatalog }
import ./samples { term_of, terms_of }

const demo_revision: Str = embed "../demo/revision.json"

fn museum() -> FakeCatalog {
  terms = terms_of(
    "places transport ships<transport harbours<ships cups mugs tankards<mugs plates metalware ceramics"
  )
  FakeCatalog(terms)
}

with scenarios
with Peers = museum()

fn with_catalog(story: fn()) {
  settings: [Str] = ["CATALOG_URL={peer_address("catalog")}", "CATALOG_TOKEN=placeholder"]
  scenarios.run(
    main,
    autostart: false,
    settings: settings,
    files: [("revision.json", demo_revision)],
    story,
  )
}

// ## Planning

test "plan shows the steps, and changes nothing" {
  with_catalog(() => {
    since = checkpoint()
    expect run_command("plan revision.json") == CommandResult {
      stdout: """
        create sail (zeilschepen / sailing ships), under transport
        create steam (stoomschepen / steamships), under transport
        put harbours under places
        put tankards under cups

        """,
    }

    expect since.outgoing_calls("POST").is_empty()
  })
}

fn failed(exit_code: u8, message: Str) -> CommandResult {
  CommandResult { exit_code, stderr: "revise: {message}\n" }
}

test "a revision that can't be used is refused" {
  with_catalog(() => {
    expect run_command("plan bad.json") == failed(2, `"bad.json": no such file or folder`)

    write_file("bad.json", `{"move": [{"term": "cups"}, {"term": "cups"}]}`)
    expect run_command("plan bad.json")
      == failed(2, "the revision is invalid: cups is changed more than once")

    write_file(
      "bad.json",
      `{"move": [{"term": "tankards"}, {"term": "ships", "parent": "harbours"}]}`,
    )
    cycle = "putting ships under harbours would make it its own ancestor"
    expect run_command("plan bad.json")
      == failed(2, "the revision doesn't fit the catalog: {cycle}")
  })
}

test "a catalog that can't be used is reported" {
  with_catalog(() => {
    no_token = run_command("CATALOG_TOKEN= plan revision.json")
    expect no_token.exit_code == 2 and no_token.stderr.contains("CATALOG_TOKEN")

    wrong_token = run_command("CATALOG_TOKEN=wrong plan revision.json")
    expect wrong_token.exit_code == 3 and wrong_token.stderr.contains("401")

    Peers.terms["cups"] = term_of("cups<cups")
    cyclic = run_command("plan revision.json")
    expect cyclic.exit_code == 3 and cyclic.stderr.contains("terms don't form a tree")
  })
}

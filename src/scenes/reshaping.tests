// Creating and moving terms.
import server/scenarios { Peers, checkpoint, run_command }
import ./helpers { failed, museum, parent_of, with_catalog }
import /src/samples { term_of }

with scenarios
with Peers = museum()

test "terms are created and moved" {
  with_catalog(() => {
    expect run_command("apply revision.json").exit_code == 0
    expect Peers.terms["sail"].nl == "zeilschepen" and Peers.terms["sail"].en == "sailing ships"
    expect ["sail", "steam", "harbours", "tankards"].map(id => parent_of(id))
      == ["transport", "transport", "places", "cups"]

    since = checkpoint()
    expect run_command("apply revision.json").exit_code == 0
    expect since.outgoing_calls("POST").is_empty()
  })
}

test "nothing is written if a later step wouldn't fit" {
  with_catalog(() => {
    Peers.terms["places"] = term_of("places<harbours")
    since = checkpoint()
    expect run_command("apply revision.json").exit_code == 2
    expect since.outgoing_calls("POST").is_empty()
  })
}

test "a curator's move at the last moment can't combine with ours into a cycle" {
  with_catalog(() => {
    Peers.edits.push(("move", :put_term(term_of("places<harbours"))))
    run = run_command("apply revision.json")
    expect run.exit_code == 2 and run.stderr.contains("its own ancestor")
    expect parent_of("harbours") == "ships"
  })
}

test "a child that a curator adds to a merged term follows it" {
  with_catalog(() => {
    Peers.edits.push(("move", :put_term(term_of("steins<mugs"))))
    expect run_command("apply revision.json").exit_code == 0
    expect parent_of("steins") == "cups"
  })
}

test "it gives up if the vocabulary changes before every write" {
  with_catalog(() => {
    for _ in 0..30 { Peers.edits.push(("create", :put_term(term_of("people")))) }
    expect run_command("apply revision.json") == failed(
      3,
      "stopped, and safe to run again: other edits got in the way of 20 writes in a row",
    )
  })
}

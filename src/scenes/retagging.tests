// Retagging objects in batches, while curators edit them and search lags.
import server/scenarios { Peers, checkpoint, run_command }
import ./helpers { PageSize, add_mugs, museum, set_up_ships_and_mugs, tags_of, with_catalog }
import /src/samples { object_of, term_of }
import /src/tree { Term }

with scenarios
with Peers = museum()

test "objects are retagged by merge, date and material" {
  with_catalog(() => {
    Peers.put_object(object_of("print", "ships harbours", 1780, 1849))
    Peers.put_object(object_of("souvenir", "mugs ships plates", 1900, 1910, "Tin verf"))
    expect run_command("apply revision.json").exit_code == 0
    expect tags_of("print") == "sail harbours" and tags_of("souvenir") == "cups steam metalware"
  })
}

test "objects are retagged in batches" {
  with_catalog(() => {
    add_mugs(7)
    since = checkpoint()
    expect run_command("apply revision.json --batch 3").exit_code == 0
    expect since.outgoing_calls("POST /objects/retag").size == 3
    expect Peers.users_of("cups").size == 7
  })
}

test "an object that slips between two pages is found by the next sweep" {
  with_catalog(() => {
    add_mugs(4)
    Peers.edits = [("objects", :tag("mug0", "places")), ("objects", :untag("mug0", "mugs"))]
    run = run_command("apply revision.json --batch 2")
    expect run.exit_code == 0 and run.stderr.contains("sweep 2")
    expect ["mug0", "mug1", "mug2", "mug3"].map(id => tags_of(id))
      == ["places", "cups", "cups", "cups"]
  })
}

test "a curator's edit just before a batch is kept, and decides the split" {
  with_catalog(() => {
    Peers.put_object(object_of("model", "ships", 1800, 1810))
    Peers.edits = [("retag", :redate("model", 1900, 1910)), ("retag", :tag("model", "harbours"))]
    expect run_command("apply revision.json").exit_code == 0
    expect tags_of("model") == "steam harbours"
  })
}

test "no object is given a term that a curator has just retired" {
  with_catalog(() => {
    Peers.put_object(object_of("dish", "plates", materials: "tin"))
    Peers.edits.push(("retag", :put_term(Term { ..term_of("metalware"), is_retired: true })))
    run = run_command("apply revision.json")
    expect run.exit_code == 2 and run.stderr.contains("metalware is retired")
    expect tags_of("dish") == "plates"
  })
}

test "an object that search never finds leaves the run unfinished" {
  with_catalog(() => {
    add_mugs(2)
    Peers.unindexed = ["mug1"]
    run = run_command("apply revision.json --sweeps 3")
    expect run.exit_code == 3
      and run.stderr.contains("sweep 3")
      and not run.stderr.contains("sweep 4")
    expect Peers.is_live("mugs")

    Peers.unindexed = []
    expect run_command("apply revision.json").exit_code == 0
  })
}

test "an object that's deleted before its batch is skipped" {
  with_catalog(() => {
    add_mugs(3)
    Peers.edits = [("retag", :delete("mug1"))]
    run = run_command("apply revision.json")
    expect run.exit_code == 0 and run.stderr.contains("retag mugs: 2 of 3 confirmed")
    expect Peers.users_of("cups").map(mug => mug.id) == ["mug0", "mug2"]
  })
}

test "a deleted object that empties a page doesn't hide the rest for good" {
  with_catalog(() => {
    add_mugs(3)
    Peers.lag_for(2)
    Peers.edits = [("objects", :delete("mug0"))]
    expect run_command("apply revision.json --batch 1").exit_code == 0
    expect Peers.users_of("cups").map(mug => mug.id) == ["mug1", "mug2"]
  })
}

test "a page of deleted objects doesn't hide the rest while search lags" {
  with_catalog(() => {
    add_mugs(4)
    Peers.lag_for(1000)
    for id in ["mug0", "mug1"] { Peers.curate(:delete(id)) }
    expect run_command("apply revision.json --batch 2").exit_code == 0
    expect Peers.users_of("cups").map(mug => mug.id) == ["mug2", "mug3"]
  })
}

test "a false total doesn't keep a run paging" {
  with_catalog(() => {
    set_up_ships_and_mugs()
    Peers.put_object(object_of("m", "mugs"))
    Peers.unindexed = ["m"]
    Peers.false_totals["mugs"] = 1_000_000_000

    (command, exit_code, pages, line) = each(
      ("plan revision.json", 0, 100, "retag mugs: 0 to cups, 1 not found by search"),
      (
        "apply revision.json --sweeps 2 --pause 0s",
        3,
        200,
        "mugs: unfinished, and still on 1 object, so run this again",
      ),
    )
    since = checkpoint()
    run = run_command(command)
    expect run.exit_code == exit_code and (run.stdout + run.stderr).lines().has(line)
    expect since.outgoing_calls("GET /objects").count(call => call.contains("term=mugs")) == pages
  })
}

// What has happened to an object since search indexed it.
type Hit = unchanged | untagged | deleted

test "one sweep retags all that search can give, however stale its index" (
  hits: [Hit; 7],
  batch: PageSize,
) {
  set_time_limit(120s)
  with_catalog(() => {
    add_mugs(hits.size)
    Peers.lag_for(1000)
    for i, hit in hits {
      if hit is :untagged { Peers.curate(:untag("mug{i}", "mugs")) }
      if hit is :deleted { Peers.curate(:delete("mug{i}")) }
    }

    mugs = Peers.users_of("mugs").map(mug => mug.id)
    run = run_command("apply revision.json --batch {batch} --sweeps 1")
    expect Peers.users_of("cups").map(mug => mug.id) == mugs
    expect run.exit_code == 0
  })
}

// When an old term is retired or kept, and what happens if a curator brings one back.
import server/scenarios { Peers, checkpoint, run_command, write_file }
import ./helpers {
  add_mugs, mugs_merge, museum, parent_of, revision_of, set_up_ships_and_mugs, ships_split, tags_of,
  with_catalog,
}
import ./list_rows { listed_objects }
import /src/samples { object_of, term_of, terms_of }
import /src/tree { Term }

with scenarios
with Peers = museum()

test "an old term is retired once a curator has chosen for its last object" {
  with_catalog(() => {
    add_mugs(1)
    Peers.put_object(object_of("clipper", "ships", 1849, 1850))
    expect run_command("apply revision.json").exit_code == 1
    expect tags_of("clipper") == "ships"
    expect ["mugs", "plates", "ships"].map(id => Peers.is_live(id)) == [false, false, true]

    Peers.edits = [("terms", :tag("clipper", "sail")), ("usage", :untag("clipper", "ships"))]
    expect run_command("apply revision.json").exit_code == 0
    expect tags_of("clipper") == "sail" and not Peers.is_live("ships")
  })
}

test "a tag that's added between the count and the retirement is carried over first" {
  with_catalog(() => {
    Peers.put_object(object_of("late", "places"))
    Peers.edits.push(("retire", :tag("late", "ships")))
    expect run_command("apply revision.json").exit_code == 1
    expect Peers.edits.is_empty() and Peers.is_live("ships")

    Peers.edits.push(("terms", :redate("late", 1700, 1700)))
    expect run_command("apply revision.json").exit_code == 0
    expect tags_of("late") == "places sail"
  })
}

test "a split term is kept while it has a child, even one added at the last moment" {
  with_catalog(() => {
    Peers.edits.push((each("terms", "retire"), :put_term(term_of("ferries<ships"))))
    expect run_command("apply revision.json").exit_code == 1
    expect Peers.is_live("ships") and parent_of("ferries") == "ships"
  })
}

test "a term's children count as unchanged in whatever order they're listed" {
  with_catalog(() => {
    for term in terms_of("ferries<ships tugs<ships") { Peers.terms[term.id] = term }
    expect run_command("apply revision.json --sweeps 1").exit_code == 1
  })
}

test "old terms below one another are retired from the bottom up" {
  with_catalog(() => {
    Peers.terms["plates"] = term_of("plates<ships")
    expect run_command("apply revision.json --sweeps 1").exit_code == 0
    expect not Peers.is_live("ships")
  })
}

test "a term isn't kept for a child that's retired later in the same sweep" {
  with_catalog(() => {
    // The sweep's order is settled by then, and has ships before plates.
    Peers.edits = [("retire", :put_term(term_of("plates<ships")))]
    if each(false, true) {
      run = run_command("apply revision.json --sweeps 1")
      expect run.exit_code == 3 and run.stderr.contains("ships: unfinished, so run this again")
    }

    expect run_command("apply revision.json").exit_code == 0
    expect not Peers.is_live("ships")
  })
}

test "a term isn't kept for a child that a curator moves away during the run" {
  with_catalog(() => {
    Peers.terms["ferries"] = term_of("ferries<ships")
    expect run_command("apply revision.json").exit_code == 1

    // This run has nothing to write at first, so no conflict tells it of the move.
    Peers.edits = [("usage", :put_term(term_of("ferries<transport")))]
    if each(false, true) { Peers.edits.push(("usage", :retire("ships"))) }
    expect run_command("apply revision.json").exit_code == 0
    expect not Peers.is_live("ships")
  })
}

test "curators aren't offered a term that was retired during the run" {
  with_catalog(() => {
    Peers.put_object(object_of("clipper", "ships", 1840, 1860))
    expect run_command("apply revision.json").exit_code == 1

    Peers.edits = [("objects", :retire("steam"))]
    run = run_command("apply revision.json")
    expect run.exit_code == 2 and run.stderr.contains("steam is retired") and run.stdout == ""
  })
}

test "a term that a curator brings back during the run isn't reported as retired" {
  with_catalog(() => {
    set_up_ships_and_mugs()
    Peers.put_object(object_of("m", "mugs"))
    Peers.put_object(object_of("n", ""))

    // After ships, which is retired last, no write is left to meet a conflict.
    Peers.edits_on_retiring[each("mugs", "ships")] = [:revive("mugs"), :tag("n", "mugs")]
    if each(false, true) {
      run = run_command("apply revision.json --sweeps 1")
      expect run.exit_code == 3
      expect run.stderr.contains("mugs: unfinished, and still on 1 object, so run this again")
    }

    expect run_command("apply revision.json").exit_code == 0
    expect tags_of("m") == "cups" and tags_of("n") == "cups" and not Peers.is_live("mugs")
  })
}

test "a term that's brought back takes another sweep, even if nothing is tagged with it" {
  with_catalog(() => {
    set_up_ships_and_mugs()
    Peers.edits_on_retiring["mugs"] = [:revive("mugs")]
    if each(false, true) {
      run = run_command("apply revision.json --sweeps 1")
      expect run.exit_code == 3
      expect run.stderr.ends_with("mugs: unfinished, so run this again\nships: retired\n")
    } else {
      run = run_command("apply revision.json")
      expect run.exit_code == 0
      expect run.stderr.ends_with("sweep 2\nretire mugs\nmugs: retired\nships: retired\n")
      expect not Peers.is_live("mugs") and not Peers.is_live("ships")
    }
  })
}

// Adds the terms t0, t1 and so on, and has the revision merge them into cups too.
fn add_merges(are_retired: [Bool]) {
  var merges = List<Text>()
  for i, is_retired in are_retired {
    Peers.terms["t{i}"] = Term { ..term_of("t{i}"), is_retired }
    merges.push("\{\"term\": \"t{i}\", \"into\": \"cups\"}")
  }

  write_file("revision.json", revision_of(merge: merges + [mugs_merge], split: [ships_split]))
}

test "finished merges don't keep a run from settling while a curator works" {
  set_time_limit(120s)
  with_catalog(() => {
    set_up_ships_and_mugs()
    for term in terms_of("transport ships<transport") { Peers.terms[term.id] = term }

    add_merges(List.filled(500, each(false, true)))

    // The curator chooses for an object after each 15 s of calls.
    Peers.delay_ms = 20
    for i in 0..20 {
      Peers.put_object(object_of("{i}", "ships"))
      Peers.timed_edits.append([(750, :tag("{i}", "sail")), (0, :untag("{i}", "ships"))])
    }

    start = Clock.now()
    run = run_command("apply revision.json")
    expect run.exit_code == 1 and Clock.now() - start < 1m
    expect run.stderr.contains("sweep 2")
    expect listed_objects(run) == Peers.users_of("ships").map(object => object.id)
  })
}

// Search never finds this object, so every sweep is used.
fn add_hidden_ship() {
  Peers.put_object(object_of("hidden", "ships"))
  Peers.unindexed.push("hidden")
}

type User = nobody | found | missed

test "later sweeps call about a term exactly if it isn't yet retired and unused" (
  are_retired: [Bool; 3],
  users: [User; 3],
) {
  set_time_limit(120s)
  with_catalog(() => {
    set_up_ships_and_mugs()
    add_merges(are_retired)
    add_hidden_ship()
    for i, user in users {
      if user is not :nobody { Peers.put_object(object_of("{i}", "t{i}")) }
      if user is :missed { Peers.unindexed.push("{i}") }
    }

    since = checkpoint()
    run = run_command("apply revision.json --sweeps 3")
    expect run.exit_code == 3

    // A sweep counts a term twice, and searches it if it's in use.
    for i, user in users {
      (calls, status) = match user {
        :nobody => (2, "retired")
        :found => (3, "retired")
        :missed => (9, "unfinished")
      }

      expect since.outgoing_calls("GET").count(call => call.contains("?term=t{i}")) == calls
      expect run.stderr.contains("t{i}: {status}")
      if user is :found { expect tags_of("{i}") == "cups" }
    }
  })
}

test "a term that an earlier sweep finished is swept again once it's seen to be live" {
  with_catalog(() => {
    set_up_ships_and_mugs()
    add_hidden_ship()
    Peers.put_object(object_of("n", ""))

    // Only ships is searched, once in each sweep.
    Peers.edits = [("objects", :retitle("n", "Kroes")), ("objects", :revive("mugs"))]
    Peers.edits.push(("usage", :tag("n", "mugs")))
    run = run_command("apply revision.json --sweeps 3")
    expect run.stderr.contains("sweep 3\nretag mugs: 1 of 1 confirmed\nretire mugs\n")
    expect tags_of("n") == "cups" and not Peers.is_live("mugs")
  })
}

test "a term that was seen to be live is swept again, even if someone else then retires it" {
  with_catalog(() => {
    set_up_ships_and_mugs()
    Peers.put_object(object_of("n", ""))

    // The first try at retiring ships meets a conflict, and the read after that has mugs live.
    Peers.edits_on_retiring["mugs"] = [:revive("mugs"), :tag("n", "mugs")]
    Peers.edits_on_retiring["ships"] = [:put_term(Term { ..term_of("mugs"), is_retired: true })]
    expect run_command("apply revision.json").exit_code == 0
    expect tags_of("n") == "cups"
  })
}

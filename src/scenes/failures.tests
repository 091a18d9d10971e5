// Failures, and several runs at once.
import tasks
import server/scenarios { CommandResult, Peers, checkpoint, run_command, set_peer }
import ./helpers {
  add_mugs, museum, parent_of, set_up_ships_and_mugs, set_up_shipyards, tags_of, with_catalog,
  write_choices,
}
import ./list_rows { reasons_of, versions_of }
import /src/samples { object_of }

with scenarios
with Peers = museum()

fn add_collection() {
  add_mugs(2)
  Peers.put_object(object_of("fluit", "ships mugs", 1640, 1660))
  Peers.put_object(object_of("clipper", "ships plates", 1840, 1860, "tin"))
}

fn expect_finished(run: CommandResult) {
  expect run.exit_code == 1 and versions_of(run) == ["clipper ships 2"]
  expect Peers.objects.keys().map(id => tags_of(id))
    == ["cups", "cups", "sail cups", "ships metalware"]
  expect ["mugs", "plates", "ships"].map(id => Peers.is_live(id)) == [false, false, true]
  expect parent_of("harbours") == "places" and parent_of("tankards") == "cups"
}

test "whatever fails, a run doesn't claim to have finished, and the next one finishes" {
  set_time_limit(120s)
  with_catalog(() => {
    add_collection()
    run = simulate(() => run_command("apply revision.json --batch 2"))
    if run.exit_code is 0 | 1 { expect_finished(run) }
    expect_finished(run_command("apply revision.json"))
  })
}

test "two people can apply a revision at once, on a flaky catalog" {
  set_time_limit(120s)
  with_catalog(() => {
    add_collection()
    set_peer("catalog", :flaky(20))
    runs = simulate(
      only: [],
      () => tasks.map_index(2, _ => run_command("apply revision.json --batch 2")),
    )
    for run in runs {
      if run.exit_code != 3 { expect_finished(run) }
    }

    set_peer("catalog", :ok)
    expect_finished(run_command("apply revision.json"))
  })
}

test "a long run finishes under a rate limit, or when every second call fails" {
  set_time_limit(120s)
  with_catalog(() => {
    set_up_ships_and_mugs()
    add_mugs(400)
    if each(false, true) { Peers.min_gap = 100ms } else { Peers.statuses = [502, 200] }

    plan = run_command("plan revision.json")
    expect plan.exit_code == 0 and plan.stdout.starts_with("retag mugs: 400 to cups\n")
    expect run_command("apply revision.json --batch 1").exit_code == 0
    expect Peers.users_of("cups").size == 400
  })
}

table Trouble | status: Int {
  too_many    | 429
  broken      | 500
  bad_gateway | 502
  unavailable | 503
  timed_out   | 504
}

// Each call in turn fails up to three times before it's served.
test "every call gets its four tries, however many earlier calls failed" (
  calls: [[Trouble?; 3]; 3],
  last_trouble: Trouble,
) {
  set_time_limit(120s)
  with_catalog(() => {
    set_up_ships_and_mugs()
    add_mugs(30)
    Peers.delay_ms = 300
    statuses = calls.flat_map(tries => tries.filter_map(trouble => trouble?.status) + [200])

    // The 46th call fails four times. By then every page has been read, and some batches sent.
    served = List.filled(15, statuses).flat_map(round => round)
    Peers.statuses = served + List.filled(4, last_trouble.status)
    since = checkpoint()
    expect run_command("apply revision.json --batch 1").exit_code == 3
    expect since.outgoing_calls("").size == served.size + 4

    Peers.statuses = statuses
    expect run_command("apply revision.json --batch 1").exit_code == 0
    expect Peers.users_of("cups").size == 30
  })
}

// Two curators have each chosen for one of the dish's terms.
fn add_chosen_dish() {
  Peers.put_object(object_of("dish", "ships plates mugs", 1840, 1860, "hout"))
  write_choices("1.csv", ["dish,ships,1,sail;steam"])
  write_choices("2.csv", ["dish,plates,1,ceramics"])
}

const apply_both = "apply revision.json --choices 1.csv --choices 2.csv"

test "an edit just before the batch outdates all of an object's choices" {
  with_catalog(() => {
    add_chosen_dish()
    Peers.edits = [("retag", :retitle("dish", "Schotel"))]
    run = run_command(apply_both)
    expect run.exit_code == 1 and tags_of("dish") == "ships plates cups"
    expect versions_of(run) == ["dish ships 3", "dish plates 3"]
    expect reasons_of(run) == [
      "dish: its date range straddles the split; changed since this was chosen: sail; steam",
      "dish: it has none of the listed materials; changed since this was chosen: ceramics",
    ]
  })
}

test "whatever fails, an object's choices take effect together, by the next run at the latest" {
  set_time_limit(120s)
  with_catalog(() => {
    add_chosen_dish()
    run = simulate(() => run_command(apply_both))
    expect tags_of("dish") == "sail steam ceramics cups"
      or (run.exit_code > 1 and tags_of("dish") == "ships plates mugs")
    expect run_command(apply_both).exit_code == 0 and tags_of("dish") == "sail steam ceramics cups"
  })
}

test "if two curators apply their own lists at once, one choice is used and the other listed" {
  set_time_limit(120s)
  with_catalog(() => {
    add_chosen_dish()
    runs = simulate(only: [], () => {
      tasks.map_index(2, at => run_command("apply revision.json --choices {at + 1}.csv"))
    })

    expect runs.all(run => run.exit_code == 1)
    waiting = if Peers.is_live("ships") { "ships" } else { "plates" }
    expect tags_of("dish")
      == if waiting == "ships" { "ships ceramics cups" } else { "sail steam plates cups" }
    expect versions_of(run_command(apply_both)) == ["dish {waiting} 2"]
  })
}

test "whatever fails, two runs at once give a chosen term only while it's live" {
  set_time_limit(120s)
  with_catalog(() => {
    set_up_shipyards()
    write_choices("1.csv", ["a,ships,1,other:shipyards"])
    write_choices("2.csv", ["b,ships,1,other:dredgers"])

    // The curator's edit is left out if the first batch was a's.
    Peers.edits = [("retag", :retitle("c", "Werf")), ("retag", :retire("shipyards"))]
    runs = simulate(() => {
      tasks.map_index(2, at => run_command("apply revision.json --choices {at + 1}.csv"))
    })

    if runs[0].exit_code <= 1 { expect tags_of("a") == "shipyards" }
    expect run_command("apply revision.json --choices 2.csv").exit_code == 1
    expect tags_of("b") == "dredgers"

    last = run_command(apply_both)
    if Peers.is_live("shipyards") {
      expect last.exit_code == 1 and tags_of("a") == "shipyards"
    } else {
      expect last.exit_code == 2 and tags_of("a") == "ships"
    }
  })
}

// These tests run the real main against a fake catalog, on a simulated network and clock.
import tasks
import server/scenarios {
  CommandResult, Peers, checkpoint, peer_address, run_command, set_peer, write_file,
}
import ./model { Action, Draft, Mark, Material, Museum, Pick, Row, WideMark, Year }
import ./samples { creating, object_of, term_of, terms_of }
import ./scenes/helpers {
  PageSize, add_mugs, add_plate, choices_file, demo_revision, failed, mugs_merge, museum, parent_of,
  revision_of, set_up, set_up_ships_and_mugs, set_up_shipyards, ships_split, tags_of, with_catalog,
  write_choices,
}
import ./scenes/list_rows {
  ListRow, filled_in, list_heading, listed_objects, listed_under, new_ship_terms, plain_ship_terms,
  reasons_of, rows_of, versions_of,
}
import ./fates { Object }

with scenarios
with Peers = museum()

// ## Failures, and several at work at once

fn add_collection() {
  add_mugs(2)
  Peers.put_object(object_of("fluit", "ships mugs", 1640, 1660))
  Peers.put_object(object_of("clipper", "ships plates", 1840, 1860, "tin"))
}

fn expect_finished(run: CommandResult) {
  expect run.exit_code == 1 and versions_of(run) == ["clipper ships 2"]
  expect Peers.objects.keys().map(id => tags_of(id))
    == ["cups", "cups", "sail cups", "ships metalware"]
  expect ["mugs", "plates", "ships"].map(id => Peers.is_live(id)) == [false, false, true]
  expect parent_of("harbours") == "places" and parent_of("tankards") == "cups"
}

test "whatever fails, a run doesn't claim to have finished, and the next one finishes" {
  set_time_limit(120s)
  with_catalog(() => {
    add_collection()
    run = simulate(() => run_command("apply revision.json --batch 2"))
    if run.exit_code is 0 | 1 { expect_finished(run) }
    expect_finished(run_command("apply revision.json"))
  })
}

test "two people can apply a revision at once, on a flaky catalog" {
  set_time_limit(120s)
  with_catalog(() => {
    add_collection()
    set_peer("catalog", :flaky(20))
    runs = simulate(
      only: [],
      () => tasks.map_index(2, _ => run_command("apply revision.json --batch 2")),
    )
    for run in runs {
      if run.exit_code != 3 { expect_finished(run) }
    }

    set_peer("catalog", :ok)
    expect_finished(run_command("apply revision.json"))
  })
}

test "a long run finishes under a rate limit, or when every second call fails" {
  set_time_limit(120s)
  with_catalog(() => {
    set_up_ships_and_mugs()
    add_mugs(400)
    if each(false, true) { Peers.min_gap = 100ms } else { Peers.statuses = [502, 200] }

    plan = run_command("plan revision.json")
    expect plan.exit_code == 0 and plan.stdout.starts_with("retag mugs: 400 to cups\n")
    expect run_command("apply revision.json --batch 1").exit_code == 0
    expect Peers.users_of("cups").size == 400
  })
}

table Trouble | status: Int {
  too_many    | 429
  broken      | 500
  bad_gateway | 502
  unavailable | 503
  timed_out   | 504
}

// Each call in turn fails up to three times before it's served.
test "every call gets its four tries, however many earlier calls failed" (
  calls: [[Trouble?; 3]; 3],
  last_trouble: Trouble,
) {
  set_time_limit(120s)
  with_catalog(() => {
    set_up_ships_and_mugs()
    add_mugs(30)
    Peers.delay_ms = 300
    statuses = calls.flat_map(tries => tries.filter_map(trouble => trouble?.status) + [200])

    // The 46th call fails four times. By then every page has been read, and some batches sent.
    served = List.filled(15, statuses).flat_map(round => round)
    Peers.statuses = served + List.filled(4, last_trouble.status)
    since = checkpoint()
    expect run_command("apply revision.json --batch 1").exit_code == 3
    expect since.outgoing_calls("").size == served.size + 4

    Peers.statuses = statuses
    expect run_command("apply revision.json --batch 1").exit_code == 0
    expect Peers.users_of("cups").size == 30
  })
}

// Two curators have each chosen for one of the dish's terms.
fn add_chosen_dish() {
  Peers.put_object(object_of("dish", "ships plates mugs", 1840, 1860, "hout"))
  write_choices("1.csv", ["dish,ships,1,sail;steam"])
  write_choices("2.csv", ["dish,plates,1,ceramics"])
}

const apply_both = "apply revision.json --choices 1.csv --choices 2.csv"

test "an edit just before the batch outdates all of an object's choices" {
  with_catalog(() => {
    add_chosen_dish()
    Peers.edits = [("retag", :retitle("dish", "Schotel"))]
    run = run_command(apply_both)
    expect run.exit_code == 1 and tags_of("dish") == "ships plates cups"
    expect versions_of(run) == ["dish ships 3", "dish plates 3"]
    expect reasons_of(run) == [
      "dish: its date range straddles the split; changed since this was chosen: sail; steam",
      "dish: it has none of the listed materials; changed since this was chosen: ceramics",
    ]
  })
}

test "whatever fails, an object's choices take effect together, by the next run at the latest" {
  set_time_limit(120s)
  with_catalog(() => {
    add_chosen_dish()
    run = simulate(() => run_command(apply_both))
    expect tags_of("dish") == "sail steam ceramics cups"
      or (run.exit_code > 1 and tags_of("dish") == "ships plates mugs")
    expect run_command(apply_both).exit_code == 0 and tags_of("dish") == "sail steam ceramics cups"
  })
}

test "if two curators apply their own lists at once, one choice is used and the other listed" {
  set_time_limit(120s)
  with_catalog(() => {
    add_chosen_dish()
    runs = simulate(only: [], () => {
      tasks.map_index(2, at => run_command("apply revision.json --choices {at + 1}.csv"))
    })

    expect runs.all(run => run.exit_code == 1)
    waiting = if Peers.is_live("ships") { "ships" } else { "plates" }
    expect tags_of("dish")
      == if waiting == "ships" { "ships ceramics cups" } else { "sail steam plates cups" }
    expect versions_of(run_command(apply_both)) == ["dish {waiting} 2"]
  })
}

test "whatever fails, two runs at once give a chosen term only while it's live" {
  set_time_limit(120s)
  with_catalog(() => {
    set_up_shipyards()
    write_choices("1.csv", ["a,ships,1,other:shipyards"])
    write_choices("2.csv", ["b,ships,1,other:dredgers"])

    // The curator's edit is left out if the first batch was a's.
    Peers.edits = [("retag", :retitle("c", "Werf")), ("retag", :retire("shipyards"))]
    runs = simulate(() => {
      tasks.map_index(2, at => run_command("apply revision.json --choices {at + 1}.csv"))
    })

    if runs[0].exit_code <= 1 { expect tags_of("a") == "shipyards" }
    expect run_command("apply revision.json --choices 2.csv").exit_code == 1
    expect tags_of("b") == "dredgers"

    last = run_command(apply_both)
    if Peers.is_live("shipyards") {
      expect last.exit_code == 1 and tags_of("a") == "shipyards"
    } else {
      expect last.exit_code == 2 and tags_of("a") == "ships"
    }
  })
}

// ## A plain model of the demo revision

type Tag = ships | mugs | plates | cups | places
type Route = objects | usage | retag | retire

// A curator adds each of `late_tags` during the run, just before a call to that route.
data Piece {
  tags: [Tag; 2],
  earliest: Year?,
  latest: Year?,
  materials: [Material; 2],
  late_tags: [(Route, Tag)?; 2],
}

fn expected_tag(piece: Piece, tag: Str) -> Text {
  low = piece.earliest else 0
  high = piece.latest else 9999
  is_metal = piece.materials.has(:tin) or piece.materials.has(:zilver)
  is_ceramic = piece.materials.has(:faience)
  match tag {
    "plates" if piece.materials.has(:hout) => tag
    "mugs" => "cups"
    "ships" if low <= high <= 1849 => "sail"
    "ships" if 1850 <= low <= high => "steam"
    "plates" if is_metal and not is_ceramic => "metalware"
    "plates" if is_ceramic and not is_metal => "ceramics"
    else => tag
  }
}

test "matches a plain model, while curators add tags" (pieces: [Piece; 4]) {
  set_time_limit(120s)
  with_catalog(() => {
    for i, piece in pieces {
      tags = piece.tags.map(tag => tag.name).join(" ")
      materials = piece.materials.map(material => material.spelling())
      Peers.put_object(Object { ..object_of("{i}", tags, piece.earliest, piece.latest), materials })
      for (route, tag) in piece.late_tags.filter_map(late => late) {
        Peers.edits.push((route.name, :tag("{i}", tag.name)))
      }
    }

    var run = run_command("apply revision.json --batch 2")
    while not Peers.added_too_late.is_empty() { run = run_command("apply revision.json") }

    var waiting = List<Text>()
    for i, piece in pieces {
      given = piece.tags.map(tag => Text(tag.name)) + (Peers.added_tags.get("{i}") else [])
      expected = Set.of(given.map(tag => expected_tag(piece, tag)))
      expect Set.of(tags_of("{i}").words().map(word => Text(word))) == expected
      for old_term in ["ships", "plates"] {
        if expected.has(old_term) { waiting.push("{i}") }
      }
    }

    expect listed_objects(run).sorted() == waiting
    expect run.exit_code == if waiting.is_empty() { 0 } else { 1 }
    for id in ["mugs", "plates", "ships"] {
      expect Peers.is_live(id) == (Peers.users_of(id).size > 0)
    }
  })
}

// ## Any revision, while curators make any edit

type Gap = Int where 0 <= it <= 8

// Each action comes `Gap` calls after the one before it.
data Workday { actions: [(Gap, Action); 8], lagging_pages: Gap, batch: PageSize }

test "a drawn revision keeps every rule, whatever curators do" (
  draft: Draft,
  drawn: Museum,
  day: Workday,
) {
  set_time_limit(120s)
  with_catalog(() => { _ = expect_every_rule_kept(draft, drawn, day, []) })
}

test "drawn choices keep every rule, and a fresh list can be filled in and used" (
  draft: Draft,
  drawn: Museum,
  day: Workday,
  marks: [Mark; 12],
  picks: [Pick; 12],
) {
  set_time_limit(120s)
  with_catalog(() => {
    list = expect_every_rule_kept(draft, drawn, day, draft.rows(marks))
    if list.exit_code == 1 { expect_every_choice_used(draft, list, picks) }
  })
}

test "drawn choices with other: keep every rule, whichever terms they name" (
  draft: Draft,
  drawn: Museum,
  day: Workday,
  marks: [WideMark; 8],
) {
  set_time_limit(120s)
  with_catalog(() => {
    _ = expect_every_rule_kept(draft, drawn, day, draft.rows([], marks))
  })
}

// Returns the last run, which came after the edits had ended.
fn expect_every_rule_kept(draft: Draft, drawn: Museum, day: Workday, rows: [Row]) -> CommandResult {
  write_file("revision.json", draft.file())
  write_choices("list.csv", rows.map(row => row.line()))
  Peers.terms = drawn.terms()
  for object in drawn.objects() { Peers.put_object(object) }
  Peers.lag_for(day.lagging_pages)
  Peers.timed_edits = day.actions.map(((gap, action)) => (Int(gap), action.as_edit()))

  // Search catches up and the edits end, so there are enough sweeps.
  expect_true_report(
    draft,
    run_command("apply {inputs(rows)} --batch {day.batch} --sweeps 30"),
    rows,
  )

  for (_, change) in replace(edit Peers.timed_edits, []) { Peers.curate(change) }
  Peers.lag_for(0)
  run = expect_exact_result_of_quiet_run(draft, rows)
  expect_only_the_revisions_writes(draft, rows)
  run
}

fn inputs(rows: [Row]) -> Str {
  if rows.is_empty() { "revision.json" } else { "revision.json --choices list.csv" }
}

// Rule 10. The model goes by the versions in the catalog, and the program by those in the list.
fn expect_every_choice_used(draft: Draft, list: CommandResult, picks: [Pick]) {
  var rows = List<Row>()
  for at, row in rows_of(list) {
    chosen = draft.chosen(row.term, picks[at]) else panic("only a split term is listed")
    version = Peers.objects[row.object].version
    rows.push(Row { object: row.object, term: row.term, version, chosen })
  }

  tags = Peers.objects.map((_, object) => draft.tags_for(object, rows))
  write_file("fresh.csv", filled_in(list, rows.map(row => row.chosen.join("; "))))
  run = run_command("apply revision.json --choices list.csv --choices fresh.csv")
  expect_true_report(draft, run)
  expect listed_objects(run).is_empty()
  expect Peers.objects.map((_, object) => Set.of(object.terms)) == tags
}

// Rule 6. A run can't know of an edit that came after it last looked, but it has to look last.
fn expect_true_report(draft: Draft, run: CommandResult, rows: [Row] = []) {
  if run.exit_code == 2 {
    expect draft.reshaped(Peers.terms) is none
      or rows.any(row => draft.may_refuse(row, Peers.last_listed))
    return
  }

  live_when_read = draft.old_terms().keys().filter(id => not Peers.last_listed[id].is_retired)
  expect live_when_read.all(id => run.exit_code != 0 and not run.stderr.contains("{id}: retired"))

  kept = live_when_read.filter(id => Peers.is_live(id))
  expect kept.all(id => Peers.closing_counts.has(id))
  for id, _ in draft.old_terms() {
    expect listed_under(id, run) == (Peers.closing_counts.get(id) else []).sorted()
  }

  if Peers.has_late_term_edit {
    expect run.exit_code == 1 or (run.exit_code == 0 and kept.is_empty())
    return
  }

  expect draft.reshaped(Peers.terms) == Peers.terms
  expect kept.all(id => not Peers.closing_counts[id].is_empty() or Peers.has_live_child(id))
  is_finished = kept.is_empty() and listed_objects(run).is_empty()
  expect run.exit_code == if is_finished { 0 } else { 1 }
}

fn expect_exact_result_of_quiet_run(draft: Draft, rows: [Row]) -> CommandResult {
  reshaped = draft.reshaped(Peers.terms)
  tags = Peers.objects.map((_, object) => draft.final_tags(object, rows))
  foreseen = Peers.objects.map((_, object) => draft.tags_for(object, rows))
  invalid = draft.invalid_rows(rows, Peers.terms, Peers.objects.values())
  is_stopped = Peers.objects.any((_, object) => draft.stops_at(object, rows, Peers.terms))
  since = checkpoint()
  forecast = run_command("plan {inputs(rows)}")
  if forecast.exit_code == 0 { expect_lines_about_objects(draft, rows, forecast) }
  run = run_command("apply {inputs(rows)}")
  expect_true_report(draft, run, rows)
  expect reported_rows(forecast) == invalid and reported_rows(run) == invalid

  if is_stopped and invalid.is_empty() and reshaped is not none {
    expect forecast.exit_code == 0
    expect run.exit_code == 2 and run.stderr.contains("a choice can't be used")
    return run
  }

  // `plan` can't know what version a retag will give, so it can't foresee a row for that version.
  if foreseen == tags { expect_true_forecast(draft, forecast, run) }

  terms = (if invalid.is_empty() { reshaped } else { none }) else {
    expect run.exit_code == 2 and since.outgoing_calls("POST").is_empty()
    return run
  }

  expect run.exit_code != 2
  expect terms.all((id, term) => Peers.terms[id].parent == term.parent)
  expect Peers.objects.map((_, object) => Set.of(object.terms)) == tags
  for row in rows_of(run) {
    object = Peers.objects[row.object]
    expect row.reason.cut(';').1 == draft.reason_ending(object, row.term, rows)
    expect row.version == "{object.version}"
  }

  run
}

fn reported_rows(run: CommandResult) -> List<Int> {
  run.stderr.lines()
    .filter_map(line => (try line.strip_prefix("list.csv, row ")).cut(',').0.to_int())
}

// Each term's lines come together and in order, and there are no others.
fn expect_lines_about_objects(draft: Draft, rows: [Row], forecast: CommandResult) {
  lines = forecast.stdout.lines()
    .map(line => Text(line))
    .filter(line => not ["create ", "put ", "keep "].any(verb => line.starts_with(verb)))
  var count = 0
  for id, _ in draft.old_terms() {
    expected = draft.forecast(id, Peers.users_of(id), rows)
    expect lines.find(expected[0]) is some(at)
      and lines[at..].first_items(expected.size) == expected
    count += expected.size
  }

  expect lines.size == count
}

// With nobody editing, `apply` does what `plan` said it would.
fn expect_true_forecast(draft: Draft, forecast: CommandResult, run: CommandResult) {
  expect forecast.exit_code == if run.exit_code == 2 { 2 } else { 0 }
  if run.exit_code == 2 { return }

  for verb in ["create ", "put "] {
    expect lines_starting(verb, forecast.stdout) == lines_starting(verb, run.stderr)
  }

  for id, _ in draft.old_terms() {
    expect forecast.stdout.contains("keep {id},") == Peers.has_live_child(id)

    line = lines_starting("retag {id}:", forecast.stdout)[0]
    choices = listed_under(id, run).size
    expect if choices == 0 {
      not line.contains("curator")
    } else {
      line.ends_with(" {choices} for a curator")
    }
  }
}

fn lines_starting(prefix: Str, output: Str) -> List<Text> {
  output.lines().filter(line => line.starts_with(prefix)).map(line => Text(line)).sorted()
}

// Rules 2, 4, 8 and 9. Each write is judged by the record that it replaced, with curators' edits
// so far.
fn expect_only_the_revisions_writes(draft: Draft, rows: [Row]) {
  for write in Peers.writes {
    match write {
      :move(term, parent) => expect parent == draft.parent_for(term)
      :retire(id) => expect draft.old_terms().has(id)
      :retag(object, tags) => expect Set.of(tags) == draft.tags_for(object, rows)
    }
  }
}

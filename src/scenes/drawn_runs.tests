// Runs a drawn revision while curators make drawn edits, and checks the numbered rules of NOTES.md
// against src/model.tests.
import server/scenarios { CommandResult, Peers, checkpoint, run_command, write_file }
import ./helpers { PageSize, museum, with_catalog, write_choices }
import ./list_rows { filled_in, listed_objects, listed_under, rows_of }
import /src/model { Action, Draft, Mark, Museum, Pick, Row, WideMark }

with scenarios
with Peers = museum()

type Gap = Int where 0 <= it <= 8

// Each action comes `Gap` calls after the one before it.
data Workday { actions: [(Gap, Action); 8], lagging_pages: Gap, batch: PageSize }

test "a drawn revision keeps every rule, whatever curators do" (
  draft: Draft,
  drawn: Museum,
  day: Workday,
) {
  set_time_limit(120s)
  with_catalog(() => { _ = expect_every_rule_kept(draft, drawn, day, []) })
}

test "drawn choices keep every rule, and a fresh list can be filled in and used" (
  draft: Draft,
  drawn: Museum,
  day: Workday,
  marks: [Mark; 12],
  picks: [Pick; 12],
) {
  set_time_limit(120s)
  with_catalog(() => {
    list = expect_every_rule_kept(draft, drawn, day, draft.rows(marks))
    if list.exit_code == 1 { expect_every_choice_used(draft, list, picks) }
  })
}

test "drawn choices with other: keep every rule, whichever terms they name" (
  draft: Draft,
  drawn: Museum,
  day: Workday,
  marks: [WideMark; 8],
) {
  set_time_limit(120s)
  with_catalog(() => {
    _ = expect_every_rule_kept(draft, drawn, day, draft.rows([], marks))
  })
}

// Returns the last run, which came after the edits had ended.
fn expect_every_rule_kept(draft: Draft, drawn: Museum, day: Workday, rows: [Row]) -> CommandResult {
  write_file("revision.json", draft.file())
  write_choices("list.csv", rows.map(row => row.line()))
  Peers.terms = drawn.terms()
  for object in drawn.objects() { Peers.put_object(object) }
  Peers.lag_for(day.lagging_pages)
  Peers.timed_edits = day.actions.map(((gap, action)) => (Int(gap), action.as_edit()))

  // Search catches up and the edits end, so there are enough sweeps.
  expect_true_report(
    draft,
    run_command("apply {inputs(rows)} --batch {day.batch} --sweeps 30"),
    rows,
  )

  for (_, change) in replace(edit Peers.timed_edits, []) { Peers.curate(change) }
  Peers.lag_for(0)
  run = expect_exact_result_of_quiet_run(draft, rows)
  expect_only_the_revisions_writes(draft, rows)
  run
}

fn inputs(rows: [Row]) -> Str {
  if rows.is_empty() { "revision.json" } else { "revision.json --choices list.csv" }
}

// Rule 10. The model goes by the versions in the catalog, and the program by those in the list.
fn expect_every_choice_used(draft: Draft, list: CommandResult, picks: [Pick]) {
  var rows = List<Row>()
  for at, row in rows_of(list) {
    chosen = draft.chosen(row.term, picks[at]) else panic("only a split term is listed")
    version = Peers.objects[row.object].version
    rows.push(Row { object: row.object, term: row.term, version, chosen })
  }

  tags = Peers.objects.map((_, object) => draft.tags_for(object, rows))
  write_file("fresh.csv", filled_in(list, rows.map(row => row.chosen.join("; "))))
  run = run_command("apply revision.json --choices list.csv --choices fresh.csv")
  expect_true_report(draft, run)
  expect listed_objects(run).is_empty()
  expect Peers.objects.map((_, object) => Set.of(object.terms)) == tags
}

// Rule 6. A run can't know of an edit that came after it last looked, but it has to look last.
fn expect_true_report(draft: Draft, run: CommandResult, rows: [Row] = []) {
  if run.exit_code == 2 {
    expect draft.reshaped(Peers.terms) is none
      or rows.any(row => draft.may_refuse(row, Peers.last_listed))
    return
  }

  live_when_read = draft.old_terms().keys().filter(id => not Peers.last_listed[id].is_retired)
  expect live_when_read.all(id => run.exit_code != 0 and not run.stderr.contains("{id}: retired"))

  kept = live_when_read.filter(id => Peers.is_live(id))
  expect kept.all(id => Peers.closing_counts.has(id))
  for id, _ in draft.old_terms() {
    expect listed_under(id, run) == (Peers.closing_counts.get(id) else []).sorted()
  }

  if Peers.has_late_term_edit {
    expect run.exit_code == 1 or (run.exit_code == 0 and kept.is_empty())
    return
  }

  expect draft.reshaped(Peers.terms) == Peers.terms
  expect kept.all(id => not Peers.closing_counts[id].is_empty() or Peers.has_live_child(id))
  is_finished = kept.is_empty() and listed_objects(run).is_empty()
  expect run.exit_code == if is_finished { 0 } else { 1 }
}

fn expect_exact_result_of_quiet_run(draft: Draft, rows: [Row]) -> CommandResult {
  reshaped = draft.reshaped(Peers.terms)
  tags = Peers.objects.map((_, object) => draft.final_tags(object, rows))
  foreseen = Peers.objects.map((_, object) => draft.tags_for(object, rows))
  invalid = draft.invalid_rows(rows, Peers.terms, Peers.objects.values())
  is_stopped = Peers.objects.any((_, object) => draft.stops_at(object, rows, Peers.terms))
  since = checkpoint()
  forecast = run_command("plan {inputs(rows)}")
  if forecast.exit_code == 0 { expect_lines_about_objects(draft, rows, forecast) }
  run = run_command("apply {inputs(rows)}")
  expect_true_report(draft, run, rows)
  expect reported_rows(forecast) == invalid and reported_rows(run) == invalid

  if is_stopped and invalid.is_empty() and reshaped is not none {
    expect forecast.exit_code == 0
    expect run.exit_code == 2 and run.stderr.contains("a choice can't be used")
    return run
  }

  // `plan` can't know what version a retag will give, so it can't foresee a row for that version.
  if foreseen == tags { expect_true_forecast(draft, forecast, run) }

  terms = (if invalid.is_empty() { reshaped } else { none }) else {
    expect run.exit_code == 2 and since.outgoing_calls("POST").is_empty()
    return run
  }

  expect run.exit_code != 2
  expect terms.all((id, term) => Peers.terms[id].parent == term.parent)
  expect Peers.objects.map((_, object) => Set.of(object.terms)) == tags
  for row in rows_of(run) {
    object = Peers.objects[row.object]
    expect row.reason.cut(';').1 == draft.reason_ending(object, row.term, rows)
    expect row.version == "{object.version}"
  }

  run
}

fn reported_rows(run: CommandResult) -> List<Int> {
  run.stderr.lines()
    .filter_map(line => (try line.strip_prefix("list.csv, row ")).cut(',').0.to_int())
}

// Each term's lines come together and in order, and there are no others.
fn expect_lines_about_objects(draft: Draft, rows: [Row], forecast: CommandResult) {
  lines = forecast.stdout.lines()
    .map(line => Text(line))
    .filter(line => not ["create ", "put ", "keep "].any(verb => line.starts_with(verb)))
  var count = 0
  for id, _ in draft.old_terms() {
    expected = draft.forecast(id, Peers.users_of(id), rows)
    expect lines.find(expected[0]) is some(at)
      and lines[at..].first_items(expected.size) == expected
    count += expected.size
  }

  expect lines.size == count
}

// With nobody editing, `apply` does what `plan` said it would.
fn expect_true_forecast(draft: Draft, forecast: CommandResult, run: CommandResult) {
  expect forecast.exit_code == if run.exit_code == 2 { 2 } else { 0 }
  if run.exit_code == 2 { return }

  for verb in ["create ", "put "] {
    expect lines_starting(verb, forecast.stdout) == lines_starting(verb, run.stderr)
  }

  for id, _ in draft.old_terms() {
    expect forecast.stdout.contains("keep {id},") == Peers.has_live_child(id)

    line = lines_starting("retag {id}:", forecast.stdout)[0]
    choices = listed_under(id, run).size
    expect if choices == 0 {
      not line.contains("curator")
    } else {
      line.ends_with(" {choices} for a curator")
    }
  }
}

fn lines_starting(prefix: Str, output: Str) -> List<Text> {
  output.lines().filter(line => line.starts_with(prefix)).map(line => Text(line)).sorted()
}

// Rules 2, 4, 8 and 9. Each write is judged by the record that it replaced, with curators' edits
// so far.
fn expect_only_the_revisions_writes(draft: Draft, rows: [Row]) {
  for write in Peers.writes {
    match write {
      :move(term, parent) => expect parent == draft.parent_for(term)
      :retire(id) => expect draft.old_terms().has(id)
      :retag(object, tags) => expect Set.of(tags) == draft.tags_for(object, rows)
    }
  }
}

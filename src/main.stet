// revise plan REVISION [--choices FILE]...
// revise apply REVISION [--choices FILE]... [--batch N] [--sweeps N] [--pause TIME]
//
// CATALOG_URL says where the catalog is, and CATALOG_TOKEN is its token.
import cli
import error
import io
import system
import ./catalogs { Catalog }
import ./choice_files
import ./choice_rows
import ./choices { Choices }
import ./forecasts
import ./lists
import ./other_terms
import ./plans { Plan }
import ./reports
import ./retags
import ./revisions { Revision }
import ./sessions { Session }
import ./sweeps
import ./tree { Refusal }

// **A term is retired only when exactly zero objects use it.** The latest count was of that term,
// and was zero, and its version goes with the request so that the catalog can tell it still holds.
claim before Catalog.retire(_, _, id, usage_version) {
  last Catalog.usage(_, id) returned usage and usage.count == 0 and usage.version == usage_version
}

// A term is retired only if the editors' revision merges or splits it.
claim before Catalog.retire(_, _, id, _) {
  last revisions.parse(_) returned revision and revision.old_terms.has(id)
}

// **No curator's edit is overwritten, and no subject is lost.** Each object in a batch is one that
// the latest search gave, with that record's version and the tags that the revision and the
// curators' choices make of it.
claim before Catalog.retag(_, _, batch) {
  last revisions.parse(_) returned revision
    and last read_choices(_, _) returned choices
    and last Catalog.search(_, _, _) returned found
    and retags.are_retags_of(batch, found, revision.old_terms, choices)
}

// Curators can choose only for a term that the revision splits, and only among its candidates
// unless the row names another with `other:`.
claim before Catalog.retag(_, _, _) {
  last revisions.parse(_) returned revision
    and last read_choices(_, _) returned choices
    and choices.fit(revision.old_terms)
}

// **No live term is reported as retired,** going by the vocabulary that was read last. Nor is one
// that the run has never found unused.
claim before reports.standing_line(standing) {
  standing.state is not :retired or sessions.counts_as_retired(standing.term)
}

claim never uses network except [Catalog.fetch, Catalog.write]
claim never uses Catalog.write except [Catalog.create, Catalog.move, Catalog.retag, Catalog.retire]
claim never uses Catalog.create except [Session.take_step]
claim never uses Catalog.move except [Session.take_step]
claim never uses Catalog.retag except [Session.send_batch]
claim never uses Catalog.retire except [Session.try_to_retire]
claim never uses Catalog.vocabulary except [show_plan, Session.new, Session.reread]

// Carries a revision of the subject vocabulary through the catalog at CATALOG_URL.
type Command =
  | plan(revision: cli.File, ChoiceFiles)  // show what would be done, and change nothing
  | apply(revision: cli.File, ChoiceFiles, sweeps.Options)  // carry the revision out

Command is cli.Cli

data ChoiceFiles {
  choices: List<cli.File>,  // a list that curators have filled in
}

ChoiceFiles is cli.Cli { choices as "--choices FILE" }

table Exit     | code: u8 {
  done         | 0
  needs_people | 1
  refused      | 2
  interrupted  | 3
}

data Failure { exit: Exit, message: Text }

fn read_revision(file: cli.File) -> Revision {
  source = io.read(file.path()) catch e { fail Failure { exit: :refused, message: "{e}" } }
  revisions.parse(source) catch e {
    fail Failure { exit: :refused, message: "the revision is invalid: {e.message}" }
  }
}

fn read_choices(files: [cli.File], revision: Revision) -> Choices {
  claim if succeeds { result.fit(revision.old_terms) }

  var reader = choice_files.Reader()
  for file in files {
    contents = io.read(file.path()) catch e {
      reader.add_problem("{e}")
      continue
    }

    reader.add_file(file.text(), contents)
  }

  choice_rows.check(reader.rows, reader.problems, revision.old_terms)
}

fn connect() -> Catalog {
  Catalog.from_env() catch e { fail Failure { exit: :refused, message: "{e}" } }
}

fn show_plan(revision: Revision, choices: Choices, catalog: Catalog) -> Exit {
  claim Catalog.write never called

  current = catalog.vocabulary().tree
  other_terms.check_rows(choices, revision, current, catalog, sweeps.default_batch_size)
  plan = Plan(current, revision)
  for step in plan.steps { reports.print(reports.step_line(step)) }

  var in_use = Set<Text>()
  for term, fate in revision.old_terms {
    found = catalog.search(term, sweeps.default_batch_size)
    reports.print(forecasts.retag_line(term, fate, choices, catalog.usage(term).count, found))
    if forecasts.unlisted_line(term, fate, found) is some(line) { reports.print(line) }
    if forecasts.choices_line(term, choices, found) is some(line) { reports.print(line) }
    if found.any(object => choices.outcome(object, term, fate) is :ask_curator(_)) {
      in_use.add(term)
    }
  }

  for term, children in plan.staying_children(revision, in_use) {
    reports.print("keep {term}, unless these are moved: {children.join(", ")}")
  }

  :done
}

spec fn are_all_retired(revision: Revision) -> Bool {
  every id, _ in revision.old_terms { sessions.counts_as_retired(id) }
}

fn apply(revision: Revision, choices: Choices, catalog: Catalog, options: sweeps.Options) -> Exit {
  claim if succeeds and result == :done { are_all_retired(revision) }

  // The exit code and the list come from the last sweep, and the whole list has been written.
  claim if succeeds {
    last sweeps.sweep_until_settled(_, _, _) returned standings
      and result == exit_for(standings)
      and last lists.csv_of(listed, _, _, _) returned sheet
      and listed == standings
      and last io.write_stdout(written) returned _
      and written == sheet.bytes
  }

  // With 0 or 1, every old term is retired, or has a row for each object in its latest count.
  claim if succeeds and result != :interrupted {
    last sweeps.sweep_until_settled(_, _, _) returned standings
      and every id, _ in revision.old_terms {
        any standing in standings {
          standing.term == id
            and standing.state is not :unsettled(_)
            and standing.has_latest_usage()
        }
      }
  }

  // The listed versions count the run's own retags.
  claim if succeeds {
    last sweeps.sweep_until_settled(_, _, _) returned standings
      and every standing in standings { standing.counts_own_retags() }
  }

  var session = Session(catalog, revision)
  other_terms.check_rows(choices, revision, session.vocabulary.tree, catalog, options.batch)
  session.reshape()
  standings = sweeps.sweep_until_settled(edit session, choices, options)
  for standing in standings { reports.tell(reports.standing_line(standing)) }

  io.write_stdout(lists.csv_of(standings, revision, choices, session.vocabulary.tree)) catch e {
    fail Failure { exit: :interrupted, message: "the list was lost, so run this again: {e}" }
  }

  exit_for(standings)
}

fn exit_for(standings: [sweeps.Standing]) -> Exit {
  claim (result == :done) == every standing in standings { standing.state is :retired }
  claim (result == :interrupted) == any standing in standings { standing.state is :unsettled(_) }
  claim result != :refused

  if standings.any(standing => standing.state is :unsettled(_)) { return :interrupted }
  if standings.all(standing => standing.state is :retired) { :done } else { :needs_people }
}

fn run(command: Command) -> Exit {
  claim if fails Failure(failure) { failure.exit is :refused | :interrupted }

  claim if command is :apply(_, _, _) and succeeds {
    last revisions.parse(_) returned revision
      and last apply(applied, _, _, _) returned exit
      and identical(applied, revision)
      and exit == result
  }

  // **Unfinished work is never reported as finished.** `apply` is done only if each of the
  // revision's old terms is retired in the vocabulary that it read last.
  claim if command is :apply(_, _, _) and succeeds and result == :done {
    last revisions.parse(_) returned revision and are_all_retired(revision)
  }

  match command {
    :plan(file, given) => {
      revision = read_revision(file)
      show_plan(revision, read_choices(given.choices, revision), connect())
    }
    :apply(file, given, options) => {
      revision = read_revision(file)
      apply(revision, read_choices(given.choices, revision), connect(), options)
    }
  } catch e {
    fail match e {
      Failure(failure) => failure
      choice_rows.Invalid(invalid) => {
        for problem in invalid.problems { reports.tell(problem) }
        Failure { exit: :refused, message: "the choices are invalid" }
      }
      other_terms.Unusable(term) => Failure {
        exit: :refused,
        message: "a choice can't be used, so run this again to see its row: {term.message()}",
      }
      Refusal(refusal) => Failure {
        exit: :refused,
        message: "the revision doesn't fit the catalog: {refusal.message()}",
      }
      error.Error(cause) => Failure {
        exit: :interrupted,
        message: "stopped, and safe to run again: {cause.operator_message()}",
      }
    }
  }
}

fn main() -> u8 {
  // Once a command has been read, 0 comes only from a run that's done, and 1 from one that needs
  // people.
  claim if result <= 1 {
    after cli.read<Command> returned command {
      any run(given) returned exit {
        given == command and exit == if result == 0 { :done } else { :needs_people }
      }
    }
  }

  command = cli.read<Command>("revise") catch e { return cli.report(e) }
  exit = run(command) catch failure {
    return io.report(failure.exit.code, "revise: {system.unquoted_line(failure.message)}")
  }

  exit.code
}

// Sweeps the old terms until every object that still has one is accounted for. Search results shift
// and lag, so only the catalog's exact count can say when that is.
import cli
import error
import tasks
import ./catalogs { BatchSize, Catalog, Usage }
import ./fates { Doubt, Fate, Object }
import ./reports
import ./retags
import ./sessions { Session }
import ./tree { TermId }

pub const default_batch_size = 100

pub data Options {
  batch: BatchSize = default_batch_size,  // how many objects to read or retag in one call
  sweeps: SweepCount = 10,                // stop after this many sweeps
  pause: Pause = 5s,                      // how long search gets to catch up between sweeps
}

pub Options is cli.Cli

pub type SweepCount = Int where it >= 1
pub type Pause = Duration where it >= 0s, "can't be negative"

pub data Choice { object: Object, doubt: Doubt }

// Where a sweep left an old term.
pub data Standing { term: Text, state: State, choices: List<Choice> = [] }

pub type State =
  | retired
  | has_children(Usage, List<TermId>)  // No object has it, but editors have to move these terms.
  | needs_choices(Usage)               // Its remaining objects are exactly those in `choices`.
  | unsettled(count: Int)              // Some objects were missed, or it changed during the sweep.

spec fn Standing.is_retired_only_if_confirmed(self, earlier: Session) -> Bool {
  @state is not :retired
    or earlier.vocabulary.tree.is_retired(@term)
    or catalogs.said_retired(@term)
}

pub fn sweep_until_settled(edit session: Session, options: Options) -> List<Standing> {
  proved require session.has_live_targets()
  claim if succeeds {
    every id, _ in old session.revision.old_terms {
      any standing in result { standing.term == id }
    }
  }

  claim if succeeds {
    every standing in result { standing.is_retired_only_if_confirmed(old session) }
  }

  var sweep = 1
  loop {
    invariant session.carries_on_from(old session)

    reports.tell("sweep {sweep}")
    terms = session.old_terms_bottom_up()
    var standings = List<Standing>()
    for at, term in terms {
      invariant session.carries_on_from(old session)
      invariant standings.size == at and every i in 0..at { standings[i].term == terms[i] }
      invariant every standing in standings { standing.is_retired_only_if_confirmed(old session) }

      standings.push(sweep_term(edit session, term, options.batch))
    }

    for edit standing in standings { standing.recheck(session) }

    if sweep >= options.sweeps or not standings.any(each => each.state is :unsettled(_)) {
      return standings
    }

    if tasks.sleep(options.pause) is not :woke { fail error.other("the run was canceled") }
    sweep += 1
  }
}

fn sweep_term(edit session: Session, term: Str, batch_size: BatchSize) -> Standing {
  proved require session.has_live_targets() and session.revision.old_terms.has(term)
  claim if succeeds { session.carries_on_from(old session) }

  claim if succeeds {
    result.term == term and result.is_retired_only_if_confirmed(old session)
  }

  before = session.catalog.usage(term)

  // Every page is read before anything is retagged, so that our own writes don't shift them.
  found = if before.count == 0 { List<Object>() } else { session.catalog.search(term, batch_size) }
  retag_in_batches(edit session, term, found, batch_size)

  choices = choices_among(found, session.revision.old_terms[term])
  state: State = match session.retire_if_unused(term) {
    // No object has the term, so curators have already chosen for any that were found.
    :retired => return Standing { term, state: :retired }
    :has_children(usage, children) => {
      return Standing { term, state: :has_children(usage, children) }
    }
    :in_use(usage) if usage == before and usage.count == choices.size => :needs_choices(usage)
    :in_use(usage) => :unsettled(usage.count)
  }

  Standing { term, state, choices }
}

fn retag_in_batches(edit session: Session, term: Str, found: [Object], batch_size: BatchSize) {
  proved require session.has_live_targets()
  claim if succeeds { session.carries_on_from(old session) }

  claim before Catalog.retag(_, _, batch) {
    not found.is_empty() and retags.are_retags_of(batch, found, old session.revision.old_terms)
  }

  changes = found.filter_map(object => retags.retag_for(object, session.revision.old_terms))
  prove retags.are_retags_of(changes, found, session.revision.old_terms)
  for batch in changes.chunks(batch_size) {
    invariant session.carries_on_from(old session)

    prove every retag in batch {
      any change in changes { identical(change, retag) }
    }

    accepted = session.retag(batch)
    reports.tell("retag {term}: {accepted} of {batch.size} confirmed")
  }
}

// A sweep can be long. Curators go on using a term that was kept early in it, and the children that
// it was kept for may have been moved or retired since.
fn Standing.recheck(edit self, session: Session) {
  (counted, has_same_children) = match @state {
    :retired | :unsettled(_) => return
    :needs_choices(usage) => (usage, true)
    :has_children(usage, children) =>
      (usage, children == session.vocabulary.tree.live_children(@term))
  }

  usage = session.catalog.usage(@term)
  if usage != counted or not has_same_children { @state = :unsettled(usage.count) }
}

fn choices_among(objects: [Object], fate: Fate) -> List<Choice> {
  var choices = List<Choice>()
  for object in objects {
    if fate.decide(object) is :ask_curator(doubt) { choices.push(Choice { object, doubt }) }
  }

  choices
}

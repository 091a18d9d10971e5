// Sweeps the old terms until every object that still has one is accounted for. Search results shift
// and lag, so only the catalog's exact count can say when that is.
import cli
import error
import tasks
import ./catalogs { BatchSize, Catalog, Usage }
import ./choices { Choices }
import ./fates { Doubt, Fate }
import ./objects { Object }
import ./reports
import ./retags
import ./sessions { Session, TermState }

pub const default_batch_size = 100

pub data Options {
  batch: BatchSize = default_batch_size,  // how many objects to read or retag in one call
  sweeps: SweepCount = 10,                // stop after this many sweeps
  pause: Pause = 5s,                      // how long search gets to catch up between sweeps
}

pub Options is cli.Cli

pub type SweepCount = Int where it >= 1
pub type Pause = Duration where it >= 0s, "can't be negative"

// An object that goes in the list, since only a curator can choose for it.
pub data ListedObject { object: Object, doubt: Doubt }

// Where a sweep left an old term.
pub type Standing {
  pub readonly term: Text,
  pub readonly state: TermState,
  pub readonly listed: List<ListedObject> = [],
}
  // **The list is complete.** Unless the term is unsettled, it lists as many objects as the catalog
  // counted. They're all different, and each had the term.
  claim match @state {
    :retired => @listed.is_empty()
    :has_children(usage, _) => @listed.is_empty() and usage.count == 0
    :needs_choices(usage) => @listed.size == usage.count
    :unsettled(_) => true
  }

  claim lists_different_users(@listed, @term)

  // A term waits for people only if there's something for them to do.
  claim if @state is :has_children(_, children) { not children.is_empty() }
  claim if @state is :needs_choices(_) { not @listed.is_empty() }

spec fn lists_different_users(listed: [ListedObject], term: Str) -> Bool {
  listed.all_distinct(entry => entry.object.id)
    and every entry in listed { entry.object.terms.any(tag => tag == term) }
}

// Whether a kept term's usage is what the catalog gave the last time that it was asked.
pub spec fn Standing.has_latest_usage(self) -> Bool {
  if @state is :has_children(usage, _) | :needs_choices(usage) {
    last Catalog.usage(_, @term) returned latest and latest == usage
  }
}

// Whether each record in a final list is newer than any that a batch was based on.
pub spec fn Standing.counts_own_retags(self) -> Bool {
  @state is not :needs_choices(_)
    or every Catalog.retag(_, _, batch) returned _ {
      every retag in batch {
        every entry in @listed {
          entry.object.id != retag.id or entry.object.version > retag.version
        }
      }
    }
}

spec fn Standing.comes_from_a_sweep(self) -> Bool {
  any sweep_term(_, _, _, _) returned swept { @is_same_or_unsettled(swept) }
}

spec fn Standing.is_same_or_unsettled(self, earlier: Standing) -> Bool {
  @term == earlier.term
    and identical(@listed, earlier.listed)
    and (@state == earlier.state or @state is :unsettled(_))
}

// Whether a list that's otherwise final has a version that the run itself has since replaced.
fn Standing.lists_outdated_records(self, session: Session) -> Bool {
  @state is :needs_choices(_) and @listed.any(entry => session.has_outdated(entry.object))
}

pub fn sweep_until_settled(
  edit session: Session,
  choices: Choices,
  options: Options,
) -> List<Standing> {
  proved require session.has_live_targets() and session.known_retired.is_empty()
  claim if succeeds { are_one_for_each(result, old session.revision.old_terms) }
  claim if succeeds {
    every standing in result {
      standing.state is not :retired or sessions.counts_as_retired(standing.term)
    }
  }

  claim if succeeds {
    every standing in result { standing.has_latest_usage() }
  }

  // **The run doesn't outdate its own list.**
  claim if succeeds {
    every standing in result { standing.counts_own_retags() }
  }

  // So what `sweep_term` claims of a term's listed objects holds of those in the final list.
  claim if succeeds {
    every standing in result { standing.comes_from_a_sweep() }
  }

  var sweep = 1
  loop {
    invariant session.carries_on_from(old session)

    reports.tell("sweep {sweep}")
    var standings = sweep_terms(edit session, choices, options.batch)
    session.catch_up()
    recheck_all(edit standings, session)

    // The standings now agree with the session, so what holds of its records holds of them.
    prove every id in session.known_retired { sessions.some_count_was_zero(id) }
    prove every id in session.known_retired { sessions.last_read_has_retired(id) }
    prove session.remembers_retags(old session)

    if sweep >= options.sweeps or not standings.any(each => each.state is :unsettled(_)) {
      return standings
    }

    if tasks.sleep(options.pause) is not :woke { fail error.other("the run was canceled") }
    sweep += 1
  }
}

fn sweep_terms(edit session: Session, choices: Choices, batch_size: BatchSize) -> List<Standing> {
  proved require session.has_live_targets()
  claim if succeeds { session.carries_on_from(old session) }
  claim if succeeds { are_one_for_each(result, old session.revision.old_terms) }
  claim if succeeds {
    every standing in result { standing.comes_from_a_sweep() }
  }

  // These spare the rules in main.stet a long search through every sweep.
  claim before Catalog.retire(_, _, id, usage_version) {
    (old session).revision.old_terms.has(id) and sessions.latest_count_is_zero(id, usage_version)
  }

  claim before Catalog.retag(_, _, batch) {
    last Catalog.search(_, _, _) returned found
      and retags.are_retags_of(batch, found, old session.revision.old_terms, choices)
  }

  terms = session.old_terms_bottom_up()
  var standings = List<Standing>()
  for at, term in terms {
    invariant standings.size == at and every i in 0..at { standings[i].term == terms[i] }
    invariant every standing in standings { standing.comes_from_a_sweep() }

    // An object that waits for a curator may have had another tag replaced. Only search can say
    // what its version then became.
    var standing = sweep_term(edit session, choices, term, batch_size)
    if standing.lists_outdated_records(session) {
      standing = sweep_term(edit session, choices, term, batch_size)
    }

    standings.push(standing)
  }

  standings
}

spec fn are_one_for_each(standings: [Standing], old_terms: Map<Text, Fate>) -> Bool {
  standings.size == old_terms.size
    and standings.all_distinct(standing => standing.term)
    and every id, _ in old_terms {
      any standing in standings { standing.term == id }
    }
}

fn sweep_term(
  edit session: Session,
  choices: Choices,
  term: Str,
  batch_size: BatchSize,
) -> Standing {
  proved require session.has_live_targets() and session.revision.old_terms.has(term)
  claim if succeeds { session.carries_on_from(old session) and result.term == term }

  claim before Catalog.retire(_, _, id, usage_version) {
    id == term and sessions.latest_count_is_zero(id, usage_version)
  }

  // A curator is asked only about records that search gave, that have no current choice, and that
  // the revision can't decide.
  claim if succeeds {
    are_doubtful(result.listed, term, (old session).revision.old_terms[term], choices)
      and every entry in result.listed {
        last Catalog.search(_, term, _) returned found and found.has(entry.object)
      }
  }

  // No object gained or lost the term during the search, so none has taken another's place.
  claim before Catalog.search(_, searched, _) {
    searched == term and Catalog.usage(_, term) returned _
  }

  claim if succeeds and result.state is :needs_choices(usage) {
    after Catalog.usage(_, _) returned earlier { earlier == usage or Catalog.search never called }
  }

  if session.known_retired.has(term) { return Standing { term, state: :retired } }

  before = session.catalog.usage(term)

  // Every page is read before anything is retagged, so that our own writes don't shift them.
  found = if before.count == 0 { List<Object>() } else { session.catalog.search(term, batch_size) }
  retag_in_batches(edit session, choices, term, found, batch_size)

  state = session.retire_if_unused(term)

  // If no object has the term, curators have already chosen for any that were found.
  :unsettled(usage) = state else return Standing { term, state }

  listed = doubtful_among(found, term, session.revision.old_terms[term], choices)
  is_complete = usage == before and usage.count == listed.size
  Standing { term, state: if is_complete { :needs_choices(usage) } else { state }, listed }
}

fn retag_in_batches(
  edit session: Session,
  choices: Choices,
  term: Str,
  found: [Object],
  batch_size: BatchSize,
) {
  proved require session.has_live_targets()
  claim if succeeds { session.carries_on_from(old session) }

  claim before Catalog.retag(_, _, batch) {
    not found.is_empty()
      and retags.are_retags_of(batch, found, old session.revision.old_terms, choices)
  }

  // The session is told of every term that it has to check.
  claim before Session.retag(_, batch, checked) {
    retags.give_only(batch, found, old session.revision.old_terms, checked)
  }

  chosen = choices.chosen_for(found)
  session.check_chosen(chosen)

  changes =
    found.filter_map(object => retags.retag_for(object, session.revision.old_terms, choices))

  // Each batch is a part of these, and so keeps the rule too.
  prove retags.are_retags_of(changes, found, session.revision.old_terms, choices)
  for batch in changes.chunks(batch_size) {
    // The revision stays the same from one batch to the next.
    invariant session.carries_on_from(old session)

    prove every retag in batch {
      any change in changes { identical(change, retag) }
    }

    accepted = session.retag(batch, chosen)
    reports.tell("retag {term}: {accepted} of {batch.size} confirmed")
  }
}

fn recheck_all(edit standings: List<Standing>, session: Session) {
  // No term comes twice, so counting one leaves the earlier ones' counts the latest.
  proved require standings.all_distinct(standing => standing.term)
  claim if succeeds {
    every standing in standings { standing.has_latest_usage() }
  }

  claim if succeeds {
    every standing in standings { not standing.lists_outdated_records(session) }
  }

  claim if succeeds {
    every standing in standings {
      standing.state is not :retired or session.known_retired.has(standing.term)
    }
  }

  claim standings.size == old standings.size
    and every i in 0..standings.size { standings[i].is_same_or_unsettled((old standings)[i]) }

  for edit standing in standings { standing.recheck(session) }
}

// A sweep can be long. Curators go on using a term that was kept early in it, and the children that
// it was kept for may have been moved or retired since. A later term's batch may also have had one
// of its objects, and a curator may have brought a retired term back.
fn Standing.recheck(edit self, session: Session) {
  claim @is_same_or_unsettled(old self)
  claim if succeeds { @has_latest_usage() and not @lists_outdated_records(session) }
  claim if succeeds and @state is :retired { session.known_retired.has(@term) }
  claim every other: Text { other == @term or Catalog.usage(_, other) never called }

  // The usage that the term has to have, or none if it's unsettled whatever its usage is.
  expected: Usage? = match @state {
    :unsettled(_) => return
    :retired => if session.known_retired.has(@term) { return } else { none }
    :needs_choices(usage) => if @lists_outdated_records(session) { none } else { usage }
    :has_children(usage, children) => {
      live_children = session.vocabulary.tree.live_children(@term)
      if Set.of(children) == Set.of(live_children) { usage } else { none }
    }
  }

  usage = session.catalog.usage(@term)
  if usage != expected { @state = :unsettled(usage) }
}

spec fn are_doubtful(listed: [ListedObject], term: Str, fate: Fate, choices: Choices) -> Bool {
  every entry in listed {
    fate.decide(entry.object) == :ask_curator(entry.doubt)
      and choices.current(entry.object, term) is none
  }
}

fn doubtful_among(
  objects: [Object],
  term: Str,
  fate: Fate,
  choices: Choices,
) -> List<ListedObject> {
  claim are_doubtful(result, term, fate, choices)
  claim every entry in result {
    any object in objects { object == entry.object }
  }

  claim if objects.all_distinct(object => object.id) {
    result.all_distinct(entry => entry.object.id)
  }

  var listed = List<ListedObject>()
  for at, object in objects {
    invariant every entry in listed {
      any i in 0..at { objects[i] == entry.object }
    }

    if choices.outcome(object, term, fate) is :ask_curator(doubt) {
      listed.push(ListedObject { object, doubt })
    }
  }

  listed
}

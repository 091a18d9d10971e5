// Makes every change to the catalog. Each is checked against a copy of the vocabulary, and sent
// with that copy's version, so the catalog accepts it only while the check still holds.
part retirement

import error
import ./catalogs { Catalog, Conflict, Usage, Vocabulary }
import ./objects { Object }
import ./other_terms { Unusable }
import ./plans { Plan }
import ./reports
import ./retags { Retag }
import ./revisions { Revision, is_target }
import ./tree { Step, TermId, Tree }

const max_conflicts_in_a_row = 20

pub type Session {
  pub readonly catalog: Catalog,
  pub readonly revision: Revision,
  pub readonly vocabulary: Vocabulary,
  conflicts_in_a_row: Int = 0,
  // For each object that has been in a batch, the latest version that a retag was based on.
  retagged: Map<Text, Int> = Map(),
  // The old terms that were found retired and unused, and haven't been seen live since. Curators
  // can't give an object a retired term, so there's no need to count these again. retirement.stet
  // says how this decides which terms are reported as retired.
  pub readonly known_retired: Set<Text> = Set(),
}
  claim every id in @known_retired { @vocabulary.tree.is_retired(id) }
  claim every method { identical(@revision, old @revision) }

pub fn Session.new(catalog: Catalog, revision: Revision) -> Session {
  claim if succeeds {
    identical(result.revision, revision)
      and is_latest_read(result.vocabulary)
      and result.known_retired.is_empty()
  }

  Session { catalog, revision, vocabulary: catalog.vocabulary() }
}

// Whether the copy has every term that objects may be given, and none of them is retired.
pub spec fn Session.has_live_targets(self) -> Bool {
  every id: TermId {
    if is_target(id, @revision.old_terms) { @vocabulary.tree.is_live(id) }
  }
}

// Whether these terms are live in the copy, and the revision retires none of them.
pub spec fn Session.can_give(self, ids: Set<TermId>) -> Bool {
  every id in ids {
    @vocabulary.tree.is_live(id) and not @revision.old_terms.has(id)
  }
}

spec fn Session.remembers(self, id: Str, version: Int) -> Bool {
  @retagged.get(id) is some(latest) and version <= latest
}

// Whether it knows of all that `earlier` did, and of each batch that the catalog has taken since.
pub spec fn Session.remembers_retags(self, earlier: Session) -> Bool {
  (every id, version in earlier.retagged { @remembers(id, version) })
    and every Catalog.retag(_, _, batch) returned _ {
      every retag in batch { @remembers(retag.id, retag.version) }
    }
}

// What each part of a run leaves true for the next.
pub spec fn Session.carries_on_from(self, earlier: Session) -> Bool {
  identical(@revision, earlier.revision)
    and @has_live_targets()
    and @has_counted_known_retired(earlier)
    and @remembers_retags(earlier)
}

spec fn is_latest_read(vocabulary: Vocabulary) -> Bool {
  last Catalog.vocabulary(_) returned fetched and identical(fetched, vocabulary)
}

// Creates and moves terms until the tree has its revised shape. The whole plan is checked before
// its first step is taken.
pub fn Session.reshape(edit self) {
  claim if succeeds { @carries_on_from(old self) }
  claim if succeeds {
    if Catalog.vocabulary called {
      @last_read_confirms_copy()
    } else {
      @has_same_retired_terms(old self)
    }
  }

  loop {
    // The copy is the one that this began with, or has just been read.
    invariant if Catalog.vocabulary called {
      is_latest_read(@vocabulary)
    } else {
      identical(@vocabulary, old @vocabulary)
    }

    invariant identical(@revision, old @revision) and @has_counted_known_retired(old self)

    return @take_planned_steps() catch Conflict(_) {
      @reread_after_conflict()
      continue
    }
  }
}

// Only a write meets a conflict, so without one the copy misses what curators do to the terms.
pub fn Session.catch_up(edit self) {
  claim if succeeds { @carries_on_from(old self) and @last_read_confirms_copy() }

  @reread()
  @reshape()
}

// The plan covers the revision's own targets, but curators may choose any term.
pub fn Session.check_chosen(self, chosen: Set<TermId>) {
  claim succeeds == @can_give(chosen)

  for id in chosen {
    if other_terms.obstacle_to(id, @revision, @vocabulary.tree) is some(obstacle) {
      fail Unusable { id, obstacle }
    }
  }
}

// Returns how many of the objects the catalog confirmed. `chosen` has the terms that curators chose
// for them.
pub fn Session.retag(edit self, batch: [Retag], chosen: Set<TermId>) -> Size {
  proved require @has_live_targets() and @can_give(chosen)
  claim if succeeds { @carries_on_from(old self) }
  claim if succeeds { @can_give(chosen) }
  claim before Catalog.retag(_, _, sent) { identical(sent, batch) }

  // **No object is given a retired term,** even one that a curator chose.
  claim before Session.send_batch(sender, _) { sender.can_give(chosen) }

  // The catalog doesn't say which it accepted, and a reply may be lost, so they all count.
  for retag in batch {
    edit latest = @retagged.get_or_insert(retag.id, retag.version)
    latest = max(latest, retag.version)
  }

  loop {
    invariant @carries_on_from(old self) and @can_give(chosen)
    invariant every retag in batch { @remembers(retag.id, retag.version) }

    confirmed = @send_batch(batch) catch Conflict(_) {
      @reread_after_conflict()

      // One of these fails if a term that the batch gives out has been retired.
      @reshape()
      @check_chosen(chosen)
      continue
    }

    @conflicts_in_a_row = 0
    return confirmed
  }
}

// Whether this record is from before one of the run's own retags of its object.
pub fn Session.has_outdated(self, object: Object) -> Bool {
  @retagged.get(object.id) is some(version) and object.version <= version
}

fn Session.send_batch(self, batch: [Retag]) -> Size {
  // **No object is given a retired term,** in the version that the request is based on.
  proved require @has_live_targets()
  claim before Catalog.retag(_, based_on, sent) {
    based_on == @vocabulary.version and identical(sent, batch)
  }

  @catalog.retag(@vocabulary.version, batch)
}

// Children come before their parents, since they have to be retired first.
pub fn Session.old_terms_bottom_up(self) -> List<Text> {
  claim every id: Text { result.has(id) == @revision.old_terms.has(id) }
  claim result.all_distinct(id => id)

  @revision.old_terms.keys().sorted_by(id => -@vocabulary.tree.depth(id))
}

fn Session.take_planned_steps(edit self) {
  claim if succeeds {
    @carries_on_from(old self) and @has_same_retired_terms(old self)
  }

  steps = Plan(@vocabulary.tree, @revision).steps
  for at, step in steps {
    invariant every id: TermId {
      if is_target(id, @revision.old_terms) {
        @vocabulary.tree.is_live(id) or plans.creates(steps[at..], id)
      }
    }

    @take_step(step)
  }
}

// Whether the parent is live in `current`, and putting the term there has given a Tree, which can't
// have a cycle.
spec fn is_safe_placement(current: Tree, id: Str, parent: TermId?) -> Bool {
  (if parent is some(above) { current.is_live(above) } else { true })
    and any Tree.apply(next, _) returned _ {
      tree.parent_of(next.terms, id) == parent
        and tree.differ_only_at(current.terms, next.terms, id)
    }
}

// If the catalog refuses the step, the copy is ahead of it, and has to be read again.
fn Session.take_step(edit self, step: Step) {
  // **No step makes a term its own ancestor,** since the copy has accepted each one that's sent.
  claim before Catalog.create(_, based_on, term) {
    based_on == old @vocabulary.version
      and step == :create(term)
      and is_safe_placement(old @vocabulary.tree, term.id, term.parent)
  }

  claim before Catalog.move(_, based_on, id, parent) {
    based_on == old @vocabulary.version
      and step == :move(id, parent)
      and is_safe_placement(old @vocabulary.tree, id, parent)
  }

  // The copy gets the step, and the version that the catalog gave for it.
  claim if succeeds and step is :create(term) {
    tree.parent_of(@vocabulary.tree.terms, term.id) == term.parent
      and last Catalog.create returned version
      and version == @vocabulary.version
  }

  claim if succeeds and step is :move(id, parent) {
    tree.parent_of(@vocabulary.tree.terms, id) == parent
      and last Catalog.move returned version
      and version == @vocabulary.version
  }

  @vocabulary.tree.apply(step)
  @vocabulary.version = match step {
    :create(term) => @catalog.create(@vocabulary.version, term)
    :move(id, parent) => @catalog.move(@vocabulary.version, id, parent)
  }

  @conflicts_in_a_row = 0
  reports.tell(reports.step_line(step))
}

fn Session.reread_after_conflict(edit self) {
  claim if succeeds { is_latest_read(@vocabulary) }
  claim every id in @known_retired { (old @known_retired).has(id) }

  @conflicts_in_a_row += 1
  if @conflicts_in_a_row >= max_conflicts_in_a_row {
    fail error.other("other edits got in the way of {max_conflicts_in_a_row} writes in a row")
  }

  @reread()
}

fn Session.reread(edit self) {
  // The version and the tree come from the same reply.
  claim if succeeds { is_latest_read(@vocabulary) }
  claim every id in @known_retired { (old @known_retired).has(id) }

  @vocabulary = @catalog.vocabulary()

  // A curator may have brought a term back, and it may have gained objects since its last count.
  @known_retired.retain(id => @vocabulary.tree.terms.get(id)?.is_retired == true)
}

// Retires old terms, and says when a run may report one as retired.
//
// That rule is `counts_as_retired`. It's about the calls that the run has made, so the code goes by
// `Session.known_retired` instead. This is why the two agree at the end of a sweep:
//
// 1. A term joins that set only in `retire_if_unused`, after a count of zero
//    (`has_counted_known_retired`). That's the first half of the rule.
// 2. Each term in the set is retired in the session's copy of the vocabulary, as Session claims. So
//    `Session.reread` drops any term that a curator has brought back.
// 3. The copy also has the run's own retirements, which no read has shown yet. So a sweep ends with
//    `Session.catch_up`, which leaves none of those (`last_read_confirms_copy`). That's the second
//    half.
// 4. `Standing.recheck`, in sweeps.stet, then leaves a term `:retired` only if it's in the set.
part of sessions

// Where an old term stands.
pub type TermState =
  | retired
  | has_children(Usage, List<TermId>)  // No object has it, but editors have to move these terms.
  | needs_choices(Usage)               // Its remaining objects are exactly those that are listed.
  | unsettled(Usage)                   // Some objects aren't accounted for, or it has just changed.

// Whether trying to retire a term could have left it so. Only a sweep can tell that its objects are
// all listed, so a term that's in use is unsettled.
pub spec fn TermState.has_its_reason(self) -> Bool {
  match self {
    :retired => true
    :has_children(usage, children) => usage.count == 0 and not children.is_empty()
    :needs_choices(_) => false
    :unsettled(usage) => usage.count > 0
  }
}

// ## The rule

pub spec fn counts_as_retired(id: Str) -> Bool {
  some_count_was_zero(id) and last_read_has_retired(id)
}

// Any count in the run will do, since a term that's known to be retired isn't counted again.
pub spec fn some_count_was_zero(id: Str) -> Bool {
  any Catalog.usage(_, counted) returned usage { counted == id and usage.count == 0 }
}

pub spec fn last_read_has_retired(id: Str) -> Bool {
  last Catalog.vocabulary(_) returned vocabulary and vocabulary.tree.is_retired(id)
}

// ## What the session keeps true for it

// Whether each term that has joined `known_retired` since `earlier` has had a count of zero.
spec fn Session.has_counted_known_retired(self, earlier: Session) -> Bool {
  every id in @known_retired { earlier.known_retired.has(id) or some_count_was_zero(id) }
}

// Whether each term that's retired in the copy was so in the vocabulary that was read last.
pub spec fn Session.last_read_confirms_copy(self) -> Bool {
  every id: Text {
    if @vocabulary.tree.is_retired(id) { last_read_has_retired(id) }
  }
}

// Whether the two copies have the same terms retired. Creations and moves keep this true, so a read
// still confirms the copy after them.
spec fn Session.has_same_retired_terms(self, earlier: Session) -> Bool {
  every id: Text {
    @vocabulary.tree.is_retired(id) == earlier.vocabulary.tree.is_retired(id)
  }
}

// ## Retiring a term

// Asking to retire a term takes more than `some_count_was_zero`. The zero has to be its latest
// count, and the request has to carry that count's version.
pub spec fn latest_count_is_zero(id: Str, usage_version: Int) -> Bool {
  last Catalog.usage(_, id) returned usage and usage.count == 0 and usage.version == usage_version
}

pub fn Session.retire_if_unused(edit self, id: Str) -> TermState {
  proved require @has_live_targets() and @revision.old_terms.has(id)
  claim if succeeds { @carries_on_from(old self) }
  claim if succeeds { result.has_its_reason() }
  claim before Catalog.retire(_, _, retired, usage_version) {
    retired == id and latest_count_is_zero(id, usage_version)
  }

  loop {
    invariant @carries_on_from(old self)

    state = @try_to_retire(id) catch Conflict(_) {
      @reread_after_conflict()
      @reshape()  // A curator may have given a merged term a new child.
      continue
    }

    if state is :retired { @known_retired.add(id) }
    return state
  }
}

fn Session.try_to_retire(edit self, id: Str) -> TermState {
  proved require @has_live_targets() and @revision.old_terms.has(id)
  claim if succeeds { @carries_on_from(old self) }
  claim if succeeds { result.has_its_reason() }
  claim if succeeds and result is :retired {
    @vocabulary.tree.is_retired(id) and some_count_was_zero(id)
  }

  // **No live term is left under a retired one,** in the version that the request is based on.
  claim before Catalog.retire(_, based_on, retired, _) {
    retired == id
      and based_on == old @vocabulary.version
      and not (old @vocabulary.tree).has_live_child(id)
  }

  // The copy changes only by a retirement, and then has the version that the catalog gave for it.
  claim if succeeds {
    identical(@vocabulary, old @vocabulary)
      or (@vocabulary.tree.is_retired(id)
        and last Catalog.retire returned version
        and version == @vocabulary.version)
  }

  usage = @catalog.usage(id)
  if usage.count > 0 { return :unsettled(usage) }

  children = @vocabulary.tree.live_children(id)
  if not children.is_empty() { return :has_children(usage, children) }
  if @vocabulary.tree.terms[id].is_retired { return :retired }

  @vocabulary.tree.retire(id)
  @vocabulary.version = @catalog.retire(@vocabulary.version, id, usage.version)
  @conflicts_in_a_row = 0
  reports.tell("retire {id}")
  :retired
}

// A catalog that behaves as CATALOG.md says, with curators who edit it between calls. It refuses
// only what's out of date, and fails the test if a write that it accepts breaks a rule in NOTES.md.
import json
import server/scenarios { FakeResponse, PeerRequest, Peers }
import ./objects { Object }
import ./tree { Term, TermId }

// Something that a curator does.
pub type Edit =
  | put_term(Term)
  | retire(Text)
  | revive(Text)
  | tag(Text, TermId)
  | untag(Text, TermId)
  | retitle(Text, Text)
  | redate(Text, Int, Int)
  | set_material(Text, Text)
  | delete(Text)

// A write of the program's that the catalog accepted, with what it replaced.
pub type Write = move(Term, parent: TermId?) | retire(Text) | retag(Object, tags: List<TermId>)

pub shared type FakeCatalog {
  pub terms: Map<Text, Term>,
  version: Int = 1,
  lists_backward: Bool = false,
  // The terms as of the last time that they were read.
  pub last_listed: Map<Text, Term> = Map(),
  pub objects: Map<Text, Object> = Map(),
  // How much an object's version rises with each edit.
  pub version_step: Int = 1,
  usage_versions: Map<Text, Int> = Map(),
  // Search doesn't find these objects.
  pub unindexed: List<Text> = [],
  // For this many more pages, search goes by the tags that the objects in `old_index` had.
  lagging_pages: Int = 0,
  old_index: List<Object> = [],
  // A search for one of these terms gives this total, however many hits it has.
  pub false_totals: Map<Text, Int> = Map(),
  // In the JSON of each page, the first text of each pair is replaced by the second.
  pub misprints: List<(Text, Text)> = [],
  // The first of these is made just before the next call whose path ends in its word.
  pub edits: List<(Text, Edit)> = [],
  // The first of these is made once that many more calls have been answered.
  pub timed_edits: List<(Int, Edit)> = [],
  // Each term's edits are made once, just after the program has retired it.
  pub edits_on_retiring: Map<Text, List<Edit>> = Map(),
  pub writes: List<Write> = [],
  // Whether a curator has changed a term, with nothing since but one count of each term. The counts
  // have to come last, so no run could have noticed that.
  pub has_late_term_edit: Bool = false,
  // For each term that was counted after the last call of another kind, the objects that it had.
  pub closing_counts: Map<Text, List<Text>> = Map(),
  // The tags that curators have added, by object.
  pub added_tags: Map<Text, List<Text>> = Map(),
  // Terms that were added after their own last count, with nothing but counts since. Some count has
  // to come last, so no run could have noticed these.
  pub added_too_late: Set<Text> = Set(),
  // A call gets a 429, with no Retry-After, if it comes this soon after the last that was served.
  pub min_gap: Duration = 0s,
  last_served: Moment = Moment.epoch(),
  // The next calls get these statuses, in turn and then over again. Only a 200 is served.
  pub statuses: List<Int> = [200],
  // How long each reply takes.
  pub delay_ms: Int = 0,
}

pub fn FakeCatalog.new(terms: [Term]) -> FakeCatalog {
  FakeCatalog { terms: Map.of(terms, term => (Text(term.id), term)) }
}

pub FakeCatalog is Peers {
  fn respond(edit self, request: PeerRequest) -> FakeResponse {
    response = @answer(request)
    FakeResponse { ..response, delay_ms: @delay_ms }
  }
}

fn FakeCatalog.answer(edit self, request: PeerRequest) -> FakeResponse {
  if request.header("authorization") != "Bearer placeholder" { return FakeResponse { status: 401 } }

  if @refusal() is some(status) { return FakeResponse { status } }

  if @edits.first() is some((word, _)) and request.route.last() == word {
    @curate(@edits.remove(0).1)
  }

  while @timed_edits.first() is some((0, _)) { @curate(@timed_edits.remove(0).1) }
  if not @timed_edits.is_empty() { @timed_edits[0].0 -= 1 }

  if request.route[1] != "usage" or @closing_counts.has(request.query["term"]) {
    @has_late_term_edit = false
  }

  if request.route[1] != "usage" { @closing_counts.clear() }
  @added_too_late.retain(term => request.route[1] == "usage" and request.query["term"] != term)
  if request.route[0] == "POST" and request.query["vocabulary"] != "{@version}" {
    return FakeResponse { status: 409 }
  }

  match request.route {
    ["GET", "terms"] => @vocabulary()
    ["POST", "terms", "create"] => @create(body_of<Term>(request))
    ["POST", "terms", "move"] => @move(body_of<Placement>(request))
    ["POST", "terms", "retire"] => @retire(request.text_at("id"), request.int_at("usage_version"))
    ["GET", "usage"] => @usage(request.query["term"])
    ["GET", "objects"] => @search(request.query)
    ["POST", "objects", "retag"] => @retag(body_of<List<Change>>(request))
    else => FakeResponse { status: 404 }
  }
}

fn FakeCatalog.refusal(edit self) -> Int? {
  status = @statuses.remove(0)
  @statuses.push(status)
  if status != 200 { return status }
  if Clock.now() - @last_served < @min_gap { return 429 }

  @last_served = Clock.now()
  none
}

fn body_of<T: json.Json + Owned>(request: PeerRequest) -> T {
  json.decode_strict<T>(request.body) catch e { panic("{e}") }
}

// An edit that can't be made, such as one of a deleted object, is left out.
pub fn FakeCatalog.curate(edit self, change: Edit) {
  match change {
    :put_term(term) => if not @is_retired(term.id) and @can_hold(term) { @curate_term(term) }
    :retire(id) => if @is_live(id) and @users_of(id).is_empty() and not @has_live_child(id) {
      @curate_term(Term { ..@terms[id], is_retired: true })
    }
    :revive(id) => if @is_retired(id) and @can_hold(@terms[id]) {
      @curate_term(Term { ..@terms[id], is_retired: false })
    }
    :tag(id, term) => {
      object = @objects.get(id) else return
      if not @is_live(term) or object.terms.has(term) { return }
      @put_object(Object { ..object, terms: object.terms + [term] })
      @added_tags.get_or_insert(id, []).push(term)
      @added_too_late.add(term)
    }
    :untag(id, term) => if @objects.get(id) is some(object) {
      @put_object(Object { ..object, terms: object.terms.filter(tag => tag != term) })
    }
    :retitle(id, title) => if @objects.get(id) is some(object) {
      @put_object(Object { ..object, title })
    }
    :redate(id, earliest, latest) => if @objects.get(id) is some(object) {
      @put_object(Object { ..object, earliest: :year(earliest), latest: :year(latest) })
    }
    :set_material(id, material) => if @objects.get(id) is some(object) {
      @put_object(Object { ..object, materials: [material] })
    }
    :delete(id) => if @objects.get(id) is some(object) {
      for term in object.terms { @usage_versions.increment(term) }
      @objects.retain((other, _) => other != id)
    }
  }
}

fn FakeCatalog.curate_term(edit self, term: Term) {
  _ = @put_term(term)
  @has_late_term_edit = true
}

// ## Terms

data Placement is json.Json { id: Text, parent: TermId? }

// CATALOG.md promises no order, so it changes with every read.
fn FakeCatalog.vocabulary(edit self) -> FakeResponse {
  terms = if @lists_backward { @terms.values().reversed() } else { @terms.values() }
  @lists_backward = not @lists_backward
  @last_listed = @terms
  FakeResponse { body: json.object().put("version", @version).put("terms", terms).finish() }
}

fn FakeCatalog.create(edit self, term: Term) -> FakeResponse {
  expect not @terms.has(term.id)
  @put_term(term)
}

fn FakeCatalog.move(edit self, placement: Placement) -> FakeResponse {
  @writes.push(:move(@terms[placement.id], placement.parent))
  @put_term(Term { ..@terms[placement.id], parent: placement.parent })
}

fn FakeCatalog.retire(edit self, id: Str, usage_version: Int) -> FakeResponse {
  if usage_version != (@usage_versions.get(id) else 0) { return FakeResponse { status: 409 } }
  expect @users_of(id).is_empty()  // Rule 1.
  expect not @has_live_child(id)   // Rule 5.
  @writes.push(:retire(id))
  response = @put_term(Term { ..@terms[id], is_retired: true })
  for change in @edits_on_retiring.swap_remove(id) else [] { @curate(change) }
  response
}

fn FakeCatalog.put_term(edit self, term: Term) -> FakeResponse {
  expect @can_hold(term)  // Rules 3 and 5.
  @terms[term.id] = term
  @version += 1
  FakeResponse { body: json.object().put("version", @version).finish() }
}

fn FakeCatalog.can_hold(self, term: Term) -> Bool {
  var above = term.parent
  while above is some(id) {
    if id == term.id or not @is_live(id) { return false }
    above = @terms[id].parent
  }

  true
}

pub fn FakeCatalog.is_live(self, id: Str) -> Bool {
  @terms.get(id) is some(term) and not term.is_retired
}

fn FakeCatalog.is_retired(self, id: Str) -> Bool { @terms.has(id) and not @is_live(id) }

pub fn FakeCatalog.has_live_child(self, id: Str) -> Bool {
  @terms.any((_, term) => not term.is_retired and term.parent == TermId(id))
}

// ## Objects

data Change is json.Json { id: Text, version: Int, terms: List<TermId> }

pub fn FakeCatalog.put_object(edit self, object: Object) {
  had = @objects.get(object.id)?.terms else []
  for term in had + object.terms {
    if had.has(term) != object.terms.has(term) { @usage_versions.increment(term) }
  }

  @objects[object.id] = Object { ..object, version: object.version + @version_step }
}

pub fn FakeCatalog.users_of(self, term: Str) -> List<Object> {
  @objects.values().filter(object => object.terms.any(tag => tag == term))
}

fn FakeCatalog.usage(edit self, term: Str) -> FakeResponse {
  @closing_counts[term] = @users_of(term).map(object => object.id)
  version = @usage_versions.get(term) else 0
  FakeResponse {
    body: json.object().put("count", @users_of(term).size).put("version", version).finish(),
  }
}

pub fn FakeCatalog.lag_for(edit self, pages: Int) {
  @lagging_pages = pages
  @old_index = @objects.values()
}

// The records are current even when the index isn't, so a deleted object leaves its page short.
fn FakeCatalog.search(edit self, query: Map<Text, Text>) -> FakeResponse {
  offset = query["offset"].to_int() else panic("offset is a number")
  limit = query["limit"].to_int() else panic("limit is a number")
  index = if @lagging_pages > 0 { @old_index } else { @objects.values() }
  @lagging_pages -= 1

  hits = index.filter(hit => hit.terms.has(query["term"]) and not @unindexed.has(hit.id))
  page = hits[min(offset, hits.size)..].first_items(limit).filter_map(hit => @objects.get(hit.id))
  total = @false_totals.get(query["term"]) else hits.size
  var body = json.object().put("total", total).put("objects", page).finish()
  for (right, wrong) in @misprints { body = body.replace(right, wrong) }
  FakeResponse { body }
}

fn FakeCatalog.retag(edit self, changes: [Change]) -> FakeResponse {
  var retagged = 0
  for change in changes {
    object = @objects.get(change.id) else continue
    if object.version != change.version { continue }
    expect change.terms.all(term => object.terms.has(term) or @is_live(term))  // Rule 5.
    @writes.push(:retag(object, change.terms))
    @put_object(Object { ..object, terms: change.terms })
    retagged += 1
  }

  FakeResponse { body: json.object().put("retagged", retagged).finish() }
}

// A catalog that behaves as CATALOG.md says, with curators who edit it between calls. It refuses
// only what's out of date, and fails the test if a write that it accepts breaks a rule in NOTES.md.
import json
import server/scenarios { FakeResponse, PeerRequest, Peers }
import ./tree { Term, TermId }

// Something that a curator does.
pub type Edit = put_term(Term)

pub shared type FakeCatalog {
  pub terms: Map<Text, Term>,
  version: Int = 1,
  // The first of these is made just before the next call whose path ends in its word.
  pub edits: List<(Text, Edit)> = [],
}

pub fn FakeCatalog.new(terms: [Term]) -> FakeCatalog {
  FakeCatalog { terms: Map.of(terms, term => (Text(term.id), term)) }
}

pub FakeCatalog is Peers {
  fn respond(edit self, request: PeerRequest) -> FakeResponse {
    if request.header("authorization") != "Bearer placeholder" {
      return FakeResponse { status: 401 }
    }

    if @edits.first() is some((word, _)) and request.route.last() == word {
      @curate(@edits.remove(0).1)
    }

    if request.route[0] == "POST" and request.query["vocabulary"] != "{@version}" {
      return FakeResponse { status: 409 }
    }

    match request.route {
      ["GET", "terms"] => FakeResponse {
        body: json.object().put("version", @version).put("terms", @terms.values()).finish(),
      }
      ["POST", "terms", "create"] =>
        @create(json.decode<Term>(request.body) catch e { panic("{e}") })
      ["POST", "terms", "move"] =>
        @move(json.decode<Placement>(request.body) catch e { panic("{e}") })
      else => FakeResponse { status: 404 }
    }
  }
}

fn FakeCatalog.curate(edit self, change: Edit) {
  match change {
    :put_term(term) => if @can_hold(term) { _ = @put_term(term) }
  }
}

// ## Terms

data Placement is json.Json { id: Text, parent: TermId? }

fn FakeCatalog.create(edit self, term: Term) -> FakeResponse {
  expect not @terms.has(term.id)
  @put_term(term)
}

fn FakeCatalog.move(edit self, placement: Placement) -> FakeResponse {
  @put_term(Term { ..@terms[placement.id], parent: placement.parent })
}

fn FakeCatalog.put_term(edit self, term: Term) -> FakeResponse {
  expect @can_hold(term)  // Rules 3 and 5.
  @terms[term.id] = term
  @version += 1
  FakeResponse { body: json.object().put("version", @version).finish() }
}

fn FakeCatalog.can_hold(self, term: Term) -> Bool {
  var above = term.parent
  while above is some(id) {
    if id == term.id or not @is_live(id) { return false }
    above = @terms[id].parent
  }

  true
}

pub fn FakeCatalog.is_live(self, id: Str) -> Bool {
  @terms.get(id) is some(term) and not term.is_retired
}

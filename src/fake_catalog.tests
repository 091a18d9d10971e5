// A catalog that behaves as CATALOG.md says.
import json
import server/scenarios { FakeResponse, PeerRequest, Peers }
import ./tree { Term }

pub shared type FakeCatalog { pub terms: Map<Text, Term>, version: Int = 1 }

pub fn FakeCatalog.new(terms: [Term]) -> FakeCatalog {
  FakeCatalog { terms: Map.of(terms, term => (Text(term.id), term)) }
}

pub FakeCatalog is Peers {
  fn respond(edit self, request: PeerRequest) -> FakeResponse {
    if request.header("authorization") != "Bearer placeholder" {
      return FakeResponse { status: 401 }
    }

    match request.route {
      ["GET", "terms"] => FakeResponse {
        body: json.object().put("version", @version).put("terms", @terms.values()).finish(),
      }
      else => FakeResponse { status: 404 }
    }
  }
}

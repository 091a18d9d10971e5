// The catalog's HTTP API, which CATALOG.md describes.
import error
import json { Json }
import system
import web
import ./tree { Term, TermId, Tree }

pub type Catalog { api: web.Client }

// `version` changes whenever anyone changes a term.
pub data Vocabulary { version: Int, tree: Tree }

data TermList is Json { version: Int, terms: List<Term> }

pub fn Catalog.from_env() -> Catalog {
  api = web.from_env(url: "CATALOG_URL", bearer: "CATALOG_TOKEN")
  retry = web.Retry { statuses: [429, 500, 502, 503, 504] }
  Catalog { api: web.Client { ..api, timeout: 30s, retry } }
}

pub fn Catalog.vocabulary(self) -> Vocabulary {
  list = @api.request("/terms", web.Request { max_body: system.no_limit }).parse_json<TermList>()
  terms = Tree(list.terms) catch refusal {
    fail error.other("the catalog's terms don't form a tree: {refusal.message()}")
  }

  Vocabulary { version: list.version, tree: terms }
}

// ## Writes
//
// Each names the version of the vocabulary that it was based on, and fails with Conflict if that's
// out of date. Those that change a term return the new version.

pub data Conflict {}

data Placement is Json { id: Text, parent: TermId? }
data NewVersion is Json { version: Int }

pub fn Catalog.create(self, based_on: Int, term: Term) -> Int {
  @write("/terms/create?vocabulary={based_on}", json.encode(term)).parse_json<NewVersion>().version
}

pub fn Catalog.move(self, based_on: Int, id: TermId, parent: TermId?) -> Int {
  body = json.encode(Placement { id, parent })
  @write("/terms/move?vocabulary={based_on}", body).parse_json<NewVersion>().version
}

// A write can be sent again, since it makes its own version out of date. So a Conflict may also
// mean that an earlier attempt went through, which the caller sees when it reads again.
fn Catalog.write(self, path: Url, body: Str) -> web.Response {
  @api.post(path, :json(body), effect: :repeatable) catch e {
    if e.source is :peer and e.code == "409" { fail Conflict {} }
    fail e
  }
}

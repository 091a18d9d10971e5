// The catalog's HTTP API, which CATALOG.md describes.
import error
import json { Json }
import system
import web
import ./objects { Object }
import ./quoting { quoted }
import ./retags { Retag }
import ./tree { Term, TermId, Tree }

// A page's total may be false, so a search also ends after this many in a row with no new object.
const max_fruitless_pages = 100

pub type Catalog { api: web.Client }

// `version` changes whenever anyone changes a term.
pub data Vocabulary { version: Int, tree: Tree }

// Exactly how many objects have a term. `version` changes whenever one gains or loses it.
pub data Usage is Json { count: Size, version: Int }

pub type BatchSize = Int where it >= 1

data TermList is Json { version: Int, terms: List<Term> }

pub fn Catalog.from_env() -> Catalog {
  api = web.from_env(url: "CATALOG_URL", bearer: "CATALOG_TOKEN")

  // With a budget, a catalog that keeps failing some calls would use up the later ones' tries.
  retry = web.Retry { statuses: [429, 500, 502, 503, 504], budget: false }
  Catalog { api: web.Client { ..api, timeout: 30s, retry } }
}

pub fn Catalog.vocabulary(self) -> Vocabulary {
  list = @fetch("/terms").parse_json<TermList>()
  terms = Tree(list.terms) catch refusal {
    fail error.other("the catalog's terms don't form a tree: {refusal.message()}")
  }

  Vocabulary { version: list.version, tree: terms }
}

pub fn Catalog.usage(self, term: Str) -> Usage { @fetch("/usage?term={term}").parse_json<Usage>() }

// Returns objects that have this term, each once. It may miss some, since results shift and lag.
pub fn Catalog.search(self, term: Str, page_size: BatchSize) -> List<Object> {
  claim if succeeds { are_different_users(result, term) }

  var found = Map<Text, Object>(), offset = 0, fruitless_pages = 0
  loop {
    invariant every id, object in found { object.id == id }

    reply = @fetch("/objects?term={term}&offset={offset}&limit={page_size}")
    (total, page) = objects.read_page(reply) catch e {
      fail error.with_context(e, "searching for {system.unquoted_line(quoted(term))}")
    }

    known = found.size
    for object in page { found[object.id] = object }
    fruitless_pages = if found.size > known { 0 } else { fruitless_pages + 1 }
    if fruitless_pages == max_fruitless_pages { break }

    // A page is empty if all of its objects were deleted, and more may follow. A short one may
    // also come from a catalog with a lower limit of its own, so the next starts right after it.
    covered: Int = if page.is_empty() { page_size } else { page.size }
    if covered >= total - offset { break }
    offset += covered
  }

  found.retain((_, object) => object.terms.any(tag => tag == term))
  found.values()
}

pub spec fn are_different_users(found: [Object], term: Str) -> Bool {
  found.all_distinct(object => object.id)
    and every object in found { object.terms.any(tag => tag == term) }
}

// A cache's answer could say that work is finished when it isn't.
fn Catalog.fetch(self, path: Url) -> web.Response {
  @api.request(path, web.Request {
    headers: [("cache-control", "no-cache")],
    max_body: system.no_limit,
  })
}

// ## Writes
//
// Each names the version of the vocabulary that it was based on, and fails with Conflict if that's
// out of date. Those that change a term return the new version.

pub data Conflict {}

data Placement is Json { id: Text, parent: TermId? }
data RetireRequest is Json { id: Text, usage_version: Int }
data NewVersion is Json { version: Int }
data Retagged is Json { retagged: Size }

pub fn Catalog.create(self, based_on: Int, term: Term) -> Int {
  @write("/terms/create?vocabulary={based_on}", json.encode(term)).parse_json<NewVersion>().version
}

pub fn Catalog.move(self, based_on: Int, id: TermId, parent: TermId?) -> Int {
  body = json.encode(Placement { id, parent })
  @write("/terms/move?vocabulary={based_on}", body).parse_json<NewVersion>().version
}

// There's also a Conflict if any object has gained or lost the term since `usage_version`.
pub fn Catalog.retire(self, based_on: Int, id: Str, usage_version: Int) -> Int {
  body = json.encode(RetireRequest { id, usage_version })
  @write("/terms/retire?vocabulary={based_on}", body).parse_json<NewVersion>().version
}

// Returns how many objects were changed. The catalog skips any that was edited since it was read.
pub fn Catalog.retag(self, based_on: Int, batch: [Retag]) -> Size {
  @write("/objects/retag?vocabulary={based_on}", json.encode(batch)).parse_json<Retagged>().retagged
}

// A write can be sent again, since it makes its own version out of date. So a Conflict may also
// mean that an earlier attempt went through, which the caller sees when it reads again.
fn Catalog.write(self, path: Url, body: Str) -> web.Response {
  @api.post(path, :json(body), effect: :repeatable) catch e {
    if e.source is :peer and e.code == "409" { fail Conflict {} }
    fail e
  }
}

// The catalog's HTTP API, which CATALOG.md describes.
import error
import json { Json }
import system
import web
import ./tree { Term, Tree }

pub type Catalog { api: web.Client }

// `version` changes whenever anyone changes a term.
pub data Vocabulary { version: Int, tree: Tree }

data TermList is Json { version: Int, terms: List<Term> }

pub fn Catalog.from_env() -> Catalog {
  api = web.from_env(url: "CATALOG_URL", bearer: "CATALOG_TOKEN")
  retry = web.Retry { statuses: [429, 500, 502, 503, 504] }
  Catalog { api: web.Client { ..api, timeout: 30s, retry } }
}

pub fn Catalog.vocabulary(self) -> Vocabulary {
  list = @api.request("/terms", web.Request { max_body: system.no_limit }).parse_json<TermList>()
  terms = Tree(list.terms) catch refusal {
    fail error.other("the catalog's terms don't form a tree: {refusal.message()}")
  }

  Vocabulary { version: list.version, tree: terms }
}

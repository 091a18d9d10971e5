import json
import ./samples { object_of, term_of }

fn catalog() -> Catalog {
  Catalog { api: web.Client { site: web.site("https://catalog.example") } }
}

fn search_giving(record: Str) -> List<Object> {
  page = `{"total": 1, "objects": [` + record + `]}`
  with web.Http = web.FakeHttp { replies: [web.reply(200, page)] } { catalog().search("ships", 10) }
}

test "an object whose title is null is found" {
  record = `{"id": "NG-1", "version": 3, "title": null, "terms": ["ships"]}`
  expect search_giving(record).map(object => object.id) == ["NG-1"]
}

// Tries each field both left out and null.
fn absent(fields: [Str]) -> Text {
  var members = ""
  for field in fields {
    if each(false, true) { members.add(", \"{field}\": null") }
  }

  members
}

test "an object's optional fields may be missing or null" {
  optional = absent(["title", "earliest", "latest", "materials"])
  expect search_giving(`{"id": "NG-1", "version": 0, "terms": ["ships"]` + optional + "}")
    == [object_of("NG-1", "ships")]
}

test "spaces around a date's ends don't matter" {
  ends = "\"earliest\" :\n null\r\n, \"latest\":\t1840.0 "
  expect search_giving(`{"id": "NG-1", "version": 0, "terms": ["ships"], ` + ends + "}")
    == [object_of("NG-1", "ships", none, 1840)]
}

test "a term's optional field may be missing or null" {
  term = `{"id": "a", "nl": "a (nl)", "en": "a (en)", "retired": false` + absent(["parent"]) + "}"
  list = `{"version": 1, "terms": [` + term + "]}"
  with web.Http = web.FakeHttp { replies: [web.reply(200, list)] } {
    expect catalog().vocabulary().tree.terms.values() == [term_of("a")]
  }
}

const odd_id = `NG "3"/é`

type Field = id | version | title | terms | materials

// Returns the message with which the search fails, if it does.
fn complaint_about(record: Str) -> Text? {
  _ = search_giving(record) catch e { return e.operator_message() }
  none
}

test "whatever is wrong with a record, the message has the term, and the id if that's text" (
  field: Field,
  value: json.Sample?,
) {
  var members = Map<Text, Text>()
  members["version"] = "1"
  members["terms"] = `["ships"]`
  members["id"] = json.quote(odd_id)
  if value is some(sample) {
    members[field.name] = json.encode(sample.tree())
  } else {
    _ = members.swap_remove(field.name)
  }

  record = "\{{members.map((name, source) => "\"{name}\": {source}").join(", ")}}"
  message = complaint_about(`{"id": "NG-1", "version": 1, "terms": []}, ` + record) else return
  expect message.contains("ships") and message.contains(field.name)
  expect message.contains(odd_id) == (field is not :id) and not message.contains("NG-1")
}

test "the term is named even if a record isn't an object, or isn't JSON" {
  record: Str = each("null", "[]", `"NG-3"`, `{"id": "NG-3", "earliest": NaN}`)
  expect complaint_about(record) is some(message) and message.contains("ships")
}

table Gap   | pages: Size {
  no_gap    | 0
  short     | 60
  just_less | 99
  limit     | 100
}

// Some pages with nothing new, and then one with a new object, which may have lost the term.
data Stretch { gap: Gap, repeats_records: Bool, has_lost_term: Bool }

fn page_of(records: [Text]) -> Text {
  `{"total": 1000000000, "objects": [` + records.join(", ") + "]}"
}

test "a search ends after 100 pages in a row with no new object, and no sooner" (
  stretches: [Stretch; 3],
  ends_with_repeats: Bool,
) {
  var pages = List<Text>(), seen = List<Text>(), expected = List<Text>()
  last = Stretch { gap: :limit, repeats_records: ends_with_repeats, has_lost_term: false }
  for i, stretch in stretches[..] + [last] {
    stale = if stretch.repeats_records { page_of(seen) } else { page_of([]) }
    pages.grow_by(stretch.gap.pages, stale)
    if stretch.gap is :limit { break }

    seen.push(json.encode(object_of("{i}", if stretch.has_lost_term { "sail" } else { "ships" })))
    pages.push(page_of(seen))
    if not stretch.has_lost_term { expected.push("{i}") }
  }

  var http = web.FakeHttp { replies: pages.map(page => web.reply(200, page)) }
  with web.Http = edit http {
    expect catalog().search("ships", 10).map(object => object.id) == expected
  }

  expect http.sent.size == pages.size
}

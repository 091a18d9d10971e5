// A museum's object, and how it's read from the records that search returns.
import error
import json { Json }
import system
import web
import ./quoting { quoted }
import ./tree { TermId }

// An object was made in some year from `earliest` to `latest`, either of which may be unknown. Its
// `version` changes whenever anyone edits it.
pub data Object {
  id: Text,
  version: Int,
  title: Text? = none,
  terms: List<TermId>,
  earliest: DateEnd = :unknown,
  latest: DateEnd = :unknown,
  materials: List<Text> = [],
}

pub Object is Json

// An end that can't be read keeps its value if that's text, for a curator to see.
pub type DateEnd = unknown | year(Int) | unreadable(Text?)

// Any JSON will do, so that one odd date can't stop a run.
pub DateEnd is StandIn {
  fn from_stand_in(take value: json.RawJson) -> DateEnd? {
    // Text comes first, since the reader of an Int would take a long number in quotes.
    if json.try_decode<Text>(value.text()) is some(text) { return :unreadable(text) }
    if json.try_decode<Int>(value.text()) is some(year) { return :year(year) }
    if value.text() == "null" { :unknown } else { :unreadable(none) }
  }

  // The program never sends a date, but the tests' fake catalog does. An unreadable value that
  // isn't text wasn't kept, so `false` takes its place, and reads back as the same case.
  fn stand_in(self) -> json.RawJson {
    match self {
      :unknown => json.encode_raw<Int?>(none)
      :year(year) => json.encode_raw(year)
      :unreadable(some(text)) => json.encode_raw(text)
      :unreadable(none) => json.encode_raw(false)
    }
  }
}

pub fn DateEnd.known_year(self) -> Int? {
  claim every year: Int { (result == year) == (self == :year(year)) }

  if self is :year(year) { year } else { none }
}

// ## Reading search results

// The records stay as JSON until each is read by itself, so that a malformed one can be named.
data Page is Json { total: Size, objects: List<json.RawJson> }

// What can still be read of a malformed record.
data Named is Json { id: Text }

// Returns how many hits the catalog says that the whole search has, and this page's objects.
pub fn read_page(reply: web.Response) -> (Size, List<Object>) {
  page = reply.parse_json<Page>()
  (page.total, page.objects.map(record => object_in(record)))
}

fn object_in(record: json.RawJson) -> Object {
  record.decode<Object>() catch e {
    named = json.try_decode<Named>(record.text())
      else fail error.other("an object with no readable id is malformed: {e}")
    fail error.other("object {system.unquoted_line(quoted(named.id))} is malformed: {e}")
  }
}

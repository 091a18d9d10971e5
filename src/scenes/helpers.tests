// The scenes in this folder run the real main against a fake catalog, on a simulated network and
// clock. This is what they share. Each file of them needs the two `with` lines below.
import server/scenarios { CommandResult, Peers, peer_address, write_file }
import /src/fake_catalog { FakeCatalog }
import /src/main
import /src/objects { Object }
import /src/samples { object_of, terms_of }

with scenarios
with Peers = museum()

// ## The demo's revision, which each scene starts with

pub const demo_revision: Str = embed "../../demo/revision.json"

pub fn museum() -> FakeCatalog {
  terms = terms_of(
    "places transport ships<transport harbours<ships cups mugs tankards<mugs plates metalware ceramics"
  )
  FakeCatalog(terms)
}

pub fn with_catalog(story: fn()) {
  settings: [Str] = ["CATALOG_URL={peer_address("catalog")}", "CATALOG_TOKEN=placeholder"]
  scenarios.run(
    main.main,
    autostart: false,
    settings: settings,
    files: [("revision.json", demo_revision)],
    story,
  )
}

// ## Smaller revisions

pub const mugs_merge = `{"term": "mugs", "into": "cups"}`

pub const ships_split = `
  {"term": "ships", "by_date": [{"into": "sail", "through": 1849}, {"into": "steam", "from": 1850}]}
  `

// Each entry is in JSON.
pub fn revision_of(create: [Text] = [], merge: [Text] = [], split: [Text] = []) -> Text {
  lists = [("create", create), ("merge", merge), ("split", split)].filter(
    ((_, entries)) => not entries.is_empty()
  )
  "\{" + lists.map(((name, entries)) => "\"{name}\": [{entries.join(", ")}]").join(", ") + "}"
}

// Replaces the demo's revision, and all of the museum's terms.
pub fn set_up(revision: Str, outline: Str) {
  write_file("revision.json", revision)
  Peers.terms = Map.of(terms_of(outline), term => (Text(term.id), term))
}

pub fn set_up_ships_and_mugs() {
  set_up(revision_of(merge: [mugs_merge], split: [ships_split]), "ships sail steam mugs cups")
}

// The revision creates dredgers, and the objects a, b and c each need a choice.
pub fn set_up_shipyards() {
  dredgers = `{"id": "dredgers", "nl": "baggerschepen", "en": "dredgers"}`
  set_up(revision_of(create: [dredgers], split: [ships_split]), "ships sail steam shipyards")
  for id in ["a", "b", "c"] { Peers.put_object(object_of(id, "ships", 1840, 1860)) }
}

// ## Objects and choices

// A value for `--batch` that's small enough to give several pages.
pub type PageSize = Int where 1 <= it <= 3

pub fn add_mugs(count: Int) {
  for i in 0..count { Peers.put_object(object_of("mug{i}", "mugs")) }
}

pub fn add_plate(id: Str, materials: List<Text>) {
  Peers.put_object(Object { ..object_of(id, "plates"), materials })
}

pub fn choices_file(rows: [Text]) -> Text { "object,term,version,choice\n{rows.join("\n")}\n" }

pub fn write_choices(name: Str, rows: [Text]) { write_file(name, choices_file(rows)) }

// ## What a run did

pub fn tags_of(id: Str) -> Text { Peers.objects[id].terms.join(" ") }

pub fn parent_of(id: Str) -> Text { Peers.terms[id].parent else "the top" }

pub fn failed(exit_code: u8, message: Str) -> CommandResult {
  CommandResult { exit_code, stderr: "revise: {message}\n" }
}

// Compares the demo's revision with a plain model of it, on drawn objects.
import server/scenarios { Peers, run_command }
import ./helpers { museum, tags_of, with_catalog }
import ./list_rows { listed_objects }
import /src/model { Material, Year }
import /src/objects { Object }
import /src/samples { object_of }

with scenarios
with Peers = museum()

type Tag = ships | mugs | plates | cups | places
type Route = objects | usage | retag | retire

// A curator adds each of `late_tags` during the run, just before a call to that route.
data Piece {
  tags: [Tag; 2],
  earliest: Year?,
  latest: Year?,
  materials: [Material; 2],
  late_tags: [(Route, Tag)?; 2],
}

fn expected_tag(piece: Piece, tag: Str) -> Text {
  low = piece.earliest else 0
  high = piece.latest else 9999
  is_metal = piece.materials.has(:tin) or piece.materials.has(:zilver)
  is_ceramic = piece.materials.has(:faience)
  match tag {
    "plates" if piece.materials.has(:hout) => tag
    "mugs" => "cups"
    "ships" if low <= high <= 1849 => "sail"
    "ships" if 1850 <= low <= high => "steam"
    "plates" if is_metal and not is_ceramic => "metalware"
    "plates" if is_ceramic and not is_metal => "ceramics"
    else => tag
  }
}

test "matches a plain model, while curators add tags" (pieces: [Piece; 4]) {
  set_time_limit(120s)
  with_catalog(() => {
    for i, piece in pieces {
      tags = piece.tags.map(tag => tag.name).join(" ")
      materials = piece.materials.map(material => material.spelling())
      Peers.put_object(Object { ..object_of("{i}", tags, piece.earliest, piece.latest), materials })
      for (route, tag) in piece.late_tags.filter_map(late => late) {
        Peers.edits.push((route.name, :tag("{i}", tag.name)))
      }
    }

    var run = run_command("apply revision.json --batch 2")
    while not Peers.added_too_late.is_empty() { run = run_command("apply revision.json") }

    var waiting = List<Text>()
    for i, piece in pieces {
      given = piece.tags.map(tag => Text(tag.name)) + (Peers.added_tags.get("{i}") else [])
      expected = Set.of(given.map(tag => expected_tag(piece, tag)))
      expect Set.of(tags_of("{i}").words().map(word => Text(word))) == expected
      for old_term in ["ships", "plates"] {
        if expected.has(old_term) { waiting.push("{i}") }
      }
    }

    expect listed_objects(run).sorted() == waiting
    expect run.exit_code == if waiting.is_empty() { 0 } else { 1 }
    for id in ["mugs", "plates", "ships"] {
      expect Peers.is_live(id) == (Peers.users_of(id).size > 0)
    }
  })
}

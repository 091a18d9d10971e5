// Records whose date can't be read, or that are malformed.
import csv
import json
import printf
import server/scenarios { CommandResult, Peers, run_command, write_file }
import ./helpers { museum, set_up_ships_and_mugs, tags_of, with_catalog }
import ./list_rows { ListRow, filled_in, plain_ship_terms, rows_of }
import /src/model { Year }
import /src/objects { Object }
import /src/samples { object_of }

with scenarios
with Peers = museum()

test "an object whose date can't be read is left to a curator only by a split by date" {
  with_catalog(() => {
    set_up_ships_and_mugs()
    Peers.put_object(object_of("a", "ships", 1640, 1660))
    Peers.put_object(object_of("b", "ships", 1840, 1845))
    Peers.put_object(object_of("c", "ships", 1900, 1910))
    Peers.put_object(object_of("d", "mugs", 1650, 1651))
    Peers.misprints = [
      ("1840", `"ca. 1840"`),
      ("1910", "1910.5"),
      ("1650", `"1650"`),
      ("1651", "null"),
    ]

    expect run_command("plan revision.json") == CommandResult {
      stdout: "retag mugs: 1 to cups\nretag ships: 1 to sail, 0 to steam, 2 for a curator\n",
    }

    first = run_command("apply revision.json")
    expect first.exit_code == 1 and not Peers.is_live("mugs")
    expect tags_of("a") == "sail" and tags_of("d") == "cups"
    row_b = ListRow {
      object: "b",
      earliest: "ca. 1840",
      latest: "1845",
      term: "ships",
      reason: "its date can't be read",
      candidates: plain_ship_terms,
      version: "1",
    }

    expect rows_of(first) == [row_b, ListRow { ..row_b, object: "c", earliest: "1900", latest: "" }]

    write_file("filled.csv", filled_in(first, ["sail", "steam"]))
    expect run_command("apply revision.json --choices filled.csv").exit_code == 0
    expect tags_of("b") == "sail" and tags_of("c") == "steam" and not Peers.is_live("ships")
  })
}

test "a date in text is marked if a spreadsheet would run or change it, and is never a year" {
  with_catalog(() => {
    (text, cell) = each(
      ("1840-5", "'1840-5"),
      ("=A1", "'=A1"),
      ("1650", "1650"),
      ("9007199254740993", "'9007199254740993"),
    )
    Peers.put_object(Object { ..object_of("a", "ships", -50), latest: :unreadable(text) })
    row = rows_of(run_command("apply revision.json"))[0]
    expect row.earliest == "-50" and row.latest == cell and row.materials == ""
    expect row.term == "ships" and row.reason == "its date can't be read"
  })
}

// What a record may have for one end of its date. A script in Python may send 1849 as 1849.0.
type SentEnd =
  | year(Year, has_point: Bool)
  | null
  | text(Text)
  | digits_as_text(Int)
  | fraction(Year)
  | too_large
  | bool(Bool)
  | in_list(json.Sample)
  | in_object(json.Sample)

fn SentEnd.source(self) -> Text {
  match self {
    :year(year, has_point) => if has_point { "{year}.0" } else { "{year}" }
    :null => "null"
    :text(text) => json.quote(text)
    :digits_as_text(number) => "\"{number}\""
    :fraction(year) => "{year}.5"
    :too_large => "9223372036854775808"
    :bool(value) => "{value}"
    :in_list(item) => "[{json.encode(item.tree())}]"
    :in_object(item) => "\{\"year\": {json.encode(item.tree())}}"
  }
}

fn SentEnd.cell(self) -> Text {
  match self {
    :year(number, _) => "{number}"
    :digits_as_text(number) => "{number}"
    :text(text) => printf.replace_control_chars(text)
    else => ""
  }
}

test "whatever is sent for a date, the run goes on, and a split by date uses only years" (
  earliest: SentEnd,
  latest: SentEnd,
) {
  set_time_limit(120s)
  with_catalog(() => {
    Peers.put_object(object_of("a", "ships mugs plates", 7, 8, "tin"))
    Peers.misprints = [
      (`"earliest":7,"latest":8`, "\"earliest\":{earliest.source()},\"latest\":{latest.source()}"),
    ]
    run = run_command("apply revision.json")
    expect tags_of("a").ends_with(" cups metalware")

    if [earliest, latest].all(end => end is :year(_, _) | :null) {
      expect run.exit_code <= 1 and not run.stdout.contains("can't be read")
      return
    }

    expect run.exit_code == 1 and tags_of("a") == "ships cups metalware"
    [row] = rows_of(run) else panic("one row is listed")
    expect csv.unescape_formula(row.earliest) == earliest.cell()
    expect csv.unescape_formula(row.latest) == latest.cell()
    expect row.reason == "its date can't be read"
  })
}

test "a malformed record stops the run, and is named" {
  with_catalog(() => {
    set_up_ships_and_mugs()
    Peers.put_object(object_of("NG-1", "ships", 1640, 1660))
    Peers.put_object(object_of("NG-3", "ships", materials: "tin"))
    Peers.misprints = [(`["tin"]`, `"tin"`)]
    run = run_command("{each("plan", "apply")} revision.json")
    expect run.exit_code == 3
      and run.stderr.lines().last() is some(message)
      and ["NG-3", "ships", "materials"].all(word => message.contains(word))
    expect tags_of("NG-1") == "ships" and tags_of("NG-3") == "ships"
  })
}

// Materials that the editors didn't foresee.
import server/scenarios { CommandResult, Peers, run_command, write_file }
import ./helpers { add_plate, museum, tags_of, with_catalog }
import ./list_rows { reasons_of }

with scenarios
with Peers = museum()

const plates_revision = `
  {"split": [{"term": "plates", "ignore": ["verf"], "by_material": [
    {"into": "metalware", "materials": ["tin", "zilver"]},
    {"into": "ceramics", "materials": ["faïence", "porselein"]}
  ]}]}
  `

test "a curator is asked about an unlisted material, until editors list or ignore it" {
  with_catalog(() => {
    add_plate("a", ["aardewerk", "zilver"])
    add_plate("b", ["faience", "tin"])
    add_plate("c", ["tin", " VERF "])
    add_plate("d", ["verf"])
    add_plate("e", ["porselein", "zilver", "aardewerk", "Aardewerk"])
    add_plate("f", ["porselein", " "])
    add_plate("g", ["hout"])
    add_plate("h", ["Aardewerk", "faïence"])

    write_file("revision.json", plates_revision)
    expect run_command("plan revision.json") == CommandResult {
      stdout: """
        retag plates: 1 to metalware, 1 to ceramics, 6 for a curator
        unlisted in plates: aardewerk (3); faience (1); hout (1)

        """,
    }

    first = run_command("apply revision.json")
    expect first.exit_code == 1 and Peers.is_live("plates")
    expect tags_of("c") == "metalware" and tags_of("f") == "ceramics"
    expect reasons_of(first) == [
      "a: it has a material that the split doesn't list",
      "b: it has a material that the split doesn't list",
      "d: it has none of the listed materials",
      "e: its materials lead to different terms",
      "g: it has none of the listed materials",
      "h: it has a material that the split doesn't list",
    ]

    amended = plates_revision
      .replace(`"porselein"`, `"porselein", "aardewerk", "faience"`)
      .replace(`"verf"`, `"verf", "hout"`)
    write_file("revision.json", amended)
    expect run_command("plan revision.json")
      == CommandResult { stdout: "retag plates: 0 to metalware, 1 to ceramics, 5 for a curator\n" }

    second = run_command("apply revision.json")
    expect second.exit_code == 1 and tags_of("h") == "ceramics"
    expect reasons_of(second) == [
      "a: its materials lead to different terms",
      "b: its materials lead to different terms",
      "d: it has none of the listed materials",
      "e: its materials lead to different terms",
      "g: it has none of the listed materials",
    ]
  })
}

test "plan gives unlisted materials as they're matched, by count and then by code point" {
  with_catalog(() => {
    add_plate("a", ["Émail", "\u{1f332}", "\u{fffc}", "zink", " ZINK"])
    add_plate("b", ["E\u{301}MAIL", "zink", "been\nivoor", "", "Verf"])
    write_file("revision.json", plates_revision)
    expect run_command("plan revision.json").stdout.lines()[1..] == [
      "unlisted in plates: zink (2); émail (2); been\u{fffd}ivoor (1); \u{fffc} (1); \u{1f332} (1)",
    ]
  })
}

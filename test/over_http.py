#!/usr/bin/env python3
"""Runs the built program, $PROGRAM, against the demo's catalog over real HTTP."""
import csv
import json
import os
import sys
from pathlib import Path

DEMO = Path(__file__).resolve().parent.parent / "demo"
sys.dont_write_bytecode = True
sys.path.insert(0, str(DEMO))
from catalog import run_against, small_museum


def revise(catalog, arguments, expected_code):
    command = [os.environ["PROGRAM"], *arguments]
    run = run_against(catalog, command, capture_output=True, encoding="utf-8", timeout=300)
    assert run.returncode == expected_code, (run.returncode, run.stderr[-2000:])
    return run


def listed_rows(catalog, revision, expected_code, *options):
    run = revise(catalog, ["apply", revision, "--pause", "0s", *options], expected_code)
    return list(csv.DictReader(run.stdout.splitlines()))


def apply(catalog, revision, expected_code):
    """Returns the ids of the objects that are listed for a curator."""
    return [row["object"] for row in listed_rows(catalog, revision, expected_code)]


def save_sheet(name, rows, delimiter):
    with open(name, "w", encoding="utf-8-sig", newline="") as file:
        sheet = csv.DictWriter(file, rows[0].keys(), delimiter=delimiter)
        sheet.writeheader()
        sheet.writerows(rows)


def retired_terms(catalog):
    return {id for id, term in catalog.terms.items() if term["retired"]}


def test_demo():
    catalog = small_museum()
    assert apply(catalog, DEMO / "revision.json", 1) == ["NG-3", "BK-3"]
    assert retired_terms(catalog) == {"mugs"}

    catalog.set_tags("NG-3", ["sail"])
    catalog.set_tags("BK-3", ["ceramics"])
    assert apply(catalog, DEMO / "revision.json", 0) == []
    assert retired_terms(catalog) == {"mugs", "plates", "ships"}


def test_lagging_search():
    catalog = small_museum()
    catalog.old_index["ships"] = list(catalog.users["ships"])
    catalog.set_tags("NG-3", ["sail"])
    catalog.add_object("NG-4", "Scheepsmodel", ["ships"])
    assert apply(catalog, DEMO / "revision.json", 3) == ["BK-3"]

    catalog.old_index.clear()
    assert apply(catalog, DEMO / "revision.json", 1) == ["NG-4", "BK-3"]


def test_deletion_before_a_batch():
    catalog = small_museum()
    write = catalog.write

    def delete_and_write(path, query, body):
        if path == "/objects/retag" and body[0]["id"] == "NG-1":
            catalog.delete_object("NG-1")
        return write(path, query, body)

    catalog.write = delete_and_write
    assert apply(catalog, DEMO / "revision.json", 1) == ["NG-3", "BK-3"]
    assert not catalog.users["sail"] and list(catalog.users["steam"]) == ["NG-2"]


def test_large_museum(term_count=50_000, merge_count=500, object_count=100_000):
    def term(number):
        return f"../één & {number}+?"  # An id can hold anything that's special in a URL.

    catalog = small_museum()
    for i in range(term_count):
        catalog.add_term(term(i), f"onderwerp {i}", f"subject {i}", term(i // 4) if i else None)
    for i in range(object_count):
        tags, year = ["ships", term(1 + i % merge_count)], 1700 + i % 300
        catalog.add_object(f"N{i}", "Prent", tags, earliest=year, latest=year + 10)

    merged = [term(i) for i in range(1, merge_count + 1)]
    revision = json.loads((DEMO / "revision.json").read_text())
    revision["merge"] += [{"term": id, "into": "places"} for id in merged]
    Path("large.json").write_text(json.dumps(revision))
    listed = apply(catalog, "large.json", 1)

    for i in range(object_count):
        record = catalog.objects[f"N{i}"]
        year = record["earliest"]
        ship = "sail" if year < 1840 else "ships" if year < 1850 else "steam"
        assert record["terms"] == [ship, "places"], record
    assert listed == [*catalog.users["ships"], "BK-3"]  # BK-3 is the demo's doubtful plate.
    assert retired_terms(catalog) == {"mugs", *merged}


def test_many_unlisted_materials(object_count=100_000):
    catalog = small_museum()
    for i in range(object_count):
        others = ["Aardewerk", f"hout {i}"] if i % 2 else ["verf", " "]
        catalog.add_object(f"N{i}", "Bord", ["plates"], materials=["tin", *others])
    doubtful = range(1, object_count, 2)

    run = revise(catalog, ["plan", DEMO / "revision.json"], 0)
    half, woods = len(doubtful), sorted(f"hout {i}" for i in doubtful)
    assert run.stdout.splitlines()[-2:] == [
        f"retag plates: {half} to metalware, 1 to ceramics, {half + 1} for a curator",
        f"unlisted in plates: aardewerk ({half}); " + "; ".join(f"{wood} (1)" for wood in woods),
    ]

    listed = apply(catalog, DEMO / "revision.json", 1)
    assert listed == ["NG-3", "BK-3", *(f"N{i}" for i in doubtful)]
    assert list(catalog.users["metalware"]) == [f"N{i}" for i in range(0, object_count, 2)]


def test_many_odd_dates(object_count=100_000):
    catalog = small_museum()
    values = [1840.0, "ca. 1840", "1840", 1840.5, True, [1840], {"year": 1840}, 2**63]
    sent = {f"N{i}": values[i % len(values)] for i in range(object_count)}
    for id, value in sent.items():
        catalog.add_object(id, "Prent", ["ships", "mugs"], earliest=value, latest=1845)

    rows = listed_rows(catalog, DEMO / "revision.json", 1)
    unreadable = [row for row in rows if row["reason"] == "its date can't be read"]
    assert {row["object"]: row["earliest"] for row in unreadable} == {
        id: value if isinstance(value, str) else "" for id, value in sent.items() if value != 1840
    }
    for id, value in sent.items():
        assert catalog.objects[id]["terms"] == ["sail" if value == 1840 else "ships", "cups"]


def test_round_trip(object_count=200_000):
    """Every fifth object needs a choice, and has a tag that the first run replaces."""
    catalog, revision = small_museum(), DEMO / "revision.json"
    for id in ["NG-3", "BK-3"]:
        catalog.delete_object(id)
    forms = ["{}-4", "'t {}", "00{}", "={}", "a;-b{}", "é\t{}", '"{}" ']
    ids = [forms[i % len(forms)].format(i) for i in range(object_count)]
    for i, id in enumerate(ids):
        latest = 1849 if i % 5 else 1860
        catalog.add_object(id, "Prent", ["ships", "mugs"], earliest=1840, latest=latest)
    doubtful = ids[::5]

    rows = listed_rows(catalog, revision, 1)
    assert len(rows) == len(doubtful)
    picks = [["sail"], ["steam"], ["sail", "steam"]]
    for i, row in enumerate(rows):
        row["choice"] = "; ".join(picks[i % 3])
    save_sheet("even.csv", rows[::2], ";")
    save_sheet("odd.csv", rows[::-2], ",")
    choices = ["--choices", "even.csv", "--choices", "odd.csv"]

    catalog.set_tags(doubtful[0], ["ships", "places"])
    catalog.delete_object(doubtful[1])
    lines = revise(catalog, ["plan", revision, *choices], 0).stdout.splitlines()
    assert f"choices for ships: {len(rows) - 2} current, 1 out of date, 1 not found" in lines

    [row] = listed_rows(catalog, revision, 1, *choices)
    assert row["reason"].endswith("; changed since this was chosen: sail")
    for i, id in enumerate(doubtful[2:], 2):
        assert catalog.objects[id]["terms"] == [*picks[i % 3], "cups"], catalog.objects[id]

    save_sheet("again.csv", [{**row, "choice": "steam"}], ",")
    assert listed_rows(catalog, revision, 0, *choices, "--choices", "again.csv") == []
    assert catalog.objects[doubtful[0]]["terms"] == ["steam", "places"]

    save_sheet("wrong.csv", [{**rows[0], "choice": f"zeil {i}"} for i in range(len(rows))], ",")
    refusal = revise(catalog, ["apply", revision, "--choices", "wrong.csv"], 2).stderr
    assert refusal.count("isn't a candidate") == len(rows)


def test_many_other_terms(term_count=50_000, object_count=40_000):
    """Each object is given a different term from outside the candidates."""
    catalog, revision = small_museum(), DEMO / "revision.json"
    for i in range(term_count):
        catalog.add_term(f"werf {i}", f"werf {i}", f"shipyard {i}")
    picks = {f"N{i}": f"werf {i}" for i in range(object_count)}
    for id in picks:
        catalog.add_object(id, "Prent", ["ships"])
    rows = [dict(object=id, term="ships", version=1, choice=f"other:{picks[id]}") for id in picks]

    slips = [{**row, "choice": row["choice"] + "?; other:mugs"} for row in rows]
    save_sheet("slips.csv", slips, ",")
    version = catalog.version
    run = revise(catalog, ["apply", revision, "--choices", "slips.csv"], 2)
    assert run.stderr.count("isn't in the vocabulary") == object_count
    assert run.stderr.count("is to be retired") == object_count
    assert run.stdout == "" and catalog.version == version

    save_sheet("others.csv", rows, ",")
    lines = revise(catalog, ["plan", revision, "--choices", "others.csv"], 0).stdout.splitlines()
    gains = ", ".join(f"1 to {term}" for term in sorted(picks.values()))
    assert f"retag ships: 1 to sail, 1 to steam, {gains}, 1 for a curator" in lines

    listed = listed_rows(catalog, revision, 1, "--choices", "others.csv")
    assert [row["object"] for row in listed] == ["NG-3", "BK-3"]
    assert all(catalog.objects[id]["terms"] == [term] for id, term in picks.items())


if __name__ == "__main__":
    test_demo()
    test_lagging_search()
    test_deletion_before_a_batch()
    test_large_museum()
    test_many_unlisted_materials()
    test_many_odd_dates()
    test_round_trip()
    test_many_other_terms()

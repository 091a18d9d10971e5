#!/usr/bin/env python3
"""Runs the built program against slow and failing catalogs in real time, for about three minutes.

    stet build && PROGRAM=tmp/main slow/long_runs.py
"""
import itertools
import json
import os
import sys
import tempfile
import time
from pathlib import Path

sys.dont_write_bytecode = True
sys.path.insert(0, str(Path(__file__).resolve().parent.parent / "demo"))
from catalog import Catalog, run_against

PERIODS = [{"into": "sail", "through": 1849}, {"into": "steam", "from": 1850}]


def museum(term, object_count):
    catalog = Catalog()
    for id in ["transport", "ships", "sail", "steam", "mugs", "cups"]:
        catalog.add_term(id, id, id, "transport" if id == "ships" else None)
    for i in range(object_count):
        catalog.add_object(f"N{i}", "Prent", [term])
    return catalog


def before_each_call(catalog, hook):
    """If the hook returns a status, the call gets that, and isn't served."""

    def wrap(serve):
        return lambda *call: (status, {}) if (status := hook()) else serve(*call)

    catalog.read, catalog.write = wrap(catalog.read), wrap(catalog.write)


def revise(catalog, command, expected_code, merged=()):
    """Returns how many seconds the run took."""
    revision = {
        "merge": [{"term": id, "into": "cups"} for id in ["mugs", *merged]],
        "split": [{"term": "ships", "by_date": PERIODS}],
    }
    with tempfile.NamedTemporaryFile("w") as file:
        json.dump(revision, file)
        file.flush()
        start = time.monotonic()
        arguments = [os.environ["PROGRAM"], command, file.name]
        run = run_against(catalog, arguments, capture_output=True, encoding="utf-8", timeout=300)
    assert run.returncode == expected_code, (run.returncode, run.stderr[-2000:])
    seconds = time.monotonic() - start
    print(f"{command} exited with {run.returncode} after {seconds:.0f} s")
    return seconds


def test_rate_limit(object_count=12_000):
    catalog, last_served = museum("mugs", object_count), 0

    def limit():
        nonlocal last_served
        if time.monotonic() - last_served < 0.1:
            return 429
        last_served = time.monotonic()

    before_each_call(catalog, limit)
    revise(catalog, "apply", 0)
    assert len(catalog.users["cups"]) == object_count


def test_every_second_call_failing(object_count=30_000):
    catalog, statuses = museum("mugs", object_count), itertools.cycle([502, None])
    before_each_call(catalog, lambda: next(statuses))
    revise(catalog, "plan", 0)
    revise(catalog, "apply", 0)
    assert len(catalog.users["cups"]) == object_count


def test_finished_merges(are_retired):
    catalog, merged = museum("ships", 1_000), [f"t{i}" for i in range(500)]
    for id in merged:
        catalog.add_term(id, id, id, retired=are_retired)
    start = time.monotonic()

    def wait_and_curate():
        time.sleep(0.02)
        chosen = len(catalog.users["sail"])
        if time.monotonic() - start >= 15 * (chosen + 1):
            catalog.set_tags(f"N{chosen}", ["sail"])

    before_each_call(catalog, wait_and_curate)
    assert revise(catalog, "apply", 1, merged) < 60
    assert all(catalog.terms[id]["retired"] for id in merged)


if __name__ == "__main__":
    test_rate_limit()
    test_every_second_call_failing()
    test_finished_merges(are_retired=False)
    test_finished_merges(are_retired=True)

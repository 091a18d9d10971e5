# Museum vocabulary revision
`revise` carries merges, splits and moves in a museum's subject vocabulary through its online catalog, while curators go on editing. It creates and moves terms, retags objects in batches, and sweeps again for those that search missed. Then it retires the old terms that are unused, and lists the objects that need a curator's choice.

## Running it
Try it on a small catalog in memory, which starts afresh each time:

    stet build
    python3 demo/catalog.py tmp/main plan demo/revision.json
    python3 demo/catalog.py tmp/main apply demo/revision.json > tmp/choices.csv

For a real catalog, set `CATALOG_URL` and `CATALOG_TOKEN`, and run the program by itself. [CATALOG.md](CATALOG.md) has the API that it expects.

`plan` shows what would happen. `apply` does it, with progress on standard error and the curators' list, as CSV, on standard output. `apply --help` has its options. A curator chooses by replacing the old tag in the catalog. After that, or after any failure, run the same command again.

| Exit code | Meaning |
|-|-|
| 0 | The plan was shown, or the revision is complete |
| 1 | Some old terms are kept, for a curator's choice or because they have narrower terms |
| 2 | A setting or the revision is invalid, or the revision doesn't fit the catalog as it now is |
| 3 | Unfinished: the catalog failed, the sweeps ran out, or the list couldn't be written. Any list may be incomplete |

## A revision
It's a JSON object with up to four lists, as in [demo/revision.json](demo/revision.json).

| List | Each entry has |
|-|-|
| `create` | `id`, the labels `nl` and `en`, and a `parent` unless it's at the top |
| `move` | `term`, and its new `parent` unless it goes to the top |
| `merge` | `term`, and the term that it goes `into` |
| `split` | `term`, and either `by_date`, a list of `{into, from, through}`, or `by_material`, a list of `{into, materials}` |

A period includes both of its years, and either may be left out. An object is assigned only if its whole date range is within one period, or if all its listed materials lead to one term. [NOTES.md](NOTES.md) has the finer rules.

## What's proved
- It asks to retire a term only when the catalog's latest count was of that term and was zero, and it passes on that count's version.
- When a split by date assigns a term, every year in the range belongs to that term and to no other. A missing or reversed range is never assigned, and one whose two years are in the same period always is.
- When a split by material assigns a term, one of the materials leads to it, and none leads elsewhere.
- No term is ever its own ancestor in the program's copy of the tree. Every creation and move is made in that copy before it's sent, along with the copy's version.
- An object's new tags are exactly its old ones with each decided term replaced, and they carry the version that they came from.
- `plan` makes none of the catalog's four writes.

## What's only tested
- Reading the revision, passing an object's dates and materials to the split, and matching how materials are spelled.
- Finding a safe order for the moves, and leaving no live term under a retired one, or new tag on one.
- The HTTP requests, keeping the copy of the tree up to date, and recovering from conflicts.
- That the list is complete, the exit code is right, and a second run finishes what the first left.

The tests use a fake catalog with curators' edits between calls, lost and late replies, and two runs at once. A script runs the built program on 50,000 terms and 100,000 objects.

All of this relies on the catalog to count exactly and to refuse out-of-date writes.

# Museum vocabulary revision
`revise` carries merges, splits and moves in a museum's subject vocabulary through its online catalog, while curators go on editing. It creates and moves terms, retags objects in batches, and sweeps again for those that search missed. Then it retires the old terms that are unused, and lists the objects that need a curator's choice. Curators fill in that list, and the next run carries their choices out.

## Running it
Try it on a small catalog in memory, which starts afresh each time:

    stet build
    python3 demo/catalog.py tmp/main plan demo/revision.json
    python3 demo/catalog.py tmp/main apply demo/revision.json > tmp/list.csv

For a real catalog, set `CATALOG_URL` and `CATALOG_TOKEN`, and run the program by itself. [CATALOG.md](CATALOG.md) has the API that it expects.

`plan` shows what would happen. `apply` does it, with progress on standard error and the curators' list, as CSV, on standard output. `apply --help` has its options. After any failure, run the same command again.

**Curators should import the list** into a spreadsheet as UTF-8 with commas, and with the ids (the columns `object` and `term`) as text. It has no byte-order mark, so a spreadsheet that just opens it may garble "faïence", and take an id such as MAR-12 for a date.

**The revision has the last word** over a curator's later change to a new or moved term. If a curator moves one, the next run puts it back. If a curator retires one, or relabels a new one, runs stop with 2. To let such a change stand, amend the revision first.

**A search ends after 100 pages in a row that bring no new object,** whatever total the catalog gives. The exact count then decides, as when search lags: if objects were missed, `plan` says how many, and `apply` sweeps again. So if the index still has a long run of deleted objects, wait for it to catch up, or raise `--batch`.

| Exit code | Meaning |
|-|-|
| 0 | The plan was shown, or the revision is complete |
| 1 | Some old terms are kept, for a curator's choice or because they have narrower terms |
| 2 | A setting, the revision or a file of choices is invalid, or the revision doesn't fit the catalog as it now is |
| 3 | Unfinished: the catalog failed, the sweeps ran out, or the list couldn't be written. Any list may be incomplete |

A `plan` whose output can't be written ends with 101, or 141 for a closed pipe. Running out of memory gives 102, as may a reply with a false, huge length.

## The curators' round trip
The list from a run that exits with 1 has a row for each choice to be made. In its last column, `choice`, a curator writes a candidate's id, or several with semicolons between them. With some columns left out:

    object,title,term,version,choice
    NG-3,Gezicht op het IJ,ships,1,sail; steam
    BK-3,Bord met montuur,plates,1,ceramics

Save that as tmp/filled.csv, and hand it back:

    python3 demo/catalog.py tmp/main plan demo/revision.json --choices tmp/filled.csv
    python3 demo/catalog.py tmp/main apply demo/revision.json --choices tmp/filled.csv > tmp/next.csv

`apply` replaces each row's term with the chosen ones, even if the revision would now decide otherwise, and lists what's left. **Send that list to a new file,** since `>` empties a file before it's read. `plan` counts an object under each chosen term, and adds a line such as:

    choices for ships: 1 current, 0 out of date, 0 not found

- **A choice is used only while its object has the row's term and version.** After any edit it's out of date. The revision then decides, or the object is listed again, with a reason that ends in `; changed since this was chosen: sail`.
- **Repeat `--choices` to give all the curators' files in one run.** A retag is an edit too, so one choice for an object outdates another that comes in a later run.
- The same files can be given again. A row whose object isn't found with its term does nothing.
- Save as UTF-8 CSV, with commas or semicolons. Rows may be sorted, removed or left without a choice. Only `object`, `term`, `version` and `choice` are read, by their headings, and one leading `'` is dropped from each cell.
- **Keep all of a row's terms in its `choice` cell.** A filled-in row is invalid if it has text to the right of `choice`, under a blank heading or none. But a column with a name, such as `notes`, is ignored, so a second term that slips into one is lost without warning.
- If a file or a row is invalid, or two rows disagree, nothing is done. Every bad row is reported with its file and number, and the exit code is 2.

### A term outside the candidates
If no candidate fits, write `other:` and the id of a term that's in the vocabulary, or that the revision creates. It mixes with candidates:

    object,title,term,version,choice
    NG-3,Gezicht op het IJ,ships,1,steam; other:harbours

`plan` counts such terms after the candidates:

    retag ships: 1 to sail, 2 to steam, 1 to harbours

- Without `other:`, an id has to be a candidate, so that slips are caught. Spaces after the colon don't matter, and `other:sail` is the same as `sail`. Text that's exactly a candidate's id always means that candidate.
- A missing or unknown id makes its row invalid. Unknown ids are reported once the vocabulary has been read, and before any write.
- **A current choice can't name a term that's retired, or that the revision merges or splits.** Its row is invalid too. So write `other:cups`, since `other:mugs` doesn't mean `cups`.
- If the choice goes out of date, the reason ends in `steam; other:harbours`, which can be copied back, within the limits below.

### Limits of choices
- **The list can't choose a term whose id has a semicolon, or a space at either end,** with or without `other:`. A curator can always choose in the catalog, by removing the old tag and adding the new one.
- **A choice that begins with an id such as `'s-Gravenhage` needs a second `'`,** even when it's copied back from a reason. Without that, the row is usually refused. But with the candidates `'t` and `t`, the choice `'t` gives `t` without warning.
- An id such as `a,-b` can't be copied back as it's shown, since the list shows it as `a,'-b`. Leave that `'` out.
- **A file that's cut off within its last cell is still used.** If `sail; steam` is cut off after `sail`, the object gets only `sail`.
- **A choice can reach a new object** that reuses a deleted one's id and version, since a row knows its object only by those.
- While search lags, the message "run this again to see its row" can repeat without naming the row. Wait for search to catch up, or look in the files for the term that the message names.
- `apply` says nothing of a row that matches no object, or of an out-of-date choice whose object the revision then decides. `plan` counts both kinds, but doesn't name them.

## A revision
It's a JSON object with up to four lists, as in [demo/revision.json](demo/revision.json).

| List | Each entry has |
|-|-|
| `create` | `id`, the labels `nl` and `en`, and a `parent` unless it's at the top |
| `move` | `term`, and its new `parent` unless it goes to the top |
| `merge` | `term`, and the term that it goes `into` |
| `split` | `term`, and either `by_date`, a list of `{into, from, through}`, or `by_material`, a list of `{into, materials}`. Beside `by_material`, `ignore` may list materials that play no part |

A period includes both of its years, and either may be left out. A split by date assigns an object only if its whole date range is within one period. If either end is anything but a year, null or missing, as `"ca. 1840"` and `"1840"` are, the split lists the object with "its date can't be read", before any other reason. Merges, splits by material and choices treat it as usual.

A split by material assigns an object if it has a listed material, all its listed materials lead to one term, and each of its others is ignored or blank. Any other object goes to a curator. `plan` shows editors what they've left out, with the number of objects that have each material, so that they can list or ignore it:

    retag plates: 1 to metalware, 1 to ceramics, 6 for a curator
    unlisted in plates: aardewerk (3); faience (1); hout (1)

[NOTES.md](NOTES.md) has the finer rules.

## What's proved
The proofs cover the program's decisions, from the revision, choices and replies as it has read them, to the requests before they're encoded. The rules on writing say what's never sent, and not that anything is.

The program checks each write against its own copy of the vocabulary, and sends that copy's version with it. What holds "in the copy" holds in the catalog too, if the catalog counts exactly and refuses out-of-date writes, and the copy matches it. That it matches is only tested.

**Deciding**
- When a split by date assigns a term, every year in the object's range belongs to that term and to no other. An undated object, a reversed range or an unreadable date is never assigned, and a range within one period always gets that period's term.
- A split by material assigns a term exactly when one of the object's materials leads to it, none leads elsewhere, and each that isn't listed is ignored or blank. So it never assigns an object with a material that the editors left out. A merge always assigns its term.

**Writing**
- Each object in a batch comes from the latest search, and is sent with the version that search gave. Each of its old terms is replaced by its current choice, or else by the term that the revision decides, if there is one. Its other tags stay, and no tag is replaced by nothing.
- A choice is used only for the object id, term and version in its row, and only for a term that the revision splits. Each chosen term is a candidate, or was written after `other:` in such a row. **It's only tested that every filled-in row is used, and gives just the terms that the curator wrote.**
- An object gets a term outside a split's candidates only through `other:`, or in place of another of its tags.
- Every term that a batch adds is live in the copy, and isn't one that the revision retires. For curators' choices, this is checked before they're sent, and again after a conflict.
- The program asks to retire a term only if the revision merges or splits it, it has no live child in the copy, and the catalog's latest count of it was zero. It passes on that count's version.
- No term is ever its own ancestor in the copy. Every creation and move is made in the copy before it's sent, and puts nothing under a term that's retired there.
- The copy's version and terms are read together, and after a term is created, moved or retired its version is the one that the catalog replied with.
- `plan` makes none of the catalog's four writes.

**Reporting**
- `apply`'s closing report has a term as retired only if it's retired in the vocabulary that the run read last, and the catalog counted no objects for it at some point in the run. It exits with 0 only if that's so of every old term. Someone may bring a term back after that read.

If `apply` exits with 0 or 1:
- The list was written, with one row for each object that the catalog last counted for a kept term, and no other rows but its heading.
- A term's rows are for different objects, which search found with that term. None has a current choice for it, and the revision can't decide any of them.
- No object gained or lost the term between the start of that search and the last count.
- Each kept term has an object for a curator, or a narrower term, to show for it.
- No row comes from a record that's older than the run's own retag of that object. This leaves out batches that the catalog never answered.

That's proved of the records that the rows are made from, and of the total number of rows. What's written in their cells is only tested.

## What's only tested
- Reading the revision, matching how materials are spelled, and telling which are blank.
- Reading the files of choices, which rows are refused, and that an id or an outdated choice reads back from the list as it was. [Limits of choices](#limits-of-choices) has the cases where that fails.
- That rows with unknown or retired terms are all reported, and before any write.
- That the creations and moves are the revision's, and that a safe order for them is found.
- The HTTP requests and replies, including which dates are unreadable, and that every call gets its four tries.
- Paging through search, its limit of 100 pages, and recovering from conflicts.
- The list's cells, including the ids, the version and the reason.
- The messages, all that `plan` prints, and the choice between exit codes 2 and 3.
- That the children named for a kept term are its own.
- That each sweep ends by reading the vocabulary again, and counts the kept terms after its last write.
- That later sweeps spend no calls on a term that's retired and unused, and take it up again if it comes back.
- That a run does all that it can, and that a second one finishes what the first left.

The tests use a fake catalog with lagging search, odd records, rate limits, lost and late replies, and two runs at once. One compares drawn revisions with a plain model, while curators tag, untag, redate and delete objects, change their materials, and add, move, retire and bring back terms. It also compares `plan` with what `apply` then does. Another does the same with drawn choices, and then fills in the last list and hands it back. A third draws choices with `other:`, of live, new, old, retired and unknown terms. A script runs the built program over real HTTP, on up to 50,000 terms and 200,000 objects, with 40,000 choices. Another, slow/long_runs.py, tries slow and failing catalogs in real time, and is run by hand.

## What's checked as it runs
Each filled-in row is checked against the revision before the catalog is called, and its `other:` terms against the vocabulary before the first write. A revision whose periods overlap is refused as it's read, and so is a vocabulary that has a cycle. New terms that form a cycle are refused before the first write. Each step is tried in the copy first, and the run stops if it would make a cycle or use a retired term.

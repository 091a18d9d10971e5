# Museum vocabulary revision
A museum tags its objects with terms from a tree of subjects. From time to time, editors revise that vocabulary: they merge some terms, move others, and split a few by an object's date or material. `revise` carries such a revision through the museum's online catalog, while curators go on editing.

It creates and moves terms, retags the objects, and retires each old term once no object has it. Search can miss objects, so it sweeps the old terms again until all are accounted for. Where the revision can't decide an object, the program doesn't guess. It puts the object in a list, a curator writes a choice there, and the next run carries that choice out.

## An example
This example uses a small catalog in memory, which demo/catalog.py serves for as long as one command runs. You need Stet and Python 3. Run each command from the top of the project, and build the program first:

```sh
stet build
```

The revision is [demo/revision.json](demo/revision.json). It creates `sail` and `steam`, moves `harbours`, and merges `mugs` into `cups`. It also splits `ships` into `sail` (through 1849) and `steam` (from 1850), and `plates` into `metalware` and `ceramics` by material.

**1. See what would happen.** `plan` changes nothing.

```sh
python3 demo/catalog.py tmp/main plan demo/revision.json
```
```text
create sail (zeilschepen / sailing ships), under transport
create steam (stoomschepen / steamships), under transport
put harbours under places
put tankards under cups
retag mugs: 1 to cups
retag ships: 1 to sail, 1 to steam, 1 for a curator
retag plates: 0 to metalware, 1 to ceramics, 1 for a curator
```

**2. Carry it out.** `apply` shows its progress on standard error, and writes the curators' list to standard output. It pauses for five seconds between sweeps.

```sh
python3 demo/catalog.py tmp/main apply demo/revision.json > tmp/list.csv
```
```text
create sail (zeilschepen / sailing ships), under transport
create steam (stoomschepen / steamships), under transport
put harbours under places
put tankards under cups
sweep 1
retag mugs: 1 of 1 confirmed
retire mugs
retag ships: 2 of 2 confirmed
retag plates: 1 of 1 confirmed
sweep 2
mugs: retired
ships: kept until a curator chooses for 1 object
plates: kept until a curator chooses for 1 object
```

**This first `apply` exits with 1, and nothing has gone wrong.** Two objects need a curator's choice, so `ships` and `plates` are still in use and can't be retired yet.

**3. Read the list.** It has a row for each choice to be made, with the reason and the terms that are candidates.

```sh
cat tmp/list.csv
```
```text
object,title,earliest,latest,materials,term,reason,candidates,version,choice
"NG-3","Gezicht op het IJ","1840","1860","","ships","its date range straddles the split","sail (zeilschepen / sailing ships); steam (stoomschepen / steamships)","1",""
"BK-3","Bord met montuur","","","porselein; zilver","plates","its materials lead to different terms","metalware (metaalwerk / metalware); ceramics (keramiek / ceramics)","1",""
```

**4. Make the choices.** In the last column, a curator writes a candidate's id, or several with semicolons between them. Curators would do that in a spreadsheet. Only four of the columns are read back, so this file will do:

```sh
cat > tmp/filled.csv <<END
object,term,version,choice
NG-3,ships,1,sail; steam
BK-3,plates,1,ceramics
END
```

**5. Hand the choices back.** Send the next list to a new file, since `>` empties a file before it's read.

```sh
python3 demo/catalog.py tmp/main apply demo/revision.json --choices tmp/filled.csv > tmp/next.csv
```
```text
create sail (zeilschepen / sailing ships), under transport
create steam (stoomschepen / steamships), under transport
put harbours under places
put tankards under cups
sweep 1
retag mugs: 1 of 1 confirmed
retire mugs
retag ships: 3 of 3 confirmed
retire ships
retag plates: 2 of 2 confirmed
retire plates
mugs: retired
ships: retired
plates: retired
```

This run exits with 0, since every old term is retired, and the new list has only its heading. It repeats the earlier steps because the demo's catalog starts afresh each time. On a real catalog, it would do only what's left.

## Running it on a real catalog
Set `CATALOG_URL` and `CATALOG_TOKEN`, and run the program by itself, with the same arguments as above. [CATALOG.md](CATALOG.md) describes the API that it expects, and `apply --help` lists the options. After any failure, it's safe to run the same command again.

| Exit code | Meaning |
|-|-|
| 0 | The plan was shown, or the revision is complete. |
| 1 | Some old terms are kept, for a curator's choice or because they have narrower terms. |
| 2 | A setting, the revision or a file of choices is invalid, or the revision doesn't fit the catalog as it now is. |
| 3 | The run is unfinished, because the catalog failed, the sweeps ran out, or the list couldn't be written. Any list may be incomplete. |

## Writing a revision
A revision is a JSON object with up to four lists, as in [demo/revision.json](demo/revision.json).

| List | Each entry has |
|-|-|
| `create` | `id`, the labels `nl` and `en`, and a `parent` unless it's at the top |
| `move` | `term`, and its new `parent` unless it goes to the top |
| `merge` | `term`, and the term that it goes `into` |
| `split` | `term`, and either `by_date`, a list of `{into, from, through}`, or `by_material`, a list of `{into, materials}`. Beside `by_material`, `ignore` may list materials that play no part |

A period includes both of its years, and either may be left out. A split by date assigns an object only if its whole date range is within one period. If either end is anything but a year, null or missing, as `"ca. 1840"` and `"1840"` are, the split lists the object with "its date can't be read", before any other reason. Only a split by date looks at dates.

A split by material assigns an object if it has a listed material, all its listed materials lead to one term, and each of its others is ignored or blank. Any other object goes to a curator. `plan` shows editors what they've left out, with the number of objects that have each material, so that they can list or ignore it:

    retag plates: 1 to metalware, 1 to ceramics, 6 for a curator
    unlisted in plates: aardewerk (3); faience (1); hout (1)

**The revision has the last word** over a curator's later change to a new or moved term. If a curator moves one, the next run puts it back. If a curator retires one, or relabels a new one, runs stop with 2. To let such a change stand, amend the revision first.

## Filling in the list
**Curators should import the list** into a spreadsheet as UTF-8 with commas, and with the ids (the columns `object` and `term`) as text. It has no byte-order mark, so a spreadsheet that just opens it may garble "faïence", and take an id such as MAR-12 for a date.

`apply` replaces each filled-in row's term with the chosen ones, even if the revision would now decide otherwise, and lists what's left. `plan` takes `--choices` too. It counts an object under each chosen term, and adds a line such as:

    choices for ships: 1 current, 0 out of date, 0 not found

- **A choice is used only while it's current,** which means that its object has the row's term and version. After any edit it's out of date. The revision then decides, or the object is listed again, with a reason that ends in `; changed since this was chosen: sail`.
- **Repeat `--choices` to give all the curators' files in one run.** A retag is an edit too, so one choice for an object outdates another that comes in a later run.
- The same files can be given again. A row whose object isn't found with its term does nothing.
- Save as UTF-8 CSV, with commas or semicolons. Rows may be sorted, removed or left without a choice. Only `object`, `term`, `version` and `choice` are read, by their headings, and one leading `'` is dropped from each cell.
- **Keep all of a row's terms in its `choice` cell.** A filled-in row is invalid if it has text to the right of `choice`, under a blank heading or none. But a column with a name, such as `notes`, is ignored, so a second term that slips into one is lost without warning.
- If a file or a row is invalid, or two rows disagree, nothing is done. Every bad row is reported with its file and number, and the exit code is 2.

A few slips aren't caught, and the [limits of choices](#limits-of-choices) list them.

### A term outside the candidates
If no candidate fits, write `other:` and the id of a term that's in the vocabulary, or that the revision creates. It mixes with candidates:

    object,title,term,version,choice
    NG-3,Gezicht op het IJ,ships,1,steam; other:harbours

`plan` counts such terms after the candidates:

    retag ships: 1 to sail, 2 to steam, 1 to harbours

- Without `other:`, an id has to be a candidate, so that slips are caught. Spaces after the colon don't matter, and `other:sail` is the same as `sail`. Text that's exactly a candidate's id always means that candidate.
- A missing or unknown id makes its row invalid. Unknown ids are reported once the vocabulary has been read, and before any write.
- **A current choice can't name a term that's retired, or that the revision merges or splits.** Its row is invalid too. So write `other:cups`, since `other:mugs` doesn't mean `cups`. A row that isn't current may name such a term, so that used files can be given again.
- If the choice goes out of date, the reason ends in `steam; other:harbours`, which can be copied back, within the [limits of choices](#limits-of-choices).

## What's proved
[SPEC.md](SPEC.md) has three rules, and this is what's proved of each.

1. **A term is retired only when exactly zero objects use it.** The program asks to retire a term only if the catalog's latest count of it was zero. It passes on that count's version, so that the catalog can refuse if an object has gained the term since.
2. **An object whose date range straddles a split is never assigned by guesswork.** When a split by date assigns a term, every year in the object's range belongs to that term and to no other. It never assigns an undated object, a reversed range or an unreadable date.
3. **No step makes a term its own ancestor.** The program keeps a copy of the vocabulary, in which no term is ever its own ancestor. Every creation and move is made in that copy before it's sent.

The proofs cover the program's decisions, from the revision, choices and replies as it has read them, to the requests before they're encoded. The rules on writing say what's never sent, and not that anything is.

The program checks each write against its copy, and sends the copy's version with it. What holds "in the copy" holds in the catalog too, if the catalog counts exactly and refuses out-of-date writes, and the copy matches it. That it matches is only tested.

### Deciding
- A date range that lies within one period always gets that period's term.
- A split by material assigns a term exactly when one of the object's materials leads to it, none leads elsewhere, and each that isn't listed is ignored or blank. So it never assigns an object with a material that the editors left out. A merge always assigns its term.

### Writing
- Each object in a batch comes from the latest search, and is sent with the version that search gave. Each of its old terms is replaced by its current choice, or else by the term that the revision decides, if there is one. Its other tags stay, and no tag is replaced by nothing.
- A choice is used only for the object id, term and version in its row, and only for a term that the revision splits. Each chosen term is a candidate, or was written after `other:` in such a row. **It's only tested that every filled-in row is used, and gives just the terms that the curator wrote.**
- An object gets a term outside a split's candidates only through `other:`, or in place of another of its tags.
- Every term that a batch adds is live in the copy, and isn't one that the revision retires. For curators' choices, this is checked before they're sent, and again after a conflict.
- The program asks to retire a term only if the revision merges or splits it, and it has no live child in the copy.
- No creation or move puts anything under a term that's retired in the copy.
- The copy's version and terms are read together, and after a term is created, moved or retired its version is the one that the catalog replied with.
- `plan` makes none of the catalog's four writes.

### Reporting
`apply`'s closing report has a term as retired only if it's retired in the vocabulary that the run read last, and the catalog counted no objects for it at some point in the run. It exits with 0 only if that's so of every old term. Someone may bring a term back after that read.

If `apply` exits with 0 or 1:
- The list was written, with one row for each object that the catalog last counted for a kept term, and no other rows but its heading.
- A term's rows are for different objects, which search found with that term. None has a current choice for it, and the revision can't decide any of them.
- No object gained or lost the term between the start of that search and the last count.
- Each kept term has an object for a curator, or a narrower term, to show for it.
- No row comes from a record that's older than the run's own retag of that object. This leaves out batches that the catalog never answered.

That's proved of the records that the rows are made from, and of the total number of rows. What's written in their cells is only tested.

## What's checked as it runs
Each filled-in row is checked against the revision before the catalog is called, and its `other:` terms against the vocabulary before the first write. A revision whose periods overlap is refused as it's read, and so is a vocabulary that has a cycle. New terms that form a cycle are refused before the first write. Each step is tried in the copy first, and the run stops if it would make a cycle or use a retired term.

## What's only tested
- It's only tested that the revision is read correctly, that materials match however they're capitalized, and which materials are blank.
- The same goes for reading the files of choices, for which rows are refused, and for an id or an outdated choice reading back from the list, within the [limits of choices](#limits-of-choices).
- Tests show that rows with unknown or retired terms are all reported, and before any write.
- They show that the creations and moves are the revision's, and that a safe order for them is found.
- They cover the HTTP requests and replies, including which dates are unreadable, and that every call gets its four tries.
- They cover paging through search, its limit of 100 pages, and recovering from conflicts.
- They check the list's cells, including the ids, the version and the reason.
- They check the messages, the children that are named for a kept term, all that `plan` prints, and whether a failure exits with 2 or 3.
- They show that each sweep ends by reading the vocabulary again, and counts the kept terms after its last write.
- They show that later sweeps spend no calls on a term that's retired and unused, and take it up again if it comes back.
- They show that a run does all that it can, and that a second one finishes what the first left.

The tests in src/scenes/ run the whole program against a fake catalog, with lagging search, odd records, rate limits, lost and late replies, and two runs at once. One compares drawn revisions with a plain model, while curators tag, untag, redate and delete objects, change their materials, and add, move, retire and bring back terms. It also compares `plan` with what `apply` then does. Another does the same with drawn choices, and then fills in the last list and hands it back. A third draws choices with `other:`, of live, new, old, retired and unknown terms. The script test/over_http.py runs the built program over real HTTP, on up to 50,000 terms and 200,000 objects, with 40,000 choices. Another, slow/long_runs.py, tries slow and failing catalogs in real time, and is run by hand.

To check all of this yourself, run `stet prove --thorough`, and then `stet test --thorough --scripts`.

## Limits
[NOTES.md](NOTES.md) has the finer rules.

### Limits of choices
- **The list can't choose a term whose id has a semicolon, or a space at either end,** with or without `other:`. A curator can always choose in the catalog, by removing the old tag and adding the new one.
- **A choice that begins with an id such as `'s-Gravenhage` needs a second `'`,** even when it's copied back from a reason. Without that, the row is usually refused. But with the candidates `'t` and `t`, the choice `'t` gives `t` without warning.
- An id such as `a,-b` can't be copied back as it's shown, since the list shows it as `a,'-b`. Leave that `'` out.
- **A file that's cut off within its last cell is still used.** If `sail; steam` is cut off after `sail`, the object gets only `sail`.
- **A choice can reach a new object** that reuses a deleted one's id and version, since a row knows its object only by those.
- A run that comes upon a choice of a term that's retired, or is to be, says "run this again to see its row". While search lags, that can repeat without naming the row. Wait for search to catch up, or look in the files for the term that the message names.
- `apply` says nothing of a row that matches no object, or of an out-of-date choice whose object the revision then decides. `plan` counts both kinds, but doesn't name them.

### Long searches and rare exit codes
**A search ends after 100 pages in a row that bring no new object,** whatever total the catalog gives. The exact count then decides, as when search lags: if objects were missed, `plan` says how many, and `apply` sweeps again. So if the index still has a long run of deleted objects, wait for it to catch up, or raise `--batch`.

A `plan` whose output can't be written ends with 101, or 141 for a closed pipe. Running out of memory gives 102, as may a reply with a false, huge length.

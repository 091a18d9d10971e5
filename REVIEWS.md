# Reviews

Each review describes the commit that it names. Of their bugs, only 2 and 4 of the first review are still open. An odd date no longer stops a run, and the owner has decided that `other:mugs` is refused.

## 2027-01-08, of 0ccffd0
I ran the built program over HTTP against demo/catalog.py's catalog, and tried:
- 1,500 drawn revisions with choices, against a model of my own. A third had conflicts, failed calls and lost replies, and a third had two runs at once. All agreed, including the 607 that had to be refused for a cycle.
- Killing a run at each of the demo's writes, slow, cut-off and redirected calls, rate limits, lagging search, a full or closed output, and piping the list back in.
- Odd revisions, replies, ids, materials and files of choices.
- 10,000 merges, 20,000 moves or 20,000 creations among 50,000 terms, and a split by 5,000 materials on 100,000 objects. The slowest took 7 s.

None of the spec's three rules was broken. The first bug below loses a curator's work, and the others are small.

### Bugs
**1. A second term in the cell after `choice` is dropped without warning, if the heading row ends in an empty cell.** A spreadsheet saves every row at the same width, so this is the file that it makes when a curator types a second term in the next cell, or when an import splits `sail; steam` in two.

    object,term,version,choice,
    NG-3,ships,1,sail,steam

- Input: save that as tmp/filled.csv, and run `python3 demo/catalog.py tmp/main apply demo/revision.json --choices tmp/filled.csv`.
- Right: exit 2, and no write. NOTES.md says that a filled-in row is invalid if it has text beyond the last heading. Without the heading row's last comma, it does say `"steam" is beyond the last heading`.
- Seen: NG-3 gets only `sail`, and `ships` is retired, so the object is never listed again. `plan` counts the choice as current, with no warning either. It's the same with semicolons, and with all ten of the list's columns.

**2. An outdated choice can't always be copied back.**
- Input: split `ships` into `'s-Gravenhage` (through 1849) and `Amsterdam` (from 1850). Object a dates from 1840 to 1860, and is at version 2. Apply the row `a,ships,1,Amsterdam; 's-Gravenhage`. The new list's reason ends in `changed since this was chosen: 's-Gravenhage; Amsterdam`. Copy those terms into its `choice`, and apply that.
- Right: a gets both terms. The ticket gives that text "so that a curator can copy the choice back", and README.md's only limit on ids is a semicolon or an outer space.
- Seen: exit 2, with `"s-Gravenhage" isn't a candidate for ships`. It works if that term comes second, or is written `''s-Gravenhage`. The id `a,-b` fails too, since the reason shows it as `a,'-b`. And with the candidates `'t` and `t`, the choice `'t` gives `t` without warning.

**3. A run reports a term as retired, and exits with 0, though the vocabulary that it last read has the term live.** This matters only if the catalog lets anyone bring a term back, which CATALOG.md doesn't rule out.
- Input: the demo, without NG-3 and BK-3. Just after the run retires `mugs`, a curator makes it live again and tags an object with it.
- Right: another sweep, or an exit code other than 0. NOTES.md has rule 6, and says that what a run says of the tree is as of the end of its sweep.
- Seen: `mugs: retired` and exit 0, with `mugs` live and in use.

**4. "Run this again to see its row" doesn't show the row while search lags.**
- Input: split `ships` and merge `mugs`. Object a has both tags, at version 2. Search finds it under `mugs`, but not yet under `ships`. Apply the row `a,ships,2,other:mugs` twice.
- Right: the second run names the file and row, as NOTES.md says.
- Seen: both stop with 2 and `a choice can't be used, so run this again to see its row: "mugs" is to be retired by the revision`, which names no file, row or object.

### For the owner to decide
README.md or NOTES.md describes each of these, and I saw each happen.
- **A mistyped version can make a choice count.** An object with `ships` and `mugs` is at version 2, and its row says 3. `plan` calls the choice out of date, and leaves the object for a curator. `apply` merges `mugs`, which makes the version 3, and then uses the choice and retires `ships`. Should a row for a version that's still to come be refused?
- **`apply` says nothing of a row that matches no object,** as when a spreadsheet changes an id, or `NG-3 ` has a stray space. The object is listed again with no trace of the choice. Only `plan` counts such rows, and it doesn't name them.
- **The revision overrules curators on every run,** and the round trip can mean weeks between runs. A later move of `harbours` is undone, with only the usual progress line. Rewording the English label of the new term `sail` stops the next run with 2, so no choices are used until the revision is amended.
- **`other:mugs` is refused,** though the ticket allows any term in the vocabulary. That's the open question in NOTES.md.
- **A reply with a false, huge length** ends the run with 102, for lack of memory, and not with 3.

## 2027-01-08, second review, of ce771e4
The code hasn't changed since the review above, so its bugs stand. I ran the built program against demo/catalog.py's catalog, and tried:
- Faults that last for a whole run, a catalog that takes 20 ms a call, and a curator who keeps working on a split term.
- 600 rounds of three different revisions at once, while a curator retags. I checked the spec's rules on retirement and ancestors after every write.
- The round trip with 96,000 odd object ids, and with 3,000 odd ids of split terms. Every choice reached its own object.
- Files of choices from a pipe or a link, joined, cut short, in UTF-16, or with blank lines and cells of several lines.
- Signals during a call, a pause and the list, a full or closed standard error, addresses with a path or a query, HTTP/1.0, and replies with no length.
- 40,000 choices for a split by 5,000 materials, which took 7 s, and for one into 100 terms, which took 1 s.

I saw none of the spec's three rules broken. Both bugs keep a run from finishing, and neither loses data.

### Bugs
**1. Under a steady rate limit, calls stop getting their four tries, and a large term is never retagged, however often the command is run.**
- Input: the demo, with 30,000 more objects tagged `mugs`. The catalog answers 429, with no `Retry-After`, to any call within 0.1 s of the last one that it served. Run `apply demo/revision.json`.
- Right: the run finishes, with 1. NOTES.md says that a call gets four tries, and no call was refused more than twice in a row. README.md says to run the same command again after any failure.
- Seen: after 21 s, a page of the search gets only one or two tries. The run prints `client: not retried, because a site keeps failing and its retry budget is used up` and `stopped, and safe to run again`, and exits with 3. No object has been retagged. Three runs in a row each stopped near offset 9,000, with all 30,001 mugs left.
- `plan` stops too, and 12,000 objects are enough. It's the same with 503 in place of 429, and with no rate limit but a 502 for every second call, as when one of two servers is down.
- With `--batch 1000` the mugs are retagged, though that run also stops with 3. A run with a 502 for every tenth call finishes.

**2. Merges that are already finished make a run take minutes, and one working curator then keeps it from settling.**
- Input: the demo, with 1,000 more undated objects tagged `ships`, and 500 more merges of unused terms into `cups`. Apply it once, so that those 500 are retired. Now let each call take 20 ms, and have a curator replace `ships` with `sail` on one object every 15 s, as README.md allows. Apply it again.
- Right: exit 1 and the list, in seconds. Nothing is left to write, and the spec has curators go on editing. With the finished merges left out of the revision, the run exits with 1 in under a second.
- Seen: ten sweeps in 261 s, and then exit 3 with `ships: unfinished, and still on 984 objects, so run this again`. Of its 10,200 calls, 10,020 asked about terms that were retired before it began. A first run, with the merges still to do, ends the same way after 272 s.

### For the owner to decide
I saw each of these happen. The documents describe the first three, and don't rule out the rest.
- **The revision can overrule a curator's outdated choice, and `apply` doesn't say so.** A curator chooses `ceramics` for a plate of `zilver` and `hout`. Then someone edits the object, and editors add `hout` to `ignore`. The plate gets `metalware`, `plates` is retired, and neither the list nor the progress mentions the choice. `plan` only counts it as out of date. Should such objects be named?
- **A curator can be asked about an object that no longer needs it.** NG-3 is redated to 1840–1845 just after its search. The run exits with 1, and lists it with its old dates and version, so a choice in that row can't be used.
- **Two adjoining periods with the same term count as a split.** If 1849 and 1850 both lead to one term, an object from 1840 to 1860 is still listed, with "its date range straddles the split".
- **A choice can reach a new object that reuses an id.** NG-3 is listed at version 1 and deleted. A steamboat from 1920 is entered as NG-3, with `ships`, at version 1. The old row's `sail` is applied to it, against rule 9. Should CATALOG.md require that an id's versions never start again?
- **A file of choices that's cut off within its last cell is still used.** `NG-3,ships,1,sail; steam` cut after `sail` gives just `sail`. Nothing but the missing line ending could tell.
- **One malformed record stops the whole run, and isn't named.** With `"earliest": "ca. 1840"` on NG-3, the run exits with 3 before any ship or plate is retagged. It says "safe to run again" and `objects[2].earliest`, with no object id, term or offset.

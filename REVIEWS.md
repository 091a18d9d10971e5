# Reviews

## 2027-01-08, of 0ccffd0
I ran the built program over HTTP against demo/catalog.py's catalog, and tried:
- 1,500 drawn revisions with choices, against a model of my own. A third had conflicts, failed calls and lost replies, and a third had two runs at once. All agreed, including the 607 that had to be refused for a cycle.
- Killing a run at each of the demo's writes, slow, cut-off and redirected calls, rate limits, lagging search, a full or closed output, and piping the list back in.
- Odd revisions, replies, ids, materials and files of choices.
- 10,000 merges, 20,000 moves or 20,000 creations among 50,000 terms, and a split by 5,000 materials on 100,000 objects. The slowest took 7 s.

None of the spec's three rules was broken. The first bug below loses a curator's work, and the others are small.

### Bugs
**1. A second term in the cell after `choice` is dropped without warning, if the heading row ends in an empty cell.** A spreadsheet saves every row at the same width, so this is the file that it makes when a curator types a second term in the next cell, or when an import splits `sail; steam` in two.

    object,term,version,choice,
    NG-3,ships,1,sail,steam

- Input: save that as tmp/filled.csv, and run `python3 demo/catalog.py tmp/main apply demo/revision.json --choices tmp/filled.csv`.
- Right: exit 2, and no write. NOTES.md says that a filled-in row is invalid if it has text beyond the last heading. Without the heading row's last comma, it does say `"steam" is beyond the last heading`.
- Seen: NG-3 gets only `sail`, and `ships` is retired, so the object is never listed again. `plan` counts the choice as current, with no warning either. It's the same with semicolons, and with all ten of the list's columns.

**2. An outdated choice can't always be copied back.**
- Input: split `ships` into `'s-Gravenhage` (through 1849) and `Amsterdam` (from 1850). Object a dates from 1840 to 1860, and is at version 2. Apply the row `a,ships,1,Amsterdam; 's-Gravenhage`. The new list's reason ends in `changed since this was chosen: 's-Gravenhage; Amsterdam`. Copy those terms into its `choice`, and apply that.
- Right: a gets both terms. The ticket gives that text "so that a curator can copy the choice back", and README.md's only limit on ids is a semicolon or an outer space.
- Seen: exit 2, with `"s-Gravenhage" isn't a candidate for ships`. It works if that term comes second, or is written `''s-Gravenhage`. The id `a,-b` fails too, since the reason shows it as `a,'-b`. And with the candidates `'t` and `t`, the choice `'t` gives `t` without warning.

**3. A run reports a term as retired, and exits with 0, though the vocabulary that it last read has the term live.** This matters only if the catalog lets anyone bring a term back, which CATALOG.md doesn't rule out.
- Input: the demo, without NG-3 and BK-3. Just after the run retires `mugs`, a curator makes it live again and tags an object with it.
- Right: another sweep, or an exit code other than 0. NOTES.md has rule 6, and says that what a run says of the tree is as of the end of its sweep.
- Seen: `mugs: retired` and exit 0, with `mugs` live and in use.

**4. "Run this again to see its row" doesn't show the row while search lags.**
- Input: split `ships` and merge `mugs`. Object a has both tags, at version 2. Search finds it under `mugs`, but not yet under `ships`. Apply the row `a,ships,2,other:mugs` twice.
- Right: the second run names the file and row, as NOTES.md says.
- Seen: both stop with 2 and `a choice can't be used, so run this again to see its row: "mugs" is to be retired by the revision`, which names no file, row or object.

### For the owner to decide
README.md or NOTES.md describes each of these, and I saw each happen.
- **A mistyped version can make a choice count.** An object with `ships` and `mugs` is at version 2, and its row says 3. `plan` calls the choice out of date, and leaves the object for a curator. `apply` merges `mugs`, which makes the version 3, and then uses the choice and retires `ships`. Should a row for a version that's still to come be refused?
- **`apply` says nothing of a row that matches no object,** as when a spreadsheet changes an id, or `NG-3 ` has a stray space. The object is listed again with no trace of the choice. Only `plan` counts such rows, and it doesn't name them.
- **The revision overrules curators on every run,** and the round trip can mean weeks between runs. A later move of `harbours` is undone, with only the usual progress line. Rewording the English label of the new term `sail` stops the next run with 2, so no choices are used until the revision is amended.
- **`other:mugs` is refused,** though the ticket allows any term in the vocabulary. That's the open question in NOTES.md.
- **A reply with a false, huge length** ends the run with 102, for lack of memory, and not with 3.

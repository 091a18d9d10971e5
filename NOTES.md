# Notes

## Rules that must always hold
The tests cite these by number.

1. A term is retired only when exactly zero objects use it.
2. No object is assigned by guesswork. A split by date never assigns one whose date range straddles the split, or whose date is missing or unreadable. A split by material never assigns one whose materials point two ways, or that has a material, other than a blank, which the editors neither listed nor ignored.
3. No step makes a term its own ancestor.
4. No curator's edit of an object is overwritten, and no object loses a subject: each tag stays, or becomes the terms that replace it.
5. No live term is left under a retired one, and no object is given a retired term.
6. A run that's stopped at any point can be run again, and no run reports unfinished work as finished. So a term is never reported as retired when the vocabulary that the run last read has it live.
7. No curator is asked about an object that its split decides, and `plan` forecasts what `apply` then does.
8. A choice is never applied to an object that has changed since it was listed, nor to any other object or term than its row's.
9. An object gets only terms that the revision decides or a curator chose. It gets one outside a split's candidates only if the revision decides it for another of its tags, or a current choice names it with `other:`.
10. After exit 0 or 1, the list's versions count the run's own retags. So if nobody else has edited, every choice made on a fresh list can be used.
11. Every call gets its four tries, however many earlier calls failed.

Rules 1, 3, 4 and 8 rest on the catalog's exact counts and its refusal of out-of-date writes. Rule 8 knows an object only by its id and version, and rule 9 goes by a choice as it's read from its file. README.md has the limits that follow from that.

## Other rules
These are the ones that neither SPEC.md nor README.md gives.

### The revision and the tree
- A revision changes each term once, and nothing can go into or under a term that it retires. So merges can't be chained.
- A split needs two different targets. Its periods can't overlap, but may leave gaps, whose objects go to a curator. A date range that spans two periods straddles the split, even if both lead to one term.
- A revision is invalid if `ignore` has a blank name, or is on a split by date, even as an empty list. A null counts as left out. A split can name a material only once, whether to list or to ignore it.
- A merged term's children follow it, unless the revision moves them. To merge a term into one below it, the revision has to move that one out.
- A split term's children stay unless the revision moves them, and keep it from being retired.
- A new term whose id exists counts as created if both labels match. Otherwise the revision is refused.
- A cycle of new terms is refused with a move's message, which names a term on the cycle and its parent in the revision. A parent that neither the catalog nor the revision has is reported first, as missing.
- The whole plan is checked before the first write, and again after each conflict and each sweep. If a curator's edit has made it impossible, the run stops with 2 and no list, and what's done stays done.

### Deciding
- A date with one unknown end could go on forever, so it fits only a period that's open at that end.
- A year is a whole number that fits in 64 bits, written as 1840 or 1840.0. So 1840.5 and 1.84e3 can't be read.
- Materials match whatever their case and the spaces around them, in `ignore` too. Accents count.
- If a split by material can't decide, the reason is the first that fits: the object has none of the listed materials, they lead to different terms, or it has a material that the split doesn't list.
- `plan`'s `unlisted in` line counts each found object once for each such material, whatever its reason for going to a curator, and even if it has a current choice. Materials are in the form by which they're matched, with the most frequent first and ties by code point.
- A split ignores an object's other tags, so adding a new tag in the catalog doesn't decide it.
- An object's current choices and decidable tags take effect in one write, even if another of its tags waits for a curator.

### Calls and sweeps
- A try lasts up to 30 seconds. A call is tried again if it gets no reply, or a 429, 500, 502, 503 or 504, unless its `Retry-After`s ask for over two minutes or so in all.
- A run stops with 3 after a call's last try, after 20 conflicts in a row, or if the reply to an accepted write is cut off.
- A record that's malformed anywhere but in its date stops the run with 3. The message names the term that was searched for, and the object's id if the reply is valid JSON and the id is text.
- For the limit of 100 pages, an object is new if that search hasn't given it before, even if it no longer has the term.
- An object that's deleted before its batch is skipped. "Confirmed" leaves those out, and writes whose reply was lost.
- Each sweep ends by reading the vocabulary and counting every kept term again, and what a run says is as of then. An object that's edited after its search may be listed with its old details until the next run.
- A term's rows in the list are final only after a sweep in which no object gained or lost it. So a split with both retags and rows needs at least two sweeps.
- If a run retags an object that it also has to list, it reads that term again in the same sweep, for the new version. If its own retag outdates a row after that, the term takes another sweep.
- Objects that are still on a retired term are retagged. Once a run has found a term retired and unused, later sweeps spend no calls on it. If the term is then read as live, it takes another sweep, or is unfinished if none is left.

### The list's cells
- A cell that a spreadsheet would run, or change as it would 1923-4 or 007, starts with `'`. Control characters, including line breaks, become U+FFFD.
- So that an id in `object` or `term` reads back exactly, one that starts with `'` gets a second, and a U+FFFD in it is followed by six hex digits for the character that it stands for. Reading those two columns also drops a `'` that the list put inside an id, as in `a;'=b`.
- The cell for an unreadable end of a date has the value if it's text, and is otherwise blank.
- In `changed since this was chosen:`, a term gets a space after its `other:` if it would otherwise read back as a candidate whose id begins with `other:`.

### Files of choices
- A file's separator is the one that finds the four headings. They have to be spelled exactly, and each may come only once.
- A cell that a short row leaves off is blank. A heading or a cell of only spaces is blank too. Each stray text to the right of a choice is reported, and not just the first.
- Spaces count in `object` and `term`, but not around a version, which is digits alone. An empty id in a choice, as in `sail;`, isn't a candidate.
- When rows disagree, each of them is reported. They're compared by the terms that they mean, so `other:sail` agrees with `sail`.
- `other:` has to be spelled exactly, and is dropped only once, so `other:other:x` names the term `other:x`.
- Ids after `other:` are looked up only if the files have no other fault. An unknown one makes its row invalid whether or not the choice is current. Current choices of a term that's retired, or is to be, are reported along with those.
- If such a choice only comes to light during a run, because search lagged or a curator has just retired the term, the run stops with 2 and no list before it uses the choice. It names the term. A later run names the rows, once search finds their objects under the rows' own terms.
- A row for a version that its object hasn't reached is out of date. If the run's own retag then gives the object that version, the choice becomes current, which `plan` can't foresee.

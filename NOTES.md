# Notes

## Open questions
- **What is the real catalog's API?** SPEC.md gives none, so CATALOG.md defines one, and only src/catalogs.stet calls it. It needs an exact count of a term's objects, and writes that the catalog refuses if what they were based on has changed. Without those, no client could keep rules 1, 3 and 4 while curators edit.
- **Should a material that a split doesn't list send the object to a curator?** For now it's ignored, so a painted tin plate goes where tin does. But so does an earthenware plate with a tin rim, if editors left earthenware out. An object with no listed material goes to a curator.
- **Should a curator's later change to a new or moved term stand?** A run keeps no record of earlier ones, so for now the revision has the last word. It puts back such a term that a curator has moved, and stops with 2 if one was retired or a new one was relabeled, until editors amend the revision. Letting those stand needs a record of the steps that are done.
- **Is the list for Excel, or for other programs too?** For now it's UTF-8 with commas and no byte-order mark, so Excel has to import it to show "faïence" rightly, and may take an id such as MAR-12 for a date. A list just for Excel would have that mark, and a `'` before every id with a digit.
- **How large can a reply be?** For now reads have no limit, so that no real vocabulary is refused. A false, huge length can then end the run for lack of memory, and it's safe to run again.
- **May the list have an object that no longer needs a choice?** For now, one whose date or material changes after its search is still listed with the old ones, and the next run retags it. The catalog's count can't show such an edit. A second search would make that rarer, but not rule it out.

## Rules that must always hold
1. A term is retired only when exactly zero objects use it.
2. An object whose date range straddles a split is never assigned by guesswork. Nor is one that's undated, or whose materials point two ways.
3. No step makes a term its own ancestor.
4. No curator's edit of an object is overwritten, and no object loses a subject: each tag stays, or becomes the term that replaces it.
5. No live term is left under a retired one, and no object is given a retired term.
6. A run that's stopped at any point can be run again, and it never reports unfinished work as finished.

## Other rules
- A revision changes each term once, and nothing can go into or under a term that it retires. So merges can't be chained.
- A split needs two different targets. Its periods can't overlap, but may leave gaps, whose objects go to a curator.
- A date with one unknown end could go on forever, so it fits only a period that's open at that end.
- Materials match whatever their case and the spaces around them. Accents count.
- A split ignores an object's other tags, so a curator has to remove the old tag as well as add the new one.
- An object's decidable tags are replaced even if another waits for a curator.
- A merged term's children follow it, unless the revision moves them. To merge a term into one below it, the revision has to move that one out.
- A split term's children stay unless the revision moves them, and keep it from being retired.
- A new term whose id exists counts as created if both labels match. Otherwise the revision is refused.
- The whole plan is checked before the first write, and again after each conflict and each sweep. If a curator's edit has made it impossible, the run stops with 2 and no list, and what's done stays done.
- A call gets four tries of 30 seconds each, and a run gives up after 20 conflicts in a row. It also stops, with 3, if the reply to an accepted write is cut off.
- Which objects are listed is as of each term's last count, and every kept term is counted again at the end of a sweep. An object's details are as of the search.
- A term's choices are final only after a sweep in which no object gained or lost it. So a split with both retags and choices needs at least two sweeps.
- The vocabulary is read again at the end of each sweep, just before the closing counts. What a run says of the tree is as of then.
- An object that's deleted before its batch is skipped. "Confirmed" leaves those out, and writes whose reply was lost.
- In the list, a cell that a spreadsheet would run, or change as it would 1923-4 or 007, starts with `'`. Control characters, including line breaks, become U+FFFD.

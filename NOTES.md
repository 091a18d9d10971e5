# Notes

## Open questions
- **What is the real catalog's API?** SPEC.md gives none, so this project defines one. It needs an exact count of a term's objects, and writes that the catalog refuses if what they were based on has changed. Without those, no client could keep rules 1, 3 and 4 while curators edit.

## Rules that must always hold
1. A term is retired only when exactly zero objects use it.
2. An object whose date range straddles a split is never assigned by guesswork. Nor is one that's undated, or whose materials point two ways.
3. No step makes a term its own ancestor.
4. No curator's edit of an object is overwritten, and no object loses a subject: each tag stays, or becomes the term that replaces it.
5. No live term is left under a retired one, and no object is given a retired term.
6. A run that's stopped at any point can be run again, and it never reports unfinished work as finished.

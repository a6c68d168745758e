# Notes

## Open questions
- **Should a removal erase an entry's text?** The spec says that a sealed page never changes, so it can't. A removed entry that was already sealed stays readable in its archive page and in the record, and readers get a notice to drop it. A site that must erase text has to start a new record and delete the old pages.
- **Does a site pass all of its entries on every run?** The spec says "its entries", and we take that as all of them, so one that's left out is removed.
- **Should an entry that's dated in the future be held back?** The spec is silent. It's published at once, and a site that schedules entries leaves them out until they're due.

## Rules that must always hold
1. My entry keeps its identifier, however I edit it, and even if I remove it and bring it back.
2. An entry's updated time moves only when its content does, and then always forward, whatever my clock says.
3. A sealed page never changes, and never goes missing.
4. Following the links from the current page reaches the latest version of every surviving entry.
5. A reader who has seen an entry learns that it was removed, however long they've been away.
6. Every document is well-formed Atom, and nothing that I write in an entry can break out of it.
7. Running again with the same input changes nothing, so a run that was cut short is safe to repeat.

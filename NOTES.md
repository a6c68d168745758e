# Notes

## Open questions
- **Should a large run keep its removals and corrections on the current page?** Today it seals what doesn't fit at once, removals first. With 49 entries on a default page, a run that removes one and adds 26 never shows the notice there. Readers who follow the links get it, but those who only fetch the current page don't. The alternative is to seal none of a run's changes until a later run that changes something, and let the page grow meanwhile.
- **Should ids and links have to be strict IRIs, as Atom asks?** Today `urn:a|b`, `https://a.example/?q={}`, a C1 control character and a `javascript:` link are all accepted, and may be sealed. A validator would object to the first three. Refusing them would make a site that has such an id change it, against rule 1, unless only new ids were checked.
- **Should a run be refused if the clock has leapt ahead?** Today one edit with the clock in 2984 dates every later change in 2984, and no run can undo that. The package can't tell a leap from a quiet spell, so this would need a limit from the site.
- **Should one call start a feed again?** A first run dates entries by their published times and knows of no removals, so README.md has a site make two runs after a lost record. The alternative is an option that takes the removed ids.

## Rules that must always hold
1. My entry keeps its identifier, however I edit it, and even if I remove it and bring it back.
2. An entry's updated time moves only when its content does, and then always forward, whatever my clock says.
3. A sealed page never changes, and never goes missing.
4. Following the links from the current page reaches the latest version of every surviving entry.
5. A reader who has seen an entry learns that it was removed, however long they've been away.
6. Every document is well-formed Atom, and nothing that I write in an entry can break out of it.
7. Running again with the same input changes nothing, so a run that was cut short is safe to repeat.
8. If I follow README.md in a new program of my own, it builds and writes my feed.
9. A record that an earlier version gave me still opens, and my sealed pages come back byte for byte.

## Other rules
- Content is every field of an entry but its id. Line-end style, the order or repetition of categories, and fractions of a second aren't changes. The order of authors is.
- Ids are compared as they're spelled, as Atom requires.
- On a feed's first run, an entry's updated time is its published time, or the time of the run if that's earlier. After that, whatever a run changes gets the time of the run, even a backdated entry.
- An entry that's dated in the future is published at once. A site that schedules entries leaves them out until they're due.
- If the clock hasn't passed the feed's last updated time, a run uses that time plus one second. So after a run whose clock was far ahead, times stay ahead until the clock catches up.
- Once the feed's time is the last second of 9999, a run that would move it is refused, and any other is accepted.
- A record that's found to be damaged is refused, and never repaired. A site then restores a backup, or starts a new record as README.md describes. The record has no overall checksum.
- The feed's own updated time moves when an entry or the feed's description changes, but not for a new page size. An archive page's is that of its newest entry or notice.
- A page has its removal notices first, and then its entries from the most recently updated. Those of one run go by published time, and then by id.
- A new version replaces one that's still on the current page, so no page has an id twice.
- A removal always gets a notice, which takes a place on a page and is sealed like an entry. It doesn't erase sealed text, so a site that must do that starts a new record and deletes the old pages.
- A run with more changes than the current page holds seals the rest at once, removals first. Only readers who follow the archive links see those.
- The feed's URL is http or https, with no query or fragment. It ends in a file name of letters, digits, dots, hyphens and underscores, which doesn't begin with a dot and isn't a sealed page's.
- A sealed page is named after the feed's file, or after feed.xml if that would make its name longer than 255 bytes.
- A feed may change anything but its id. Sealed pages keep their old title, author and names. Their links are relative, so they survive a move to a new host or folder. If the file name changes, their links to the current page need a redirect from the old one.
- An archive page has no link to the next one, since adding that would change it.
- A character that XML forbids, such as an escape code, is refused and not dropped. So are an empty author or category, and a time outside the years 0 to 9999.
- Titles and summaries are plain text. An HTML body is passed on as it is, and its relative links are based on the entry's link. An entry with neither a link nor a body gets empty content.

# Notes

## Rules that must always hold
1. My entry keeps its identifier, however I edit it, and even if I remove it and bring it back.
2. An entry's updated time moves only when its content does, and then always forward, whatever my clock says.
3. A sealed page never changes, and never goes missing.
4. Following the links from the current page reaches the latest version of every surviving entry.
5. A reader who has seen an entry learns that it was removed, however long they've been away.
6. Every document is well-formed Atom, and nothing that I write in an entry can break out of it.
7. Running again with the same input changes nothing, however much later, so a run that was cut short is safe to repeat.
8. If I follow README.md in a new program of my own, it builds and writes my feed.
9. A record that an earlier version gave me still opens, and my sealed pages come back byte for byte.
10. What I publish, correct or remove stays on the current page for the whole hold, unless I change that entry again or the page reaches its ceiling.
11. The current page always has fewer than 20 times `page_size` items. It has fewer than twice `page_size` unless one of its oldest `page_size` is fresh.
12. Losing the record costs me nothing. From the documents of any run, even an earlier version's, I get that run's record, so every later run returns just what it would have.
13. If my pages are accepted, the next run never refuses the rebuilt record as damaged, and returns each linked sealed page with the same name and bytes.
14. Publishing the rebuilt entries with the rebuilt record, the same feed and the same settings changes nothing.
15. I'm only ever told to fetch a plain file name. Whatever a server sends, following those names comes to an end or to a refusal, and nothing panics.
16. A new entry is published the same, byte for byte, with or without white space at the ends of its title, authors and categories.
17. Trimming takes nothing else from what I wrote.
18. Neither of README.md's examples replaces my current page with a new feed. The release job carries on from the page that its URL names, and starts a feed only if I ask.
19. After a run of the demo succeeds, every page that the links reach is on the disk just as that run returned it.
20. If I start a new record as README.md says, no stand-in is in any document that I save, and each removed id gets its notice.
21. A valid id or link is never refused as invalid, and comes back from my pages as I spelled it.

## Other rules
- Content is every field of an entry but its id. Line-end style, white space that's trimmed, the order or repetition of categories, and fractions of a second aren't changes. The order of authors is.
- A version in the record is compared as if it were trimmed, and had no author or category that's only white space. A run refuses such a name even if the record has it.
- Ids are compared as they're spelled, as Atom requires.
- An id or a link that only browsers would take, such as one with `|` in its path, is accepted so long as its host and port are ordinary ones. So `myapp://post/a|b` is accepted, and `myapp://12/a|b` isn't.
- On a feed's first run, an entry's updated time is its published time, or the time of the run if that's earlier. After that, whatever a run changes gets the time of the run, even a backdated entry.
- An entry that's dated in the future is published at once. A site that schedules entries leaves them out until they're due.
- If the clock hasn't passed the feed's last updated time, a run uses that time plus one second. A clock that leaps ahead isn't refused, since it can't be told from a quiet spell.
- A version or a notice is fresh while the feed's updated time, as the run leaves it, is less than `hold_seconds` after its own time. So the hold in rule 10 goes by the feed's time and by each run's own setting, and a first run's back catalog isn't held.
- The oldest `page_size` items are sealed together or not at all, so one that's fresh keeps the others on the current page too.
- With a hold of 0, every document is byte for byte what it was before feeds had a hold.
- Once the feed's time is the last second of 9999, a run that would move it is refused, and any other is accepted.
- A record that's found to be damaged is refused, and never repaired. A site then rebuilds it from its pages, restores a backup, or starts a new record as README.md describes. The record has no overall checksum.
- The feed's own updated time moves when an entry or the feed's description changes, but not for a new page size or hold. An archive page's is that of its newest entry or notice.
- A page has its removal notices first, and then its entries from the most recently updated. Those of one run go by published time, and then by id.
- A new version replaces one that's still on the current page, so no page has an id twice.
- A removal always gets a notice, which takes a place on a page and is sealed like an entry. It doesn't erase sealed text, so a site that must do that starts a new record and deletes the old pages.
- At the ceiling the oldest items are sealed, fresh or not, and of one run's changes the removals go first. A reader who only fetches the current page may never see those.
- The feed's URL is http or https, with no query or fragment. It may have any host that a link may, but a port is at most five digits and at most 65535. It ends in a file name of letters, digits, dots, hyphens and underscores, which doesn't begin with a dot and isn't a sealed page's.
- A sealed page is named after the feed's file, or after feed.xml if that would make its name longer than 255 bytes.
- A feed may change anything but its id. Sealed pages keep their old title, author and names. Their links are relative, so they survive a move to a new host or folder. If the file name changes, their links to the current page need a redirect from the old one.
- An archive page has no link to the next one, since adding that would change it.
- A character that XML forbids, such as an escape code, is refused and not dropped. So are an empty author or category, and a time outside the years 0 to 9999.
- Titles and summaries are plain text. An HTML body is passed on as it is, and its relative links are based on the entry's link. An entry with neither a link nor a body gets empty content.
- To learn what to fetch after a sealed page, a site passes the name that it fetched as well as the text. A server that sends one page under every name is then refused.
- A page counts as damaged if it has a field that a run would refuse or tidy, such as an empty author or unsorted categories. Trimming plays no part in that, since earlier versions didn't trim. A current page is also damaged if its URL ends in the name of a page that it leads to.
- A sealed page that an earlier version named after the feed's file is still read, even if that name is longer than 255 bytes.
- From the oldest page to the current one, items go in the order in which runs publish them, and each item of an id is later than the one before. If two pages disagree on that, the newer is named as damaged.
- The current page says which feed it is, so if a sealed page has another id, the sealed page is named as damaged.

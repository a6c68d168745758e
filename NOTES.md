# Notes

## Rules that must always hold
1. My entry keeps its identifier, however I edit it, and even if I remove it and bring it back.
2. An entry's updated time moves only when its content does, and then always forward, whatever my clock says.
3. A sealed page never changes, and never goes missing. That holds across upgrades too, since a record that an earlier version gave me still opens.
4. Following the links from the current page reaches the latest version of every surviving entry. A reader who has seen an entry learns that it was removed, however long they've been away.
5. Every document is well-formed Atom, and nothing that I write in an entry can break out of it.
6. Running again with the same input changes nothing, however much later, so a run that was cut short is safe to repeat.
7. What I publish, correct or remove stays on the current page for the whole hold, unless I change that entry again or the page reaches its ceiling. The page always has fewer than 20 times `page_size` items, and fewer than twice `page_size` unless one of its oldest `page_size` is fresh.
8. Losing the record costs me nothing. From the documents of any run, even an earlier version's, I get that run's record. Whenever my pages are accepted, the next run never refuses the rebuilt record as damaged and returns each linked sealed page with the same name and bytes, and publishing the rebuilt entries with the same feed and settings changes nothing.
9. I'm only ever told to fetch a plain file name. Whatever a server sends, following those names comes to an end or to a refusal, and nothing panics.
10. A new entry is published the same, byte for byte, with or without white space at the ends of its title, authors and categories. Trimming takes nothing else from what I wrote.
11. A valid id or link is never refused as invalid, and comes back from my pages as I spelled it.
12. If I follow README.md in a new program of my own, it builds and writes my feed. Neither example replaces my current page with a new feed. The release job carries on from the page that its URL names, and starts a feed only if I ask.
13. If I start a new record as README.md says, no stand-in is in any document that I save, and each removed id gets its notice.
14. After a run of the demo succeeds, every page that the links reach is on the disk just as that run returned it.

## Other rules
### Entries
- An entry's content is every field but its id.
- `changed` lists its ids by published time and then by id, and `removed` by id. Ids sort as text, so `urn:10` comes before `urn:9`.
- Ids are compared as they're spelled, as Atom requires.
- An id or a link that only browsers would take, such as one with `|` in its path, is accepted so long as its host and port are ordinary ones. So `myapp://post/a|b` is accepted, and `myapp://12/a|b` isn't.
- Titles and summaries are plain text. An HTML body is passed on as it is, and its relative links are based on the entry's link. An entry with neither a link nor a body gets empty content.

### Times
- An entry that's dated in the future is published at once, and on a first run its updated time is the time of the run. A site that schedules entries leaves them out until they're due.
- A time outside the years 0 to 9999 is refused. Once the feed's time is the last second of 9999, a run that would move it is refused, and any other is accepted.
- A new page size doesn't move the feed's updated time. A sealed page's updated time is that of its newest entry or notice.

### Pages
- A page has its removal notices first, and then its entries from the most recently updated. Those of one run go by published time, and then by id.
- A new version replaces one that's still on the current page, so no page has an id twice.
- A removal always gets a notice, which takes a place on a page and is sealed like an entry.
- A sealed page has no link to the next one, since adding that would change it.
- A sealed page is named after the feed's file, or after feed.xml if that would make its name longer than 255 bytes. One that an earlier version gave a longer name is still read.

### The feed
- The feed's URL is http or https, with no query or fragment. It may have any host that a link may, but a port is at most five digits and at most 65535. It ends in a file name of letters, digits, dots, hyphens and underscores, which doesn't begin with a dot and isn't a sealed page's.
- A feed may change anything but its id. Sealed pages keep their old title, author and names. Their links are relative, so they survive a move to a new host or folder. If the file name changes, their links to the current page need a redirect from the old one.

### Refusals and damage
- Of several faults, a run reports the first in this order: the feed, each entry in turn, the time of the run, and the record.
- A record that's found to be damaged is never repaired. It has no overall checksum, and one whose JSON has only been reformatted isn't damaged.
- A page counts as damaged if it has a field that a run would refuse or tidy, such as an empty author or unsorted categories. Trimming plays no part in that, since earlier versions didn't trim. A current page is also damaged if its URL ends in the name of a page that it leads to.
- From the oldest page to the current one, items go in the order in which runs publish them, and each item of an id is later than the one before. If two pages disagree on that, the newer is named as damaged.
- The current page says which feed it is, so if a sealed page has another id, the sealed page is named as damaged.

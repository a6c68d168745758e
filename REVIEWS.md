# Reviews

## 2027-01-08, of 51bec1e
One small bug, which is a loud refusal. No lost data, silent wrong answer or panic was seen on input that README.md allows.

### Bugs
**1. Some valid absolute URIs are refused, and one of them stops the whole run.**
- Input: a first run of a valid feed, with one entry whose id is `myapp://12`. Or a later run with seven good entries, and an eighth whose link is `https://b%C3%BCcher.example/`.
- Right answer: both are published. Both are absolute URIs by RFC 3986 and RFC 3987, where a host may be all digits or have percent escapes. README.md suggests making an id from a row's number, asks only that it's an absolute URI, and said that the check is "looser than RFC 3987". The link is what percent-encoding `https://bücher.example/` gives.
- What it did: `publish` failed with "entry myapp://12: its id must be an absolute URI", and with "entry urn:8: its link must be an absolute URI". Yet `myapp://post/12`, `post://12a` and `https://bücher.example/` are accepted.
- Also refused: the feed URL `https://b%C3%BCcher.example/feed.xml`, and the ids `post://news:123456` and `https://[v1.a]/`.

### For the owner to decide
Each was tried. These aren't in README.md at this commit:
- **A forged page can take minutes to refuse.** With `s</summary>` cut from every entry of a current page, `next_to_fetch` took 6 s on 40,000 entries, and 118 s on 160,000 (33 MB). The whole page takes under a second. No ordinary damage that was tried does this.
- **A record with an empty author or unsorted categories isn't refused.** With `["Ann"]` edited to `["Ann",""]` in the record, the run succeeds, lists no change, and writes a current page that `rebuild` refuses as damaged. It takes an edit by hand.
- **A sealed page that's cut short on disk stays that way** if a site skips files that exist, as the demo does. The run succeeds, and readers can't get past that page. Deleting the file mends it, so long as the record is kept.
- **With neither its record nor public/feed.xml, the demo starts a new feed** with no warning, even beside old sealed pages.

These are as README.md or NOTES.md describes them, and could still hurt:
- After upgrading, a site that passes a blank tag (as from `"tides, fuel, "`) publishes nothing until it leaves that out. An entry that's already published keeps `<category term=" "/>` and `" fuel"` until it's edited, which is NOTES.md's open question.
- Rebuilding from a current page that's one run old, and publishing its entries, brought a removed entry back and dropped a new one with no notice. A current page that had lost its link back gave 3 of 7 entries. Neither gave a warning.
- With an older record restored, an entry that was added and removed since got no notice. With one id in a record changed to another, an unedited entry got a new time, and a notice named an id that never existed.
- Removing 1 entry and retagging 499 sealed the notice at once, so a reader of just the current page keeps the entry.
- One run with a clock in 2984 dated the next run then too, and `javascript:` links are accepted. The owner has already settled these two.

### What was tried
All by a caller that isn't committed, or by the built demo.
- 30,000 runs on 2,500 random sites, against a model in Python that reads the pages with Python's XML parser. They had odd text and white space, ties, the years 0 and 9999, clocks that stall or go back, moved feeds, long file names, and page sizes and holds up to the largest Int. About half of the sites began under an earlier version, either the first or the last that didn't trim. Each run was checked for `changed` and `removed`, times, sealed bytes, new and returning readers, the rebuilt record, and republishing the rebuilt entries. All agreed.
- About 65 odd URIs, forbidden characters at the ends of trimmed fields, the two runs that start a new record, and 150,000 randomly damaged pages and records. Nothing panicked, and no altered sealed page was accepted.
- The demo with files cut short, missing, linked or changed to CR LF, with the same id twice, and with its own page and record as a post's text.
- Size: 450,000 entries of 2 KB (a record of 2.5 GB) and 3,000,000 tiny ones take 6 to 8 s a run. 300,000 categories, 10 MB of white space and ids of 1 MB take under a second.
- Not tried: a real feed reader or an Atom validator, since there's none here.

## 2027-01-08, of d92bd39
A second review of the same code, which looked where the first didn't. No new bug was found.

Bug 1 above is still there. It also covers a host that merely ends in a number, such as `https://Z0.0.0.1/x`.

### For the owner to decide
Each was tried. README.md doesn't warn of these:
- **Renaming the feed's file loses entries on a site with no saved record.** NOTES.md lets a feed change its file name, and README.md's second example has that name in two places. Starting from the demo's five posts, both ways of changing it to all.atom succeeded with no warning:
  - With just `url` changed, each run rebuilds from the old feed.xml. Releasing 2.1 and then 2.2 left all.atom with 2.2, and with neither 2.1 nor a notice for it.
  - With `fetch("feed.xml")` changed too, the feed starts again. It had the one new entry, and no link to the archive.
- **A saved record wins over newer pages.** README.md's release job added an entry to the demo's site, and left feed-record.json as it was. The demo's next run printed `0 added or edited, 0 removed`, and the entry vanished with no notice. So a site can't mix the two ways of working.
- **README.md's first example starts a new feed if its record is gone,** even though public/feed.xml is there, as after a deploy that keeps only public/. It replaced a feed of five posts with its own one, with no notices and no warning. The demo rebuilds in that case.
- **Starting a new record can publish the stand-in entries for good.** With 60 removed ids and an old published time, README.md's first run sealed 25 entries with empty titles, and the second returned that page. All 60 got notices, but a reader that ignores notices would show the 25. With 49 ids, or with the time of the run as their published time, none was sealed.

These follow from gaps that README.md names, and each takes an edit of the record by hand:
- **Moving the last page's boundary back costs more than a repeated entry.** With five entries, a page size of 2, a hold of 0 and `"end":2` changed to `"end":1`, the run sealed entry 2 a second time. `rebuild` refuses that sealed page as damaged, so the site can't rebuild for as long as the page is linked.
- A correction that was dated back to its first version's time was published with that time, so subscribers would keep the old text. With the feed's time moved to 2058, the next new entry was dated then.

### What was tried
All by the built demo, or from programs that aren't committed, one of which added the package as README.md says.
- Upgrades: 600 random sites, each taken through six earlier versions in turn and then this one, for 16,200 runs. Sealed bytes and a returning reader were checked throughout, and this version's `changed`, `removed` and rebuilt record too. 4,843 odd feed URLs that the first version accepted all still publish and rebuild.
- Builds: plain, `--dev` and `--js` gave the same records and documents for the same input. Time grew roughly in step with size on all three, up to 80,000 entries or pages, where a run took 1 s, 6 s and 21 s. A caller's `stet release` of the second example passed, and so did its own test on 5,000 entries.
- Text and times: every character that XML allows but the carriage return, in every text field, and 17,000 dates from the year 1 to 9999, with fractions of a second. Python's XML parser read them all back, and they all rebuilt.
- Names: 12,066 file names made of pieces such as `-archive-`, `.` and a hash all rebuilt. Sealed names of 255 bytes were saved to a real disk.
- 92,768 URIs, each within one edit of a valid one, against RFC 3987's grammar. None with ASCII white space or an ASCII control character was accepted. Beyond bug 1, only http and https addresses with no host were refused.
- A record with a byte-order mark, a final line feed, or sorted keys and CR LF indenting gave the same run. One that was empty, doubled, or decoded as Latin-1 with sealed text outside ASCII was refused.
- The demo: four runs at once while posts.json was replaced, 100 times, with a kill in half of them. No link broke, and the next run had every post. Also a write that failed partway, and dates with offsets, a leap second or no zone.
- Not tried: a real feed reader or an Atom validator, since there's none here.

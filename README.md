# stablefeed

A Stet package that writes a site's entries as an Atom feed with linked archive pages (RFC 4287, RFC 5005). Old pages stay fixed, while corrections and removal notices (RFC 6721) reach readers who follow the links from the current page. It reads no files and no clock: you pass everything in, and save what comes back.

Add it with `stet add PATH/TO/THIS/FOLDER feeds/stablefeed`, and call `publish`. Adding it takes about a minute the first time, while Stet checks its proofs. If your package.stet has limits, each example on this page needs no more than `may edit feed-record.json, public` there.

```stet
import io
import feeds/stablefeed { Entry, Feed }

fn main() -> u8 {
  feed = Feed {
    id: "tag:example.com,2027:news",
    title: "Harbor News",
    author: "The Harbor Office",
    url: "https://example.com/feed.xml",
  }

  entry = Entry {
    id: "tag:example.com,2027:news/1",
    title: "Winter hours",
    published: Moment.from_seconds(1_798_880_400),
    body: :html("<p>We open at nine.</p>"),
  }

  previous = if io.exists("feed-record.json") { io.read_text("feed-record.json") } else { none }
  file_name = feed.url.cut_last('/').1 else panic("a URL has a slash")
  if previous is none and io.exists("public/{file_name}") {
    return io.report(1, "{file_name} has no record. The record can be rebuilt from the pages.")
  }

  publication = stablefeed.publish(feed, [entry], previous, Clock.now())

  io.save("feed-record.json", publication.record)
  io.make_folders("public")
  for document in publication.documents { io.save("public/{document.name}", document.xml) }
  0
}
```

- **Pass all of your entries on every run,** in any order. One that's left out is removed. `publication.changed` and `publication.removed` list the ids that a run affects, so you can look before you save.
- **Make each id from something that no edit changes,** such as a row's number. It's an absolute URI, and a different id is a different entry. An id or a link can be any IRI by RFC 3987, except an http or https one with no host, and is published as you spell it.
- **Save the record first, and then the documents in order,** one run at a time. Each run returns every page, so the next one makes up for a crash or a broken upload. You can skip a document that `is_sealed` only if its file already has the same bytes. Then sync the folder before you save the current page, as the demo does, or a power cut could leave a link to a missing page.
- **Keep the record, and don't edit or serve it,** or else rebuild it on each run, as below. A run with no record starts a new feed, so the example fails instead if it finds a current page. The record holds the sealed pages, so it's about twice the size of all the pages together. A run on 100,000 entries of 2 KB takes about 3 seconds, with a record of 520 MB and a few GB of memory.

An entry can also have a `link`, a `summary`, `authors` and `categories`, and its body can be `:text(…)`. A feed can have a `subtitle`, a `link`, a `page_size`, which is 25 by default, and a `hold_seconds`. Once the current page has twice `page_size` entries and notices, the oldest `page_size` are sealed into a page such as `feed-archive-1-5c0f3e9a71b2d846.xml`, in the same folder, unless one of them is still held. A sealed page keeps the text of an entry that's later corrected or removed.

`publish` fails with a `Problem`, whose text says what's wrong, if a field is invalid, two entries share an id, or the record is damaged or is another feed's.

## What's trimmed
White space is taken off both ends of an entry's `title`, and of each of its `authors` and `categories`, so adding or losing it isn't an edit. That's the space, the tab, the line feed and the carriage return, and nothing else. A no-break space stays, and so does white space within the text. A character that XML forbids is refused, even at an end.

- **Categories are sorted, and repeats dropped, once they're trimmed.** Authors keep their order and their repeats.
- **A title that's only white space becomes empty.** Such an author or category is refused, as an empty one is, so leave it out if you split a text such as `"tides, fuel, "` at its commas.
- **Summaries, bodies and the feed's own fields aren't trimmed.** An id or a link with white space is refused.
- **Upgrading counts nothing as edited.** An entry that an earlier version published with such white space keeps it, on its page and in `rebuild`'s entries, until you really edit it. If it had an author or a category that was only white space, you now have to leave that out, which isn't an edit either. `rebuild` leaves it out of the entries for you.

## The hold
Most readers only fetch the current page, so what you publish, correct or remove is held there for `hold_seconds`. That's a whole number from 0 up, and is 86,400, or a day, by default. A version or a notice is *fresh* while the feed's updated time is less than that long after its own. If any of the oldest `page_size` items is fresh, sealing stops there, and the current page stays longer. A first run dates entries by when they were published, so a back catalog is still sealed at once.

- **The ceiling is 20 times `page_size`,** or 500 items by default, since readers refuse huge feeds. While the current page has that many, the oldest `page_size` are sealed, fresh or not. Of one run's changes, the removals go first, and a reader who only fetches the current page may never see them.
- **A run with a hold of 0 shortens a long page at once,** even if that seals fresh items. Waiting doesn't shorten it: freshness goes by the feed's updated time, which only moves in a run that changes an entry or the feed's description. A new hold takes effect in its run and moves no updated time, and raising it unseals nothing.
- **Check your clock.** One that leaps ahead isn't refused, since that can't be told from a quiet spell. A run that changes anything then ends holds early, and later times stay ahead until the clock catches up. Meanwhile each run that changes something moves the feed's time by just a second, so the current page can grow to its ceiling.

## With no saved record
All that the record holds is on the pages that you serve, even those that an earlier version wrote. `rebuild` gets it back from them, along with the surviving entries. This release job keeps no record, and adds one entry without knowing the rest.

```stet
import io
import feeds/stablefeed { Entry, Feed, Rebuilt }

// Your site may ask its web server instead. Return none only if there's no such file, as for a 404,
// and fail on any other error, or an outage could pass for a feed that's new.
fn fetch(name: Str) -> Text? {
  if io.exists("public/{name}") { io.read_text("public/{name}") } else { none }
}

// Returns none if there's no current page with this name.
fn served_feed(file_name: Str) -> Rebuilt? {
  current = try fetch(file_name)
  var sealed = Map<Text, Text>(), next = stablefeed.next_to_fetch(none, current)
  while next is some(name) {
    xml = fetch(name) else break  // `rebuild` then names it as missing.
    sealed[name] = xml
    next = stablefeed.next_to_fetch(name, xml)
  }

  stablefeed.rebuild(current, sealed)
}

fn main() -> u8 {
  feed = Feed {
    id: "tag:example.com,2027:news",
    title: "Harbor News",
    author: "The Harbor Office",
    url: "https://example.com/feed.xml",
  }

  release = Entry {
    id: "tag:example.com,2027:news/tides-2.0",
    title: "Tide tables 2.0",
    published: Moment.from_seconds(1_799_312_400),
  }

  file_name = feed.url.cut_last('/').1 else panic("a URL has a slash")
  served = served_feed(file_name)
  is_new = Env.args().has("--new-feed")
  if served is none and not is_new {
    return io.report(1, "{file_name} is missing. If the feed is new, pass --new-feed.")
  }

  if served is not none and is_new {
    return io.report(1, "{file_name} exists, so the feed isn't new. Leave out --new-feed.")
  }

  // If the job is repeated, its entry is already among these.
  others = (served?.entries else []).filter(entry => entry.id != release.id)
  publication = stablefeed.publish(feed, others + [release], served?.record, Clock.now())

  io.make_folders("public")
  for document in publication.documents { io.save("public/{document.name}", document.xml) }
  0
}
```

- **To start a feed,** run the job once with `--new-feed`. A missing page can't be told from a new feed, so without that the job fails, names the file and writes nothing. It also fails if you pass that and the page exists, so it can't stay in a script and hide a later loss.
- **To rename the feed, first copy the current page to its new name,** and then change the URL. After the next run, replace the old file with a redirect, since subscribers and sealed pages still point there.
- **`next_to_fetch` names the next page,** or returns none at the oldest. Give it the name that you last fetched, or none for the current page, and the text that you got. Its answer is a plain file name in the feed's folder. Whatever a server sends, the names come to an end or to a refusal.
- **`rebuild` returns the record of the run that wrote the current page,** and ignores any file that the links don't reach. Its `entries` have the latest version of each surviving entry. They go by updated time, then published time, then id, all from the greatest. Publishing them with that record, the same feed and the same settings changes nothing. For 50,000 entries of 2 KB, following the names takes about a second, and rebuilding about two.
- **Both fail with a `PageProblem`,** and repair and skip nothing. `:missing(name)` is a linked page that you didn't pass. `:damaged(name, reason)` is one that isn't byte for byte as the package writes pages, doesn't match its name, is out of its place, is another feed's, has an id twice, or has times that a record couldn't have. There the name is none for the current page. So don't let a host reformat your pages.
- **The current page has no hash,** so an old copy from a cache, or one that's edited into another valid page, is taken at its word. An old copy costs you the runs since. What they added, corrected or removed is undone if you publish the rebuilt entries, and is dated again if you pass your own. An entry that they added and you leave out gets no notice, so subscribers keep it, as they may an edit that was undone. Pages that they sealed may drop out of the feed. An edit is carried on as if you had published it, and may be sealed for good. If it drops the link back, the whole archive drops out. So fetch from the origin and not a cache, and let one deploy finish before the next begins.

## If you lose the record
Rebuild it from your pages, as above, which loses nothing.

If they're refused and you have no good copies, restore the record's newest backup. Subscribers may then keep an entry that was added and removed since, or an edit that was made and undone since.

If you start a new record instead, as you must to erase sealed text, one run isn't enough. It would date each entry by its published time, and have no removal notices, so subscribers would keep what they have. Make two runs:
1. With no record, pass only a stand-in entry with an empty title under each id that you've removed, if there are any. Pass your feed as `Feed { ..feed, page_size: Int.max_value() }`, so that no stand-in is sealed for good. Save nothing from this run.
2. With the record from that run, pass your feed with its usual settings and your real entries, and save the result as usual.

Every entry then counts as updated now, and each stand-in is replaced by a notice. That reaches subscribers so long as your clock has passed the old feed's updated time. They're all fresh, so the current page can start out long, and on a large site reaches its ceiling.

## The demo
demo/main.stet publishes the posts in a JSON file. Edit or delete a post, and run it again to see what changes in public/. It writes a sealed page again if its file differs from what the run returned, and otherwise leaves it alone. If you delete feed-record.json, it rebuilds that from public/. If those pages are refused, it says why, fails and writes nothing.

    stet build demo/main.stet -o tmp/demo
    cp demo/posts.json tmp/ && cd tmp && ./demo

## What's proved
These are claims on `publish`, `rebuild`, `next_to_fetch` and the functions that they call, and laws in proved.stet. They suppose that the previous record is just as a run returned it. They also take the code's word for what a valid id, link or URL is, which is only tested.
- **Sealed pages.** The next run returns every sealed page with the same name and bytes, whatever it's given along with the record, unless it fails. A new page's name has at most 255 bytes.
- **Entries.** In the new record, the latest version under each id is the entry that you passed, and every other entry is removed. Each field is kept as you gave it, apart from trimming, line ends, fractions of a second, and the order and repetition of categories. In the feed's description, only line ends change.
- **Trimming.** An entry that a run adds or edits loses all the white space at the ends of its title, authors and categories, and trimming takes nothing else. An entry that's already in the record stays just as it was if it differs from yours only by such white space, or by an author or category that's only white space.
- **Times.** An entry whose content is the same keeps its time. After the first run, each addition, edit or removal gets the time of the run, or the feed's last time plus a second if that's later. So an entry's latest version or notice always has its latest time, with no ties. The record's changes are in order of time.
- **Reach.** The current page is written from the feed that you passed and the changes that aren't sealed. Each document links to the one before it. Every version and notice in the record is written in full in one of them, so long as no earlier record was damaged.
- **The hold.** A fresh version or notice is written in full on the current page, unless a later one has replaced it, an earlier run sealed it, or at least 19 times `page_size` items follow it.
- **Sealing.** A new sealed page has exactly `page_size` items, and is only sealed from a current page of at least twice that many, or 20 times if one of those items is fresh. The current page is left with fewer than 20 times `page_size` items, and fewer than twice `page_size` unless one of its oldest `page_size` is fresh.
- **The XML.** A page is written exactly as src/markup.stet lays it out, with each field in its place, and every text, id and link escaped. Escaped text can't open a tag or end its quotes, and unescapes to what it was.
- **Acceptance.** Invalid input is refused, and valid input is accepted on a first run. It's accepted on a later one too, unless the record is another feed's, the feed's URL names a sealed page, or the feed's time has reached the end of the year 9999. The record that a run returns is never refused as damaged.
- **Repeats.** A run can be repeated on the record that it returned, at any valid time, and returns the same record and documents.
- **Rebuilding.** If your pages are accepted, the rebuilt record has just what they say, and gives those very pages, byte for byte. The next run never refuses the record as damaged, and returns each of those sealed pages with the same name and bytes, unless it fails. You get each surviving entry once, in its latest version and with valid fields, less any author or category that's only white space.
- **Fetching.** A text is only accepted if it's a whole page of the kind that you asked for, and the answer is that page's own link back. It's a plain file name with a number from 1 up, which after a sealed page is one less than that page's, so the names can't go on forever. Each call of `next_to_fetch` or `rebuild` ends, though a forged page of 30 MB can take minutes.
- **Panics.** No index or sum in this package's own code panics. That doesn't cover the libraries that it calls, such as those that read JSON, URLs and times, and a call can still run out of memory.

Nothing proves that `rebuild` or `next_to_fetch` accepts a run's own pages, or that they give back that very run's record. Both are only tested.

## What's only tested
The proofs stop at the layout in src/markup.stet. These are tested:
- That this layout is well-formed Atom from which every field reads back, by exact examples and by a strict parser on generated feeds and entries. Python's XML parser also reads the demo's pages. No real feed reader or Atom validator has been tried.
- Which texts count as an absolute URI or a feed's URL, and what a refusal says. IRIs that are drawn from RFC 3987's grammar are accepted, and come back from the pages as they were spelled. The check is looser than that grammar, and often lets through characters such as `|` and `{`.
- That a reader who resolves the links ends up with the latest version of every entry, and every removal, whether new or returning, on a site that's edited at random. That also covers `changed` and `removed`, that no page has an id twice, and that the order of the entries makes no difference.
- The default page size and hold, and that with a hold of 0 three runs return the very record, sealed pages included, that the first version did. Which items are on each page, and in what order, is compared with a plain model on generated runs.
- That a sealed page gets a plain file name of its own, even after a record is lost. A name that wasn't plain would panic.
- That a run's pages give back its record, and its entries in the order above, and that publishing those changes nothing, on a site that's edited at random. The record is also rebuilt from generated fields, from the first version's pages, and from 50,000 entries.
- Which other pages are refused, and which page is named, by examples, by forged sealed pages, and by losing or changing each character of a current and a sealed page in turn.
- That a new entry gives the same record and documents, byte for byte, with or without white space to trim, on generated entries. That untrimmed pages are still rebuilt, and that publishing their entries changes nothing, on generated entries and on pages that an earlier version wrote.
- That a record which the first version saved is still read, that the two runs above bring subscribers up to date and leave no stand-in on any page, and that the demo survives crashes and power cuts, with its record or without. With its record, the demo also mends pages that are damaged at random.
- That a new program outside this project can add the package, and build and run both examples above. test/new_program.py takes the command, the access and the examples from this page, and then runs all of tests/ in that program.
- That neither example replaces a current page with a new feed, that the release job carries on from the page that its URL names, and that a refusal writes nothing. They're run with each of a site's files whole, cut short, empty or lost.

## What's checked on each run
A record is refused as damaged unless:
- Its texts, URIs and times are valid, its changes are in order of time, and each entry's last change has that entry's latest time.
- Each sealed page matches the number and the hash in its name, links to the page before it, and has the id and time of the last change that the record puts on it.

It's proved that `publish` makes these checks. That they catch damage is tested, by losing or changing each ASCII character of a record in turn.

They don't notice all damage:
- If an entry's saved text, id or time is changed to another that's valid, its time may move with no edit, and a removal notice may be lost or name the wrong id. If a correction or a notice is dated back, but stays in order, subscribers may keep the old text.
- If an entry is given an empty author or category, or its categories are put out of order, it may be written that way, and `rebuild` then refuses the page.
- If the feed's own time is moved forward, every later change is dated after that.
- If the newest pages are taken out whole, or an older record is restored, it reads as if they had never been sealed.
- If the last page's boundary is moved back, some of its entries may be repeated on the next page, even beside their own corrections or notices.

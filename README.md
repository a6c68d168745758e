# stablefeed

This Stet package writes a site's news or releases as an Atom feed that readers can catch up on, however long they've been away. Old pages never change, yet corrections and removals still reach readers. It follows RFC 4287, RFC 5005 and RFC 6721.

Readers subscribe to the *current page*, which has the newest *items*. An item is a version of an entry, or a *notice* that an entry was removed. As that page fills up, its oldest items move to a *sealed page*, which stays as it is forever. Each page links back to the one before it.

Each time that you publish is a *run*. You pass in your entries and the *record*, a text that the last run returned. The package works out what really changed, and returns the pages and a new record. It reads no files and no clock, so saving them is up to you.

## Publishing a feed
Make a program, and add the package to it. That takes about a minute the first time, while Stet checks the proofs.

```sh
stet new harbor tool empty
cd harbor
stet add PATH/TO/THIS/FOLDER feeds/stablefeed
```

In package.stet, add the line `may edit feed-record.json, public` under `limits src/main.stet`, indented by two spaces. Then put this in src/main.stet:

```stet
import io
import feeds/stablefeed { Entry, Feed }

fn main() -> u8 {
  feed = Feed {
    id: "tag:example.com,2027:news",
    title: "Harbor News",
    author: "The Harbor Office",
    url: "https://example.com/feed.xml",
  }

  entry = Entry {
    id: "tag:example.com,2027:news/1",
    title: "Winter hours",
    published: Moment.from_seconds(1_798_880_400),
    body: :html("<p>We open at nine.</p>"),
  }

  previous = if io.exists("feed-record.json") { io.read_text("feed-record.json") } else { none }
  file_name = feed.url.cut_last('/').1 else panic("a URL has a slash")
  if previous is none and io.exists("public/{file_name}") {
    return io.report(1, "{file_name} has no record. The record can be rebuilt from the pages.")
  }

  publication = stablefeed.publish(feed, [entry], previous, Clock.now())

  io.save("feed-record.json", publication.record)
  io.make_folders("public")
  for document in publication.documents { io.save("public/{document.name}", document.xml) }
  0
}
```

Now `stet run` writes public/feed.xml, which you serve, and feed-record.json, which you keep. A second run changes nothing until you edit the entry. In a program of your own, follow these rules:

- **Pass all of your entries on every run,** in any order, because one that's left out is removed. To look before you save, read the ids in `publication.changed` and `publication.removed`.
- **Make each id from something that no edit changes,** such as a row's number, because a different id is a different entry.
- **Keep the record, and don't edit or serve it.** A run with no record starts a new feed, so the example fails instead if it finds a current page. If it finds neither, it starts a new feed even beside old sealed pages, and so does the demo.
- **Save the record first, and then the documents in order,** one run at a time. Each run returns every page, so the next one makes up for a crash or a broken upload.
- **Skip a document that `is_sealed` only if its file already has the same bytes.** If you do, sync the folder before you save the current page, as the demo does, or a power cut could leave a link to a missing page.

`publish` fails with a `Problem` if a field is invalid, two entries share an id, or the record is damaged or is another feed's. Its text says what's wrong.

## What you can pass
An entry can also have a `link`, a `summary`, `authors` and `categories`, and its body can be `:text(…)`. A feed can also have a `subtitle`, a `link`, and the two settings in the next section.

An id or a link is an absolute address, and is published as you spell it. It can be any IRI by RFC 3987, except an http or https one with no host. The check is looser than that standard, and often lets through characters such as `|` and `{`, but it refuses white space.

The package tidies what you pass in these ways, so such differences don't count as edits:

- It trims spaces, tabs, line feeds and carriage returns from both ends of an entry's title, authors and categories. No-break spaces and white space within the text stay. Summaries, bodies and the feed's own fields aren't trimmed.
- It then sorts the categories and drops their repeats. Authors keep their order and their repeats.
- It turns line ends into line feeds, and drops fractions of a second.

A title may be empty, but an author or a category that's empty or only white space is refused. So leave out the last part if you split a text such as `"tides, fuel, "` at its commas. A character that XML forbids is refused too, even at the end of a text.

## When pages are sealed
Once the current page has twice `page_size` items, the oldest `page_size` are sealed into a page such as `feed-archive-1-5c0f3e9a71b2d846.xml`, in the same folder. The default size is 25. **A sealed page keeps the text of an entry that you later correct or remove.**

Most readers only fetch the current page, so items are held there for `hold_seconds`. That's a whole number from 0 up, and is a day by default. An item is *fresh* while the feed's updated time is less than that long after its own, and sealing waits while any of the oldest `page_size` items is fresh. A first run dates entries by when they were published, so a back catalog is still sealed at once.

- **The hold gives way at 20 times `page_size`,** or 500 items by default, since readers refuse huge feeds. At that *ceiling* the oldest items are sealed, fresh or not. Of one run's changes the removals go first, and a reader who only fetches the current page may never see them.
- **Waiting doesn't shorten a long page,** because the feed's updated time only moves when a run changes an entry or the feed's description. A run with a hold of 0 shortens it at once, even if that seals fresh items. A new hold takes effect in its run and moves no updated time, and raising it unseals nothing.
- **Check your clock.** One that leaps ahead isn't refused, since that looks like a quiet spell. A run that changes anything then ends holds early, and later times stay ahead until the clock catches up. Meanwhile each such run moves the feed's time by just a second, so the current page can grow to its ceiling.

## Publishing with no saved record
All that the record holds is on the pages that you serve, so `rebuild` can get it back from them, along with the surviving entries. This release job keeps no record, and adds one entry without knowing the rest. It needs no more access than the first example.

```stet
import io
import feeds/stablefeed { Entry, Feed, Rebuilt }

// Your site may ask its web server instead. Return none only if there's no such file, as for a 404,
// and fail on any other error, or an outage could pass for a feed that's new.
fn fetch(name: Str) -> Text? {
  if io.exists("public/{name}") { io.read_text("public/{name}") } else { none }
}

// Returns none if there's no current page with this name.
fn served_feed(file_name: Str) -> Rebuilt? {
  current = try fetch(file_name)
  var sealed = Map<Text, Text>(), next = stablefeed.next_to_fetch(none, current)
  while next is some(name) {
    xml = fetch(name) else break  // `rebuild` then names it as missing.
    sealed[name] = xml
    next = stablefeed.next_to_fetch(name, xml)
  }

  stablefeed.rebuild(current, sealed)
}

fn main() -> u8 {
  feed = Feed {
    id: "tag:example.com,2027:news",
    title: "Harbor News",
    author: "The Harbor Office",
    url: "https://example.com/feed.xml",
  }

  release = Entry {
    id: "tag:example.com,2027:news/tides-2.0",
    title: "Tide tables 2.0",
    published: Moment.from_seconds(1_799_312_400),
  }

  file_name = feed.url.cut_last('/').1 else panic("a URL has a slash")
  served = served_feed(file_name)
  is_new = Env.args().has("--new-feed")
  if served is none and not is_new {
    return io.report(1, "{file_name} is missing. If the feed is new, pass --new-feed.")
  }

  if served is not none and is_new {
    return io.report(1, "{file_name} exists, so the feed isn't new. Leave out --new-feed.")
  }

  // If the job is repeated, its entry is already among these.
  others = (served?.entries else []).filter(entry => entry.id != release.id)
  publication = stablefeed.publish(feed, others + [release], served?.record, Clock.now())

  io.make_folders("public")
  for document in publication.documents { io.save("public/{document.name}", document.xml) }
  0
}
```

- **Don't mix this job with a saved record.** A saved record wins over newer pages, so the next run that uses it drops what the job added, with no notice.
- **To start a feed,** run the job once with `--new-feed`. Without that flag, a missing page makes it fail and write nothing. It also fails if you pass the flag and the page exists, so the flag can't stay in a script and hide a later loss.
- **To rename the feed, first copy the current page to its new name,** and then change the URL. After the next run, replace the old file with a redirect, since subscribers and sealed pages still point there.
- **Fetch from your own server and not a cache, and let one deploy finish before the next begins.** Sealed pages are checked against a hash in their names, but the current page is taken at its word.
  - An old copy of it costs you the runs since. Their changes are undone if you publish the rebuilt entries, and are dated again if you pass your own. An entry that they added and you leave out gets no notice, so subscribers keep it, as they may an edit that was undone. Pages that they sealed may drop out of the feed.
  - A copy that was edited into another valid page is carried on as if you had published it, and may be sealed for good. If it has lost its link back, the whole archive drops out.
- **Don't let a host reformat your pages.** They have to be byte for byte as the package wrote them.

`next_to_fetch` takes the name that you last fetched, or none for the current page, and the text that you got. It returns the name of the next file to fetch from the feed's folder, or none at the oldest page.

`rebuild` returns the record of the run that wrote the current page, and ignores any file that the links don't reach. Its `entries` go by updated time, then published time, then id, all from the greatest.

Both fail with a `PageProblem`, and neither repairs or skips a page. `:missing(name)` is a linked page that you didn't pass. `:damaged(name, reason)` is one that was altered, doesn't match its name, is out of its place, is another feed's, has an id twice, or has impossible times. Its name is none for the current page.

## If the record is lost or damaged
Rebuild it from your pages, as above, which loses nothing. If they're refused and you have no good copies, restore the record's newest backup. Subscribers may then keep an entry that was added and removed since, or an edit that was made and undone since.

### Starting a new record
Start a new record as a last resort, or to erase sealed text, in which case delete the old pages too. One run isn't enough. It would date each entry by its published time and have no notices, so subscribers would keep what they have. Make two runs:

1. With no record, pass only a stand-in entry with an empty title under each id that you've removed, if there are any. Pass your feed as `Feed { ..feed, page_size: Int.max_value() }`, so that no stand-in is sealed for good. Save nothing from this run.
2. With the record from that run, pass your feed with its usual settings and your real entries, and save the result as usual.

Every entry then counts as updated now, and each stand-in is replaced by a notice. That reaches subscribers so long as your clock has passed the old feed's updated time. All of those items are fresh, so the current page can start out long, and on a large site reaches its ceiling.

### Damage that a run doesn't notice
Each run refuses a record unless its fields are valid, its changes are in order of time, each entry's last change is its latest, and each sealed page matches its name and its place. These kinds of damage can still get through:

- If an entry's saved text, id or time is changed to another that's valid, its time may move with no edit, and a notice may be lost or name the wrong id. If a correction or a notice is dated back, but stays in order, subscribers may keep the old text.
- If an entry is given an empty author or category, or its categories are put out of order, it may be written that way, and `rebuild` then refuses the page.
- If the feed's own time is moved forward, every later change is dated after that.
- If the newest pages are taken out whole, or an older record is restored, it reads as if they had never been sealed.
- If the last page's boundary is moved back, some of its entries may be repeated on the next page, even beside their own corrections or notices. The next run can then seal a page that `rebuild` refuses.

## The demo
demo/main.stet publishes the posts in a JSON file. From this folder, run:

    stet build demo/main.stet -o tmp/demo
    cp demo/posts.json tmp/ && cd tmp && ./demo

Edit or delete a post, and run it again to see what changes in public/. It writes a sealed page again only if that file is missing or damaged. If you delete feed-record.json, it rebuilds that from public/. If it refuses those pages or your posts, it says why and writes nothing.

## Size and speed
The record holds the sealed pages, so it's about twice the size of all the pages together. A run on 100,000 entries of 2 KB takes about 3 seconds, with a record of 520 MB and a few GB of memory. For 50,000 such entries, following the links takes about a second, and rebuilding about two. A forged page of 30 MB can take minutes to refuse.

## Upgrading from an earlier version
The records and pages of earlier versions are still read, and upgrading counts nothing as edited. Some of those versions didn't trim. An entry that they published keeps its white space, on its page and in `rebuild`'s entries, until you really edit it. If it had an author or a category that was only white space, you now have to leave that out, as `rebuild` does. That isn't an edit either.

## What's proved
Stet proves the following for every input, so long as the record that you pass is just as a run returned it. The claims are in stablefeed.stet and proved.stet, and on the functions that those call.

- **Sealed pages never change.** Every run that succeeds returns each of them with the same name and bytes. A new page's name has at most 255 bytes.
- **The feed has what you passed.** Each entry that a run adds or edits is tidied as above, and changed in no other way. The rest already match yours once both are tidied, and any that you left out is removed. In the feed's description, only line ends change.
- **Times move only with content.** An entry that already matches yours keeps its version and its time. After the first run, each addition, edit or removal gets the time of the run, or the feed's last time plus a second if that's later. So an entry's latest item always has its latest time.
- **The links reach everything.** Each page links to the one before it, and every item in the record is written in full on a page, so long as no earlier record was damaged.
- **Pages are sealed just when the page size, the hold and the ceiling call for it.** A fresh item stays on the current page unless you change its entry again, an earlier run sealed it, or at least 19 times `page_size` items follow it.
- **Your text can't break out of the XML.** Each field is written in its place, escaped so that it can't open a tag or end its quotes, and it unescapes to what it was.
- **Invalid input is refused, and valid input is accepted.** The exceptions are a record that's another feed's, a URL that names a sealed page, and a feed whose time has reached the end of the year 9999. Every run makes the checks of the record above, and the record that it returns always passes them.
- **A run is safe to repeat** on the record that it returned. At any valid time, it returns the same record and pages.
- **Rebuilding keeps your pages.** If they're accepted, the rebuilt record gives those very pages, passes the next run's checks, and keeps each sealed page as it was. You get each surviving entry once, in its latest version and with fields that a run accepts.
- **Fetching ends, whatever a server sends.** `next_to_fetch` accepts only a whole page, and returns that page's own link back. That's a plain file name, whose number counts down to 1. Each call of it or of `rebuild` ends.
- **No index or sum in the package's own code can crash it.** That doesn't cover the libraries that it calls, such as those that read JSON, URLs and times, and a call can still run out of memory.

## What's only tested
No real feed reader or Atom validator has been tried. The following are tested, by examples or on generated input, but aren't proved:

- The pages are well-formed Atom from which every field reads back. The proofs stop at the layout in src/markup.stet, and two XML parsers check the rest.
- The right texts count as a valid id, link or URL. The proofs take the code's word for that.
- A new or returning reader who follows the links ends up with every latest version and every removal.
- Each page has the right items in the right order, with no id twice. Neither the order of your entries nor white space that's trimmed from a new one makes any difference to its bytes.
- The defaults, the lists `changed` and `removed`, and the wording of refusals are right.
- Each sealed page gets a plain file name of its own, even after a record is lost. A name that wasn't plain would crash the run.
- `next_to_fetch` and `rebuild` accept a run's own pages, and give back that very run's record and its entries in order. Publishing those with the same feed and settings changes nothing.
- The checks catch damage to a record or a page, apart from the kinds named above, and name the right page. The tests lose or change each character in turn, and forge sealed pages.
- Upgrading works as described above, on records and pages that earlier versions wrote.
- The two runs that start a new record bring subscribers up to date, and leave no stand-in on any page.
- The demo survives crashes and power cuts, with its record or without. With its record, it mends damaged pages.
- A new program outside this project can add the package by the commands above, run both examples as they're printed with the access named above, and pass all of tests/. `stet test --scripts` checks that, by test/new_program.py.
- With each of a site's files whole, cut short, empty or lost, neither example replaces a current page with a new feed, and a refusal writes nothing.

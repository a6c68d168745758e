# stablefeed

A Stet package that writes a site's entries as an Atom feed with linked archive pages (RFC 4287, RFC 5005). Old pages stay fixed, while corrections and removal notices (RFC 6721) reach readers by way of the current page. It reads no files and no clock: you pass everything in, and save what comes back.

Add it with `stet add PATH/TO/THIS/FOLDER feeds/stablefeed`, and call `publish`. If your package.stet has limits, this example needs `may edit feed-record.json, public` there.

```stet
import io
import feeds/stablefeed { Entry, Feed }

fn main() {
  feed = Feed {
    id: "tag:example.com,2027:news",
    title: "Harbor News",
    author: "The Harbor Office",
    url: "https://example.com/feed.xml",
  }

  entry = Entry {
    id: "tag:example.com,2027:news/1",
    title: "Winter hours",
    published: Moment.from_seconds(1_798_880_400),
    body: :html("<p>We open at nine.</p>"),
  }

  previous = if io.exists("feed-record.json") { io.read_text("feed-record.json") } else { none }
  publication = stablefeed.publish(feed, [entry], previous, Clock.now())

  io.save("feed-record.json", publication.record)
  io.make_folders("public")
  for document in publication.documents { io.save("public/{document.name}", document.xml) }
}
```

- **Pass all of your entries on every run,** in any order. One that's left out is removed. `publication.changed` and `publication.removed` list the ids that a run affects, so you can look before you save.
- **Make each id from something that no edit changes,** such as a row's number. It's an absolute URI, and a different id is a different entry.
- **Save the record first, and then the documents in order,** one run at a time. Each run returns every page, so the next one makes up for a crash. A document that `is_sealed` needn't be written again.
- **Keep the record, and don't edit or serve it.** It holds the sealed pages, so it's about twice the size of all the pages together. A run on 100,000 entries of 2 KB takes about 3 seconds, with a record of 520 MB and a few GB of memory.

An entry can also have a `link`, a `summary`, `authors` and `categories`, and its body can be `:text(…)`. A feed can have a `subtitle`, a `link` and a `page_size`, which is 25 by default. Once the current page has twice `page_size` entries and notices, the oldest `page_size` are sealed into a page such as `feed-archive-1-5c0f3e9a71b2d846.xml`, in the same folder. A sealed page keeps the text of an entry that's later corrected or removed.

`publish` fails with a `Problem`, whose text says what's wrong, if a field is invalid, two entries share an id, or the record is damaged or is another feed's.

## The demo
demo/main.stet publishes the posts in a JSON file. Edit or delete a post, and run it again to see what changes in public/.

    stet build demo/main.stet -o tmp/demo
    cp demo/posts.json tmp/ && cd tmp && ./demo

## What's proved
- The next run returns every sealed page with the same name and bytes, whatever it's given along with the record, unless it fails.
- In the new record, the latest version under each id is the entry that you passed, and every other entry is removed.
- When a record is updated, an entry whose content is the same keeps its time, and one that's added, edited or removed gets a time later than all before it. So the latest version is always the one with the latest time, with no ties.
- An update with nothing new leaves the record as it was. Sealing loses no version, and each new archive page is written from the versions that follow the page before it.

## What's only tested
The proofs stop at the record and at what the XML writer is given. These are tested:
- Which differences count as content, and which input is refused.
- That the XML is well formed and says what the record does, by exact examples and with Python's XML parser.
- That following the links reaches the latest version of every entry, and every removal, for new and returning readers of a site that's edited at random.
- That a lost record doesn't lead to a different page under an old name, and that the demo survives crashes.

A record's fields, times and page boundaries are checked each time that it's read, but an edit to the text of a page inside it isn't noticed.

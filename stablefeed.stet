// Writes dated entries as an Atom feed with linked archive pages. A sealed page never changes, and
// corrections and removals reach readers by way of the current page.

pub module

import json
import ./src/entry { Content, content_of }
import ./src/feed { header_of }
import ./src/history { Change }
import ./src/problem
import ./src/record { Record }
import ./src/values { Iri, Time }

pub type Feed = feed.Feed
pub type PageSize = feed.PageSize
pub type Entry = entry.Entry
pub type Body = entry.Body
pub type Problem = problem.Problem
pub type InvalidField = values.InvalidField
pub type Flaw = values.Flaw

// A file to serve from the folder of the feed's URL.
pub data Document {
  name: Text,
  xml: Text,
  // A sealed page never changes, so it can be cached forever, and needn't be written if it exists.
  is_sealed: Bool,
}

pub data Publication {
  // The text to pass to the next run. Save it before you write any document: the next run can then
  // return whatever a crash kept you from writing.
  record: Text,
  // Every sealed page from the oldest, and then the current page. If they're written in this order,
  // no reader meets a link to a page that isn't there yet.
  documents: List<Document>,
  // The ids of the entries that this run added or edited.
  changed: List<Text>,
  // The ids of the entries that this run removed.
  removed: List<Text>,
}

// Returns a feed's documents, and the record to keep. `entries` is all of the site's entries, in
// any order, and one that's left out is removed. `previous` is the record that the last run
// returned, and is none only on a feed's first run.
pub fn publish(feed: Feed, entries: [Entry], previous: Str?, now: Moment) -> Publication
    fails Problem {
  header = header_of(feed) catch invalid { fail :invalid_feed(invalid) }
  wanted = contents_by_id(entries)
  at = Time.of(now.seconds()) else fail :time_out_of_range

  saved = previous else {
    var record = Record.first(header, wanted, at)
    record.seal(feed.page_size)
    return publication_of(record, record.history)
  }

  var record = json.decode_saved<Record>(saved) catch e { fail :damaged_record("{e}") }
  changes = record.update(header, wanted, at)
  record.seal(feed.page_size)
  publication_of(record, changes)
}

fn contents_by_id(entries: [Entry]) -> Map<Iri, Content> fails Problem {
  var contents = Map<Iri, Content>()
  for entry in entries {
    (id, content) = (values.checked_iri("id", entry.id), content_of(entry)) catch invalid {
      fail :invalid_entry(entry.id, invalid)
    }

    if contents.has(id) { fail :duplicate_id(id) }
    contents[id] = content
  }

  contents
}

fn publication_of(record: Record, changes: [Change]) -> Publication {
  var changed = List<Text>(), removed = List<Text>()
  for change in changes {
    if change.content is none { removed.push(change.id) } else { changed.push(change.id) }
  }

  var documents =
    record.pages.map(page => Document { name: page.name, xml: page.xml, is_sealed: true })
  documents.push(Document {
    name: record.header.file_name,
    xml: record.current_page(),
    is_sealed: false,
  })

  Publication { record: json.encode(record), documents, changed, removed }
}

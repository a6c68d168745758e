// Writes dated entries as an Atom feed with linked archive pages. A sealed page never changes, and
// corrections and removals reach readers by way of the current page.

pub module

must only panic explicitly

import json
import ./src/archive { number_in }
import ./src/entry { Content, content_of, is_publishable, is_content_of }
import ./src/feed { FileName, header_of }
import ./src/history { Change, are_trimmed, latest_trimmed_content, surviving_entries }
import ./src/problem
import ./src/record { Record }
import ./src/rules {
  are_as_written, are_valid_entries, can_carry_on, carries_on, is_made_from, is_sealed_for,
  is_served_as, is_sound_record, is_valid_input, links_to, shows, shows_entries, starts_with_pages,
}
import ./src/served
import ./src/values { Iri, Time }

pub type Feed = feed.Feed
pub type PageSize = feed.PageSize
pub type HoldSeconds = feed.HoldSeconds
pub type Entry = entry.Entry
pub type Body = entry.Body
pub type Problem = problem.Problem
pub type PageProblem = problem.PageProblem
pub type InvalidField = values.InvalidField
pub type Flaw = values.Flaw

// A file to serve from the folder of the feed's URL.
pub data Document {
  name: Text,
  xml: Text,
  // A sealed page never changes, so it can be cached forever, and needn't be written if its file
  // has these very bytes. If you skip one, sync its folder before you write the current page.
  is_sealed: Bool,
}

pub data Publication {
  // The text to pass to the next run. Save it before you write any document: the next run can then
  // return whatever a crash kept you from writing.
  record: Text,
  // Every sealed page from the oldest, and then the current page. If they're written in this order,
  // no reader meets a link to a page that isn't there yet.
  documents: List<Document>,
  // The ids of the entries that this run added or edited.
  changed: List<Text>,
  // The ids of the entries that this run removed.
  removed: List<Text>,
}

pub data Rebuilt {
  // The record of the run that wrote the current page, to pass to the next run.
  record: Text,
  // The latest version of each entry that hasn't been removed. They go by updated time, then
  // published time, then id, all from the greatest.
  entries: List<Entry>,
}

// Returns a feed's documents, and the record to keep. `entries` is all of the site's entries, in
// any order, and one that's left out is removed. `previous` is the record that the last run
// returned, and is none only on a feed's first run.
pub fn publish(feed: Feed, entries: [Entry], previous: Str?, now: Moment) -> Publication
    fails Problem {
  // The documents are the pages of the record that's returned. That has just what was passed in,
  // carries on from the previous record, is sealed as the feed's settings ask, and passes the
  // checks that the next run will make.
  claim if succeeds {
    any record: Record {
      is_made_from(result, record)
        and shows(record, feed, entries)
        and carries_on(record, previous, now)
        and is_sealed_for(record, feed, previous)
        and record.is_sound()
    }
  }

  // The sealed pages of the previous record come back as they were.
  claim if succeeds and previous is some(saved) {
    every record: Record {
      if json.spells(saved, record) { starts_with_pages(result.documents, record.pages) }
    }
  }

  // Only valid input is accepted, and it always is if the record suits it.
  claim if succeeds { is_valid_input(feed, entries, now) }
  claim if is_valid_input(feed, entries, now) and can_carry_on(feed, previous) { succeeds }
  claim if previous is some(saved) and is_sound_record(saved) { never fails :damaged_record(_) }

  // A record that fails its checks is never used.
  claim if succeeds and previous is some(saved) {
    every record: Record {
      if json.spells(saved, record) { record.is_sound() }
    }
  }

  (record, changes) = next_record(feed, entries, previous, now)
  publication_of(record, changes)
}

// Gets a feed's record back from the pages that it serves. `sealed` has the text of each sealed
// page under its name, and any that the links don't reach is ignored. The current page has no hash,
// so an old or edited copy of it is taken at its word.
pub fn rebuild(current: Str, sealed: Map<Text, Text>) -> Rebuilt fails PageProblem {
  // The record has the very pages that were passed, and passes the next run's checks. The entries
  // are just those that it shows, once each and with valid fields.
  claim if succeeds {
    any record: Record {
      json.spells(result.record, record)
        and is_served_as(record, current, sealed)
        and record.is_sound()
        and shows_entries(record, result.entries)
        and are_as_written(result.entries, record)
    }
  }

  claim if succeeds {
    result.entries.all_distinct(entry => entry.id)
      and every entry in result.entries { is_publishable(entry) }
  }

  claim terminates

  record = served.rebuild_record(current, sealed)
  Rebuilt { record: json.encode(record), entries: surviving_entries(record.history) }
}

// Returns the name of the sealed page to fetch after this page, from the same folder, or none if
// this is the oldest. `name` is the name that you fetched, and is none for the current page.
pub fn next_to_fetch(name: Str?, xml: Str) -> Text? fails PageProblem {
  // Only a whole page is accepted, and the answer is its own link.
  claim if succeeds { links_to(name, xml, result) }

  // Each name is plain, and has a number that counts down to 1.
  claim if succeeds and result is some(older) {
    FileName.of(older) is not none
      and number_in(older) is some(number)
      and number >= 1
      and if name is some(sealed) { number_in(sealed) == number + 1 }
  }

  claim terminates

  page = if name is some(sealed) {
    served.read_sealed(sealed, xml)
  } else {
    served.read_current(xml)
  }

  page.previous.map(older => Text(older))
}

fn next_record(feed: Feed, entries: [Entry], previous: Str?, now: Moment) -> (Record, List<Change>)
    fails Problem {
  // `publish` relies on these, and repeats them in terms of what it returns.
  claim if succeeds { result.0.is_sound() and shows(result.0, feed, entries) }
  claim if succeeds { carries_on(result.0, previous, now) }
  claim if succeeds { is_sealed_for(result.0, feed, previous) }

  claim if succeeds { is_valid_input(feed, entries, now) }
  claim if is_valid_input(feed, entries, now) and can_carry_on(feed, previous) { succeeds }
  claim if previous is some(saved) and is_sound_record(saved) { never fails :damaged_record(_) }

  // A run leaves nothing for its repeat to do. `repeated_run` in proved.stet needs these two.
  claim if succeeds { is_up_to_date(result.0, feed, entries) }
  claim if is_valid_input(feed, entries, now) and previous is some(saved) {
    every record: Record {
      if json.spells(saved, record) and record.is_sound() and is_up_to_date(record, feed, entries) {
        succeeds and result.0 == record and result.1.is_empty()
      }
    }
  }

  header = header_of(feed) catch invalid { fail :invalid_feed(invalid) }
  wanted = contents_by_id(entries)
  at = Time.of(now.seconds()) else fail :time_out_of_range

  saved = previous else {
    var record = Record.first(header, wanted, at)
    record.seal(feed.page_size, feed.hold_seconds)
    return (record, record.history)
  }

  var record = Record.read(saved)
  changes = record.update(header, wanted, at)
  record.seal(feed.page_size, feed.hold_seconds)
  (record, changes)
}

fn contents_by_id(entries: [Entry]) -> Map<Iri, Content> fails Problem {
  claim succeeds == are_valid_entries(entries)
  claim if succeeds { are_trimmed(result) }
  claim if succeeds {
    every entry in entries {
      content_of(entry) returns content and result.get(entry.id) == content
    }
  }

  claim if succeeds {
    every entry in entries {
      result.get(entry.id) is some(content) and is_content_of(content, entry)
    }
  }

  claim if succeeds {
    every id, _ in result {
      any entry in entries { entry.id == id }
    }
  }

  var contents = Map<Iri, Content>()
  for at, entry in entries {
    invariant are_valid_entries(entries[..at]) and are_trimmed(contents)
    invariant every earlier in entries[..at] { contents.has(earlier.id) }
    invariant every id, _ in contents {
      any earlier in entries[..at] { earlier.id == id }
    }

    (id, content) = (values.checked_iri("id", entry.id), content_of(entry)) catch invalid {
      fail :invalid_entry(entry.id, invalid)
    }

    if contents.has(id) { fail :duplicate_id(id) }
    contents[id] = content
  }

  contents
}

fn publication_of(record: Record, changes: [Change]) -> Publication {
  claim is_made_from(result, record) and result.record == json.encode(record)
  claim result.changed.size + result.removed.size == changes.size

  var changed = List<Text>(), removed = List<Text>()
  for change in changes {
    if change.content is none { removed.push(change.id) } else { changed.push(change.id) }
  }

  var documents =
    record.pages.map(page => Document { name: page.name, xml: page.xml, is_sealed: true })
  documents.push(Document {
    name: record.header.file_name,
    xml: record.current_page(),
    is_sealed: false,
  })

  Publication { record: json.encode(record), documents, changed, removed }
}

// A run with this input would find nothing to change or to seal.
spec fn is_up_to_date(record: Record, feed: Feed, entries: [Entry]) -> Bool {
  header_of(feed) returns header
    and record.header == header
    and contents_by_id(entries) returns wanted
    and (every id: Iri { latest_trimmed_content(record.history, id) == wanted.get(id) })
    and (every page in record.pages { page.name != header.file_name })
    and record.fits_from(record.sealed_count(), feed.page_size, feed.hold_seconds)
}

// Laws about two runs, and about what readers can reach. This file is only here for its proofs, and
// users can't import it.

import ./stablefeed { Document, Entry, Feed, Problem, Publication, publish, rebuild }
import ./src/markup { has_part, item, link }
import ./src/record { Record, change_is_on_a_page }
import ./src/rules { is_made_from, is_served_as, starts_with_pages }
import ./src/values { is_valid_time }

pub data Run { feed: Feed, entries: List<Entry>, now: Moment }

// Whatever the next run is given, it returns every sealed page with the same name and bytes.
pub fn two_runs(previous: Str?, first: Run, second: Run) -> (List<Document>, List<Document>) {
  claim if succeeds {
    every i, document in result.0 {
      if document.is_sealed { result.1.get(i) == document }
    }
  }

  before = publish(first.feed, first.entries, previous, first.now)
  after = publish(second.feed, second.entries, before.record, second.now)
  (before.documents, after.documents)
}

// Whatever the next run is given, it never takes the record that a run returned for a damaged one.
pub fn next_refusal(previous: Str?, first: Run, second: Run) -> Problem? {
  claim if succeeds { result is not some(:damaged_record(_)) }

  before = publish(first.feed, first.entries, previous, first.now)
  _ = publish(second.feed, second.entries, before.record, second.now) catch problem {
    return problem
  }

  none
}

// A run can be repeated at any valid time, and then returns the same record and documents.
pub fn repeated_run(previous: Str?, run: Run, now: Moment) -> (Publication, Publication?) {
  claim if succeeds and is_valid_time(now) {
    result.1 is some(again)
      and again.record == result.0.record
      and again.documents == result.0.documents
      and again.changed.is_empty()
      and again.removed.is_empty()
  }

  before = publish(run.feed, run.entries, previous, run.now)
  again = publish(run.feed, run.entries, before.record, now) catch _ { return (before, none) }
  (before, again)
}

// Whatever the next run is given, it never takes a rebuilt record for a damaged one.
pub fn refusal_after_rebuilding(current: Str, sealed: Map<Text, Text>, run: Run) -> Problem? {
  claim if succeeds { result is not some(:damaged_record(_)) }

  rebuilt = rebuild(current, sealed)
  _ = publish(run.feed, run.entries, rebuilt.record, run.now) catch problem { return problem }
  none
}

// Whatever the next run is given, it returns each linked page with the same name and bytes.
pub fn run_after_rebuilding(current: Str, sealed: Map<Text, Text>, run: Run) -> List<Document> {
  claim if succeeds {
    any record: Record {
      is_served_as(record, current, sealed) and starts_with_pages(result, record.pages)
    }
  }

  rebuilt = rebuild(current, sealed)
  publish(run.feed, run.entries, rebuilt.record, run.now).documents
}

// The last three laws are about the record that `publish` claims its documents are made from.
// That's always sound, and it's faithful if each run since the first was given the record before
// it.

// Each document links to the one before it, so the current page leads to them all.
pub proof fn links_reach_every_page(publication: Publication, record: Record) {
  require is_made_from(publication, record), record.is_sound()

  spec documents = publication.documents

  claim every i in 1..documents.size {
    folder = if documents[i].is_sealed { "".bytes } else { record.header.folder.bytes }
    has_part(documents[i].xml, link("  ", "prev-archive", folder + documents[i - 1].name))
  }

  prove every i in 1..record.pages.size {
    markup.links_back(record.pages[i].xml, record.pages[i - 1].name)
  }

  if record.pages.last() is some(newest) {
    markup.current_page_links(
      record.header,
      record.updated,
      record.history[newest.end..],
      newest.name,
    )
  }
}

// Every version and removal notice in the record is written in full in one of the documents.
pub proof fn pages_have_every_change(publication: Publication, record: Record) {
  require is_made_from(publication, record), record.is_faithful()
  claim every change in record.history {
    any document in publication.documents { has_part(document.xml, item(change)) }
  }

  prove every at, change in record.history {
    any document in publication.documents { has_part(document.xml, item(change)) }
  } by {
    change_is_on_a_page(record, at)
  }
}

// A fresh change that no earlier run sealed is written in full on the current page, unless 19
// pages' worth of changes follow it. `start` is how many changes the previous record had sealed.
pub proof fn current_page_has_fresh_changes(
  publication: Publication,
  record: Record,
  feed: Feed,
  start: Size,
) {
  require is_made_from(publication, record)
  require record.holds_fresh_from(start, feed.page_size, feed.hold_seconds)

  spec current = publication.documents[record.pages.size]

  claim every at in start..record.history.size {
    record.updated - record.history[at].at >= feed.hold_seconds
      or record.history[at + 1..].size >= 19 * feed.page_size
      or has_part(current.xml, item(record.history[at]))
  } by {
    sealed = record.sealed_count()
    if at >= sealed {
      markup.current_page_has(
        record.header,
        record.updated,
        record.history[sealed..],
        record.pages.last()?.name,
        at - sealed,
      )
    }
  }
}

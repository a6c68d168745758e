// The terms in which stablefeed.stet states its claims. Nothing here is built.

import json
import ../stablefeed { Document, Publication }
import ./archive { Page }
import ./entry { Entry, is_publishable, is_content_of }
import ./feed { Feed, is_header_of, is_valid_feed }
import ./history { latest_trimmed_content }
import ./markup
import ./parse { Parsed }
import ./record { Record }
import ./untrimmed { is_entry_of }
import ./values { Iri, Time }

pub spec fn is_valid_input(feed: Feed, entries: [Entry], now: Moment) -> Bool {
  is_valid_feed(feed) and are_valid_entries(entries) and values.is_valid_time(now)
}

pub spec fn are_valid_entries(entries: [Entry]) -> Bool {
  entries.all_distinct(entry => entry.id)
    and every entry in entries { values.is_valid_iri(entry.id) and is_publishable(entry) }
}

pub spec fn is_sound_record(saved: Str) -> Bool {
  any record: Record { json.spells(saved, record) and record.is_sound() }
}

// There's no record yet, or a sound one of this feed. It has a later time left, and no sealed page
// at the feed's URL.
pub spec fn can_carry_on(feed: Feed, previous: Str?) -> Bool {
  saved = previous else return true
  any record: Record {
    json.spells(saved, record)
      and record.is_sound()
      and record.header.id == feed.id
      and Time.of(record.updated + 1) is not none
      and every page in record.pages { not feed.url.bytes.ends_with("/" + page.name) }
  }
}

// The record has the feed and each entry as they were given, apart from trimming, and no other
// entries.
pub spec fn shows(record: Record, feed: Feed, entries: [Entry]) -> Bool {
  is_header_of(record.header, feed) and shows_entries(record, entries)
}

pub spec fn shows_entries(record: Record, entries: [Entry]) -> Bool {
  (every entry in entries {
    latest_trimmed_content(record.history, entry.id) is some(content)
      and is_content_of(content, entry)
  })
    and (every id: Iri {
      latest_trimmed_content(record.history, id) is none or any entry in entries { entry.id == id }
    })
}

// Each entry even has the white space that its latest version was written with.
pub spec fn are_as_written(entries: [Entry], record: Record) -> Bool {
  every entry in entries {
    history.latest_content(record.history, entry.id) is some(content)
      and is_entry_of(entry, content)
  }
}

// The feed's time stays, or becomes the run's unless that wouldn't move it forward.
pub spec fn carries_on(record: Record, previous: Str?, now: Moment) -> Bool {
  saved = previous else return record.is_first_at(now.seconds())
  every before: Record {
    if json.spells(saved, before) {
      record.follows(before)
        and (record.updated == before.updated
          or record.updated == max(now.seconds(), before.updated + 1))
    }
  }
}

// The run has sealed just what its settings call for, and has held what's fresh.
pub spec fn is_sealed_for(record: Record, feed: Feed, previous: Str?) -> Bool {
  saved = previous else return is_sealed_after(record, feed, 0, 0)
  every before: Record {
    if json.spells(saved, before) {
      is_sealed_after(record, feed, before.pages.size, before.sealed_count())
    }
  }
}

spec fn is_sealed_after(record: Record, feed: Feed, pages: Size, changes: Size) -> Bool {
  record.seals_what_is_due(pages, feed.page_size, feed.hold_seconds)
    and record.holds_fresh_from(changes, feed.page_size, feed.hold_seconds)
}

// The publication has this record, its sealed pages and its current page.
pub spec fn is_made_from(publication: Publication, record: Record) -> Bool {
  json.spells(publication.record, record)
    and has_pages(publication.documents, record.pages)
    and publication.documents[record.pages.size].name == record.header.file_name
    and publication.documents[record.pages.size].xml == record.current_markup()
}

pub spec fn starts_with_pages(documents: [Document], pages: [Page]) -> Bool {
  documents.size > pages.size and every i, page in pages {
    documents[i] == Document { name: page.name, xml: page.xml, is_sealed: true }
  }
}

// The documents are these sealed pages, and then one that isn't sealed.
spec fn has_pages(documents: [Document], pages: [Page]) -> Bool {
  starts_with_pages(documents, pages)
    and documents.size == pages.size + 1
    and not documents[pages.size].is_sealed
}

// The record's documents are among these, and each was written from its part of the history.
pub spec fn is_served_as(record: Record, current: Str, sealed: Map<Text, Text>) -> Bool {
  record.is_faithful()
    and record.current_markup() == current
    and every page in record.pages { sealed.get(page.name) == page.xml }
}

// The text is a sealed page with this name, or with none a current page, and this is its link back.
pub spec fn links_to(name: Str?, xml: Str, older: Text?) -> Bool {
  any page: Parsed {
    written = if name is some(sealed) {
      markup.archive_page(page.header, sealed, page.changes, page.previous)
    } else {
      markup.current_page(page.header, page.updated, page.changes, page.previous)
    }

    xml == written
      and if page.previous is some(link) {
        older is some(text) and text == link
      } else {
        older is none
      }
  }
}

// What a site keeps from one run to the next. Every document can be made from it alone.

part proofs/record

import json { Json }
import ./archive { Page }
import ./atom
import ./entry { Content, is_trimmed }
import ./feed { FileName, Header, HoldSeconds, PageSize }
import ./history {
  Change, are_trimmed, backdated_id, differences, extend, is_oldest_first, latest, latest_wins,
  misordered_id, latest_trimmed_content,
}
import ./markup
import ./problem { Problem }
import ./values { Iri, Time }

// Readers refuse huge feeds, so no hold lets the current page grow to this many pages' worth.
const ceiling_in_pages = 20

pub type Record {
  pub readonly header: Header,
  // When the header or any entry last changed.
  pub readonly updated: Time,
  pub readonly history: List<Change>,
  // The sealed pages, oldest first. The changes that follow theirs are on the current page.
  pub readonly pages: List<Page> = [],
}
  claim every change in @history { change.at <= @updated }
  claim every page in @pages { 0 < page.end <= @history.size }
  claim every i in 1..@pages.size { @pages[i - 1].end < @pages[i].end }

pub Record is Json { is_saved = true }

// Reads the record that an earlier run returned.
pub fn Record.read(saved: Str) -> Record fails Problem {
  claim if succeeds { result.is_sound() }
  claim every record: Record {
    if json.spells(saved, record) {
      succeeds == record.is_sound() and (fails or result == record)
    }
  }

  record = json.decode_saved<Record>(saved) catch e { fail Problem.damaged_record("{e}") }
  if misordered_id(record.history) is some(id) {
    fail Problem.damaged_record("the last change to {id} doesn't have the latest time")
  }

  if backdated_id(record.history) is some(id) {
    fail Problem.damaged_record("a change to {id} is dated before the change that it follows")
  }

  for i, page in record.pages {
    newest = record.history[page.end - 1]
    if not archive.is_intact(page, i + 1, newest, record.pages.get(i - 1)?.name) {
      fail Problem.damaged_record("{page.name} has been altered, or is out of its place")
    }
  }

  record
}

// Puts together a record whose parts were read from its pages.
pub fn Record.of(
  take header: Header,
  updated: Time,
  take history: List<Change>,
  take pages: List<Page>,
) -> Record {
  proved require every change in history { change.at <= updated }
  proved require latest_wins(history), is_oldest_first(history), are_pages_of(pages, history)
  claim result.header == old header and result.updated == updated
  claim result.history == old history and result.pages == old pages
  claim result.is_sound() and result.is_faithful()

  Record { header, updated, history, pages }
}

// Starts a feed. Its entries count as updated when they were published, so that a site's back
// catalog doesn't all look new.
pub fn Record.first(take header: Header, wanted: Map<Iri, Content>, now: Time) -> Record {
  proved require are_trimmed(wanted)
  claim every id: Iri { latest_trimmed_content(result.history, id) == wanted.get(id) }
  claim latest_wins(result.history) and is_oldest_first(result.history)
  claim result.header == old header and result.updated == now and result.pages.is_empty()
  claim every change in result.history {
    change.content is some(content)
      and is_trimmed(content)
      and change.at == min(content.published, now)
  }

  var history = differences([], wanted, now)
  for edit change in history {
    if change.content is some(content) { change.at = min(content.published, now) }
  }

  Record { header, updated: now, history }
}

// Brings the record up to date, and returns the changes that this took.
pub fn Record.update(
  edit self,
  take header: Header,
  wanted: Map<Iri, Content>,
  now: Time,
) -> List<Change> fails Problem {
  proved require are_trimmed(wanted)

  // The history ends with just the wanted entries, each under the id that it was given.
  claim if succeeds {
    every id: Iri { latest_trimmed_content(@history, id) == wanted.get(id) }
  }

  // An entry's time stays if its content does, and otherwise passes every time before it.
  claim if succeeds {
    every id: Iri {
      if latest_trimmed_content(old @history, id) == wanted.get(id) {
        latest(@history, id) == latest(old @history, id)
      } else {
        latest(@history, id) is some(change)
          and change.at == @updated
          and change.at > old @updated
          and change.content == wanted.get(id)
      }
    }
  }

  claim if succeeds { @header == old header }
  claim if latest_wins(old @history) { latest_wins(@history) }
  claim if (old self).is_sound() { @is_sound() }
  claim if (old self).is_faithful() { @is_faithful() }

  // Nothing that's sealed changes.
  claim @pages == old @pages
  claim @history[..@sealed_count()] == (old @history)[..@sealed_count()]

  // Repeating a run changes nothing.
  spec is_repeat = old header == old @header
    and every id: Iri { latest_trimmed_content(old @history, id) == wanted.get(id) }

  claim if is_repeat or fails { self == old self } else { @updated == max(now, old @updated + 1) }
  claim if succeeds and is_repeat { result.is_empty() }

  // Atom can't write a later time, so a feed that has reached this one can't change.
  spec last_second_of_9999 = 253_402_300_799

  claim fails
    == (old header.id != old @header.id
      or (old @updated == last_second_of_9999 and not is_repeat)
      or any page in old @pages { page.name == old header.file_name })

  // Another feed's record would have all of that feed's entries announced as removed.
  if header.id != @header.id { fail Problem.other_feed(@header.id) }
  if @pages.any(page => page.name == header.file_name) { fail Problem.name_taken(header.file_name) }

  // Readers keep the version with the latest time, so a clock that stood still or went back would
  // hide a correction from them.
  at = Time.of(max(now, @updated + 1))

  // A run that changes nothing needs no later time.
  changes = differences(@history, wanted, at else @updated)
  if changes.is_empty() and header == @header { return changes }

  @updated = at else fail Problem.time_out_of_range
  @header = header
  extend(edit @history, @sealed_count(), changes)
  changes
}

// Seals the oldest changes for as long as that leaves a full page and, below the ceiling, all
// that's fresh, since most readers only ever fetch the current page.
pub fn Record.seal(edit self, page_size: PageSize, hold_seconds: HoldSeconds) {
  claim @history == old @history and @header == old @header and @updated == old @updated
  claim @pages.size >= old @pages.size and @pages[..old @pages.size] == old @pages
  claim @seals_what_is_due(old @pages.size, page_size, hold_seconds)
  claim @holds_fresh_from((old self).sealed_count(), page_size, hold_seconds)
  claim @pages == old @pages or @history.size - @sealed_count() >= page_size

  // Each new page has the changes that follow the page before it, and links to that page.
  claim every i in old @pages.size..@pages.size {
    changes = changes_on(@pages, i, @history)
    @pages[i].xml == markup.archive_page(@header, @pages[i].name, changes, name_before(@pages, i))
  }

  // A page keeps its name forever, so one that no disk can hold would stop every later run.
  claim every i in old @pages.size..@pages.size { @pages[i].name.size <= 255 }

  claim if (old self).is_sound() { @is_sound() }
  claim if (old self).is_faithful() { @is_faithful() }
  claim every i in old @pages.size..@pages.size { @pages[i].name != @header.file_name }
  claim if (old self).fits_from((old self).sealed_count(), page_size, hold_seconds) {
    self == old self
  }

  while @has_page_to_seal(page_size, hold_seconds) {
    decreases @history.size - @sealed_count()

    start = @sealed_count()
    end = start + page_size
    page = archive.seal(@header, @pages.size + 1, @history[start..end], end, @newest_page_name())
    @pages.push(page)
  }
}

fn Record.has_page_to_seal(self, page_size: PageSize, hold_seconds: HoldSeconds) -> Bool {
  claim result == not @fits_from(@sealed_count(), page_size, hold_seconds)

  current = @history[@sealed_count()..]
  if current.size / 2 < page_size { return false }
  if current.size / ceiling_in_pages >= page_size { return true }
  current[..page_size].all(change => @updated - change.at >= hold_seconds)
}

pub fn Record.current_page(self) -> Text {
  claim result == @current_markup()

  atom.current_page(@header, @updated, @history[@sealed_count()..], @newest_page_name())
}

// How many of the history's changes are on sealed pages.
pub fn Record.sealed_count(self) -> Size { @pages.last()?.end else 0 }

fn Record.newest_page_name(self) -> FileName? { @pages.last()?.name }

// The current page has every change that follows the newest sealed page, and links to that page.
pub spec fn Record.current_markup(self) -> [u8] {
  opaque
  newest = @pages.last() else return markup.current_page(@header, @updated, @history, none)
  markup.current_page(@header, @updated, @history[newest.end..], newest.name)
}

// Each page from this one on is full and was due to be sealed, and no other is due.
pub spec fn Record.seals_what_is_due(self, first: Size, page_size: Int, hold_seconds: Int) -> Bool {
  @fits_from(@sealed_count(), page_size, hold_seconds) and every i in first..@pages.size {
    start = start_of(@pages, i)
    @pages[i].end == start + page_size and not @fits_from(start, page_size, hold_seconds)
  }
}

// No fresh change from this position on is sealed, unless 19 pages' worth of changes follow it.
pub spec fn Record.holds_fresh_from(self, start: Size, page_size: Int, hold_seconds: Int) -> Bool {
  every at in start..@sealed_count() {
    if @is_fresh(@history[at], hold_seconds) { @history.size - at > 19 * page_size }
  }
}

// The changes from this position on may all stay on the current page.
pub spec fn Record.fits_from(self, start: Int, page_size: Int, hold_seconds: Int) -> Bool {
  count = @history.size - start
  is_held = any at, change in @history {
    start <= at < start + page_size and @is_fresh(change, hold_seconds)
  }

  count < 20 * page_size and (count < 2 * page_size or is_held)
}

pub spec fn Record.is_fresh(self, change: Change, hold_seconds: Int) -> Bool {
  @updated < change.at + hold_seconds
}

// Each entry is trimmed, and as old as its date, but no newer than the run.
pub spec fn Record.is_first_at(self, now: Int) -> Bool {
  @is_faithful() and @updated == now and every change in @history {
    change.content is some(content)
      and is_trimmed(content)
      and change.at == min(content.published, now)
  }
}

// What was sealed stays. An entry keeps its time if it keeps its content, and otherwise has a
// trimmed version or a removal notice at the feed's new time, which is later than all before it.
pub spec fn Record.follows(self, before: Record) -> Bool {
  opaque
  before.pages.is_prefix_of(@pages)
    and before.history[..before.sealed_count()].is_prefix_of(@history)
    and (if before.is_faithful() { @is_faithful() })
    and every id: Iri {
      if latest_trimmed_content(@history, id) == latest_trimmed_content(before.history, id) {
        latest(@history, id) == latest(before.history, id)
      } else {
        latest(@history, id) is some(change)
          and change.at == @updated
          and change.at > before.updated
          and change.content == latest_trimmed_content(@history, id)
      }
    }
}

// What's checked of a record that's read.
pub spec fn Record.is_sound(self) -> Bool {
  opaque
  latest_wins(@history) and is_oldest_first(@history) and are_sound_pages(@pages, @history)
}

// Each sealed page was written from its part of the history, under some header. Every run keeps
// this true. It isn't checked on reading, since that would refuse old records once the writer
// changed.
pub spec fn Record.is_faithful(self) -> Bool {
  opaque
  are_faithful_pages(@pages, @history)
}

// The pages were sealed in turn from the start of this history.
pub spec fn are_pages_of(pages: [Page], history: [Change]) -> Bool {
  (every i, page in pages { start_of(pages, i) < page.end <= history.size })
    and are_sound_pages(pages, history)
    and are_faithful_pages(pages, history)
}

spec fn are_sound_pages(pages: [Page], history: [Change]) -> Bool {
  every i, page in pages {
    archive.is_sound(page, i + 1, history[page.end - 1], name_before(pages, i))
  }
}

spec fn are_faithful_pages(pages: [Page], history: [Change]) -> Bool {
  every i, page in pages {
    archive.is_written_from(page, changes_on(pages, i, history), name_before(pages, i))
  }
}

// The position in the history at which a page starts, which is where the page before it ends.
spec fn start_of(pages: [Page], page: Int) -> Int { pages.get(page - 1)?.end else 0 }

spec fn changes_on(pages: [Page], page: Int, history: [Change]) -> [Change] {
  history[start_of(pages, page)..pages[page].end]
}

spec fn name_before(pages: [Page], page: Int) -> FileName? { pages.get(page - 1)?.name }

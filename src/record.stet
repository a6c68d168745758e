// What a site keeps from one run to the next. Every document can be made from it alone.

import json { Json }
import ./archive { Page }
import ./atom
import ./entry { Content }
import ./feed { FileName, Header, PageSize }
import ./history { Change, differences, extend }
import ./problem { Problem }
import ./values { Iri, Time }

pub type Record {
  pub readonly header: Header,
  // When the header or any entry last changed.
  pub readonly updated: Time,
  pub readonly history: List<Change>,
  // The sealed pages, oldest first. The changes that follow theirs are on the current page.
  pub readonly pages: List<Page> = [],
}
  claim every change in @history { change.at <= @updated }
  claim every page in @pages { page.end <= @history.size }
  claim every i in 1..@pages.size { @pages[i - 1].end < @pages[i].end }

pub Record is Json { is_saved = true }

// Starts a feed. Its entries count as updated when they were published, so that a site's back
// catalog doesn't all look new.
pub fn Record.first(take header: Header, wanted: Map<Iri, Content>, now: Time) -> Record {
  var history = differences([], wanted, now)
  for edit change in history {
    if change.content is some(content) { change.at = min(content.published, now) }
  }

  Record { header, updated: now, history }
}

// Brings the record up to date, and returns the changes that this took.
pub fn Record.update(
  edit self,
  take header: Header,
  wanted: Map<Iri, Content>,
  now: Time,
) -> List<Change> fails Problem {
  // Another feed's record would have all of that feed's entries announced as removed.
  if header.id != @header.id { fail Problem.other_feed(@header.id) }
  if @pages.any(page => page.name == header.file_name) { fail Problem.name_taken(header.file_name) }

  // Readers keep the version with the latest time, so a clock that stood still or went back would
  // hide a correction from them.
  at = Time.of(max(now, @updated + 1)) else fail Problem.time_out_of_range

  changes = differences(@history, wanted, at)
  if changes.is_empty() and header == @header { return changes }

  @header = header
  @updated = at
  extend(edit @history, @sealed_count(), changes)
  changes
}

// Seals the oldest changes for as long as that leaves a full page, since most readers only ever
// fetch the current one.
pub fn Record.seal(edit self, page_size: PageSize) {
  while (@history.size - @sealed_count()) / 2 >= page_size {
    start = @sealed_count()
    end = start + page_size
    page = archive.seal(@header, @pages.size + 1, @history[start..end], end, @newest_page_name())
    @pages.push(page)
  }
}

pub fn Record.current_page(self) -> Text {
  atom.current_page(@header, @updated, @history[@sealed_count()..], @newest_page_name())
}

// How many of the history's changes are on sealed pages.
pub fn Record.sealed_count(self) -> Size { @pages.last()?.end else 0 }

fn Record.newest_page_name(self) -> FileName? { @pages.last()?.name }

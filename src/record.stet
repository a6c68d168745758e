// What a site keeps from one run to the next. Every document can be made from it alone.

import json { Json }
import ./atom
import ./entry { Content }
import ./feed { Header }
import ./history { Change, differences, extend }
import ./problem { Problem }
import ./values { Iri, Time }

pub type Record {
  pub readonly header: Header,
  // When the header or any entry last changed.
  pub readonly updated: Time,
  pub readonly history: List<Change>,
}
  claim every change in @history { change.at <= @updated }

pub Record is Json { is_saved = true }

// Starts a feed. Its entries count as updated when they were published, so that a site's back
// catalog doesn't all look new.
pub fn Record.first(take header: Header, wanted: Map<Iri, Content>, now: Time) -> Record {
  var history = differences([], wanted, now)
  for edit change in history {
    if change.content is some(content) { change.at = min(content.published, now) }
  }

  Record { header, updated: now, history }
}

// Brings the record up to date, and returns the changes that this took.
pub fn Record.update(
  edit self,
  take header: Header,
  wanted: Map<Iri, Content>,
  now: Time,
) -> List<Change> fails Problem {
  // Another feed's record would have all of that feed's entries announced as removed.
  if header.id != @header.id { fail Problem.other_feed(@header.id) }

  // Readers keep the version with the latest time, so a clock that stood still or went back would
  // hide a correction from them.
  at = Time.of(max(now, @updated + 1)) else fail Problem.time_out_of_range

  changes = differences(@history, wanted, at)
  if changes.is_empty() and header == @header { return changes }

  @header = header
  @updated = at
  extend(edit @history, 0, changes)
  changes
}

pub fn Record.current_page(self) -> Text { atom.current_page(@header, @updated, @history) }

// A feed's history is a list of changes, oldest first. The last one for an id says how that entry
// stands, as it does for a reader who has every page.

import ./entry { Content, Entry, has_checked_names, is_content_of, is_publishable, is_trimmed }
import ./untrimmed { as_trimmed, counts_as, entry_of, is_entry_of }
import ./values { Iri, Time }

// A version of an entry or, with no content, the notice of its removal.
pub data Change { id: Iri, at: Time, content: Content? = none }

// The last change to an entry, if it has ever been published.
pub spec fn latest(history: [Change], id: Str) -> Change? {
  history.last_where(change => change.id == id)
}

// An entry's content as it was written, unless it was removed or never published.
pub spec fn latest_content(history: [Change], id: Str) -> Content? {
  (try latest(history, id)).content
}

// The same once it's trimmed, which is how it's compared.
pub spec fn latest_trimmed_content(history: [Change], id: Str) -> Content? {
  as_trimmed(try latest_content(history, id))
}

pub spec fn are_trimmed(wanted: Map<Iri, Content>) -> Bool {
  every _, content in wanted { is_trimmed(content) }
}

spec fn has_id(changes: [Change], id: Str) -> Bool {
  any change in changes { change.id == id }
}

// Readers go by time and not by position. If this holds, they pick each entry's last change, with
// no tie to settle.
pub spec fn latest_wins(history: [Change]) -> Bool {
  every change in history {
    latest(history, change.id) is some(last) and (change == last or change.at < last.at)
  }
}

// No change is dated before one that it follows, so a page's last change is its newest.
pub spec fn is_oldest_first(history: [Change]) -> Bool {
  every later, change in history {
    every earlier in 0..later { history[earlier].at <= change.at }
  }
}

pub spec fn have_checked_names(changes: [Change]) -> Bool {
  every change in changes {
    if change.content is some(content) { has_checked_names(content) }
  }
}

// Returns an id whose last change readers wouldn't pick, if there is one.
pub fn misordered_id(history: [Change]) -> Iri? {
  claim (result is none) == latest_wins(history)

  positions = latest_positions(history)
  for position, change in history {
    last = positions[change.id]
    if position != last and change.at >= history[last].at and change != history[last] {
      return change.id
    }
  }

  none
}

// Returns the id of a change that's dated before the one that it follows, if there is one.
pub fn backdated_id(history: [Change]) -> Iri? {
  claim (result is none) == is_oldest_first(history)

  for position, change in history {
    if position > 0 and change.at < history[position - 1].at { return change.id }
  }

  none
}

// Returns the changes that bring a history up to the wanted entries, in the order to publish them.
pub fn differences(history: [Change], wanted: Map<Iri, Content>, at: Time) -> List<Change> {
  proved require are_trimmed(wanted)
  claim every change in result {
    change.at == at
      and change.content == wanted.get(change.id)
      and change.content != latest_trimmed_content(history, change.id)
  }

  claim every id: Iri {
    if latest_trimmed_content(history, id) != wanted.get(id) { has_id(result, id) }
  }

  claim every later, change in result {
    every earlier in 0..later { date_of(result[earlier]) <= date_of(change) }
  }

  positions = latest_positions(history)

  var changes = List<Change>()
  for id, position in positions {
    invariant every done, _ in positions {
      _rest.has(done)
        or wanted.get(done) == latest_trimmed_content(history, done)
        or has_id(changes, done)
    }

    content: read Content? = wanted.get(id)
    if not counts_as(history[position].content, content) {
      changes.push(Change { id, at, content })
    }
  }

  for id, content in wanted {
    invariant every done, _ in positions {
      wanted.get(done) == latest_trimmed_content(history, done) or has_id(changes, done)
    }

    invariant every done, _ in wanted {
      _rest.has(done) or positions.has(done) or has_id(changes, done)
    }

    if not positions.has(id) { changes.push(Change { id, at, content }) }
  }

  // The newest entries go last, where they stay on the current page the longest. The id settles
  // ties, so that the order in which a site lists its entries makes no difference.
  changes.sort_by(change => (date_of(change), change.id[..]))
  changes
}

// Runs leave a history sorted by this, since each is later than the one before it.
pub fn order_of(change: Change) -> (Int, Int, Str) { (change.at, date_of(change), change.id[..]) }

// A removal has no date, and goes before any entry.
fn date_of(change: Change) -> Int { change.content?.published else Int.min_value() }

// Adds fresh changes to a history, and drops those that they replace, apart from the first
// `sealed`, which are on sealed pages.
pub fn extend(edit history: List<Change>, sealed: Size, fresh: [Change]) {
  require sealed <= history.size
  claim history.size >= sealed and history[..sealed] == (old history)[..sealed]
  claim every change in history { (old history).has(change) or fresh.has(change) }
  claim every id: Iri {
    latest(history, id) == (latest(fresh, id) else latest(old history, id))
  }

  claim if is_oldest_first(old history + fresh) { is_oldest_first(history) }

  replaced = Set.of(fresh.map(change => change.id))
  var current = history.split_off(sealed)
  current.retain(change => not replaced.has(change.id))
  history.append(current)
  history.extend(fresh)
}

// The latest version of each entry that hasn't been removed, from the newest.
pub fn surviving_entries(history: [Change]) -> List<Entry> {
  proved require have_checked_names(history)
  claim result.all_distinct(entry => entry.id)
  claim every entry in result {
    is_publishable(entry)
      and latest_trimmed_content(history, entry.id) is some(content)
      and is_content_of(content, entry)
      and latest_content(history, entry.id) is some(kept)
      and is_entry_of(entry, kept)
  }

  claim every id: Iri {
    latest_trimmed_content(history, id) is none or any entry in result { entry.id == id }
  }

  positions = latest_positions(history)
  var entries = List<Entry>()
  for position, change in reverse history {
    invariant every entry in entries { has_id(history[position..], entry.id) }

    if positions[change.id] == position and change.content is some(content) {
      entries.push(entry_of(change.id, content))
    }
  }

  entries
}

fn latest_positions(history: [Change]) -> Map<Iri, Size> {
  claim every id: Iri {
    result.get(id) == history.find_last_where(change => change.id == id)
  }

  var positions = Map<Iri, Size>()
  for position, change in history { positions[change.id] = position }
  positions
}

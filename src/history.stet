// A feed's history is a list of changes, oldest first. The last one for an id says how that entry
// stands, as it does for a reader who has every page.

import ./entry { Content }
import ./values { Iri, Time }

// A version of an entry or, with no content, the notice of its removal.
pub data Change { id: Iri, at: Time, content: Content? = none }

// Returns the changes that bring a history up to the wanted entries, in the order to publish them.
pub fn differences(history: [Change], wanted: Map<Iri, Content>, at: Time) -> List<Change> {
  positions = latest_positions(history)

  var changes = List<Change>()
  for id, position in positions {
    content: read Content? = wanted.get(id)
    if content != history[position].content { changes.push(Change { id, at, content }) }
  }

  for id, content in wanted {
    if not positions.has(id) { changes.push(Change { id, at, content }) }
  }

  // The newest entries go last, where they stay on the current page the longest. The id settles
  // ties, so that the order in which a site lists its entries makes no difference.
  changes.sort_by(change => (change.content?.published else Int.min_value(), change.id[..]))
  changes
}

// Adds fresh changes to a history, and drops those that they replace, apart from the first
// `sealed`, which are on sealed pages.
pub fn extend(edit history: List<Change>, sealed: Size, fresh: [Change]) {
  require sealed <= history.size

  replaced = Set.of(fresh.map(change => change.id))
  var current = history.split_off(sealed)
  current.retain(change => not replaced.has(change.id))
  history.append(current)
  history.extend(fresh)
}

fn latest_positions(history: [Change]) -> Map<Iri, Size> {
  var positions = Map<Iri, Size>()
  for position, change in history { positions[change.id] = position }
  positions
}

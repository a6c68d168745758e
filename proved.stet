// A law about two runs. This file is only here for its proof, and users can't import it.

import ./stablefeed { Document, Entry, Feed, publish }

pub data Run { feed: Feed, entries: List<Entry>, now: Moment }

// Whatever the next run is given, it returns every sealed page with the same name and bytes.
pub fn two_runs(previous: Str?, first: Run, second: Run) -> (List<Document>, List<Document>) {
  claim if succeeds {
    every i, document in result.0 {
      if document.is_sealed { result.1.get(i) == document }
    }
  }

  before = publish(first.feed, first.entries, previous, first.now)
  after = publish(second.feed, second.entries, before.record, second.now)
  (before.documents, after.documents)
}

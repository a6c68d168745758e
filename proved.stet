// Laws about two runs. This file is only here for its proofs, and users can't import it.

import ./stablefeed { Document, Entry, Feed, Problem, Publication, publish }
import ./src/values { is_valid_time }

pub data Run { feed: Feed, entries: List<Entry>, now: Moment }

// Whatever the next run is given, it returns every sealed page with the same name and bytes.
pub fn two_runs(previous: Str?, first: Run, second: Run) -> (List<Document>, List<Document>) {
  claim if succeeds {
    every i, document in result.0 {
      if document.is_sealed { result.1.get(i) == document }
    }
  }

  before = publish(first.feed, first.entries, previous, first.now)
  after = publish(second.feed, second.entries, before.record, second.now)
  (before.documents, after.documents)
}

// Whatever the next run is given, it never takes the record that a run returned for a damaged one.
pub fn next_refusal(previous: Str?, first: Run, second: Run) -> Problem? {
  claim if succeeds { result is not some(:damaged_record(_)) }

  before = publish(first.feed, first.entries, previous, first.now)
  _ = publish(second.feed, second.entries, before.record, second.now) catch problem {
    return problem
  }

  none
}

// A run can be repeated at any valid time, and then returns the same record and documents.
pub fn repeated_run(previous: Str?, run: Run, now: Moment) -> (Publication, Publication?) {
  claim if succeeds and is_valid_time(now) {
    result.1 is some(again)
      and again.record == result.0.record
      and again.documents == result.0.documents
      and again.changed.is_empty()
      and again.removed.is_empty()
  }

  before = publish(run.feed, run.entries, previous, run.now)
  again = publish(run.feed, run.entries, before.record, now) catch _ { return (before, none) }
  (before, again)
}

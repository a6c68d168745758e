// Tests of a feed that was published before titles, authors and categories were trimmed.

import stablefeed { Entry, Publication, next_to_fetch, publish, rebuild }
import ./sample { january, layout }
import ./served { current_of, sealed_of, site, story }

// The last version that didn't trim wrote this record and current page, so don't write them afresh.
// They're from a first run on the 6th, and the pages have "2 1 | 5 4 3".
const kept_bytes: [u8] = embed "golden/untrimmed.json"
const kept: Text = kept_bytes.utf8_lossy()
const current_bytes: [u8] = embed "golden/untrimmed.xml"
const current: Text = current_bytes.utf8_lossy()

// That run's entries. Stories 2 and 4 also had an author and a category that were only white space.
fn kept_entries() -> List<Entry> {
  [
    story(5),
    Entry { ..story(4), title: " \n" },
    Entry { ..story(3), title: "\tStory 3 ", categories: [" tides", "fuel"] },
    Entry { ..story(2), authors: ["Bo"], categories: ["fuel"] },
    Entry {
      ..story(1),
      title: "Story 1\n",
      authors: [" Bo", "Ann\n", "Bo"],
      categories: [" fuel", " tides", "tides"],
    },
  ]
}

fn next_run(entries: [Entry]) -> Publication { publish(site(), entries, kept, january(7)) }

fn sealed() -> Map<Text, Text> {
  Map.of(next_run(kept_entries()).documents[..1], page => (page.name, page.xml))
}

fn check_changes_nothing(entries: [Entry]) {
  run = next_run(entries)
  expect run.record == kept and current_of(run) == current and layout(run) == "2 1 | 5 4 3"
  expect run.changed.is_empty() and run.removed.is_empty()
}

test "untrimmed pages are followed, and give their record" {
  name = sealed().keys()[0]
  expect next_to_fetch(none, current) == name and next_to_fetch(name, sealed()[name]) is none
  expect rebuild(current, sealed()).record == kept
}

test "publishing what was rebuilt from untrimmed pages changes nothing" {
  check_changes_nothing(rebuild(current, sealed()).entries)
}

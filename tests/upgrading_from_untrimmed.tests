// Tests of a feed that was published before titles, authors and categories were trimmed.

import stablefeed { Entry, Publication, next_to_fetch, publish, rebuild }
import ./support/atom_parser { read_page }
import ./support/documents { current_of, layout, sealed_of }
import ./support/site { january, post, without_hold }

// The last version that didn't trim wrote this record and current page, so don't write them afresh.
// They're from a first run on the 6th, and the pages have "2 1 | 5 4 3".
const kept_bytes: [u8] = embed "golden/untrimmed.json"
const kept: Text = kept_bytes.utf8_lossy()
const current_bytes: [u8] = embed "golden/untrimmed.xml"
const current: Text = current_bytes.utf8_lossy()

fn old_story(number: Int, title: Str = "Story") -> Entry {
  Entry { ..post(number, "{title} {number}"), id: "urn:post:{number}" }
}

// That run's entries. Stories 2 and 4 also had an author and a category that were only white space.
fn kept_entries() -> List<Entry> {
  [
    old_story(5),
    Entry { ..old_story(4), title: " \n" },
    Entry { ..old_story(3), title: "\tStory 3 ", categories: [" tides", "fuel"] },
    Entry { ..old_story(2), authors: ["Bo"], categories: ["fuel"] },
    Entry {
      ..old_story(1),
      title: "Story 1\n",
      authors: [" Bo", "Ann\n", "Bo"],
      categories: [" fuel", " tides", "tides"],
    },
  ]
}

fn next_run(entries: [Entry]) -> Publication { publish(without_hold(2), entries, kept, january(7)) }

fn sealed() -> Map<Text, Text> {
  Map.of(next_run(kept_entries()).documents[..1], page => (page.name, page.xml))
}

fn check_changes_nothing(entries: [Entry]) {
  run = next_run(entries)
  expect run.record == kept and current_of(run) == current and layout(run) == "2 1 | 5 4 3"
  expect run.changed.is_empty() and run.removed.is_empty()
}

test "untrimmed pages are followed, and give their record" {
  name = sealed().keys()[0]
  expect next_to_fetch(none, current) == name and next_to_fetch(name, sealed()[name]) is none
  expect rebuild(current, sealed()).record == kept
}

test "publishing what was rebuilt from untrimmed pages changes nothing" {
  check_changes_nothing(rebuild(current, sealed()).entries)
}

test "rebuilt entries are as they were served, but have no name that a run would refuse" {
  expect rebuild(current, sealed()).entries == kept_entries()
}

test "an untrimmed version isn't changed by the same white space, by other, or by none" {
  check_changes_nothing(kept_entries())

  end = each("", " \r\n")
  check_changes_nothing([
    Entry { ..old_story(1), authors: ["Bo", "Ann", "Bo{end}"], categories: ["tides{end}", "fuel"] },
    Entry { ..old_story(2), authors: ["{end}Bo"], categories: ["fuel"] },
    Entry { ..old_story(3, "{end}Story"), categories: ["fuel", "tides"] },
    Entry { ..old_story(4), title: end },
    old_story(5),
  ])
}

test "a name that's only white space is refused even if the record has it" {
  var entries = kept_entries()
  if each(true, false) { entries[1].authors = ["\n"] } else { entries[1].categories = [" "] }
  expect next_run(entries) fails :invalid_entry("urn:post:4", _)
}

test "a real edit to an untrimmed version is a change" {
  var entries = kept_entries()
  entries[4] = each(
    Entry { ..entries[4], title: "Story  1\n" },
    Entry { ..entries[4], authors: [" Bo", "Ann\n"] },
    Entry { ..entries[4], authors: ["Ann\n", " Bo", "Bo"] },
    Entry { ..entries[4], categories: [" tides", "tides"] },
    Entry { ..entries[4], summary: " " },
  )

  run = next_run(entries)
  seen = read_page(current_of(run)).items["urn:post:1"]
  expect run.changed == ["urn:post:1"] and seen.updated == january(7)
  expect seen.entry?.title == entries[4].title.trim_suffix("\n")
}

test "an untrimmed version is sealed as readers saw it, and can be removed" {
  run = next_run(kept_entries()[..4])
  expect run.changed.is_empty() and run.removed == ["urn:post:1"]
  expect layout(run) == "2 1 | 4 3 | -1 5"
  expect read_page(run.documents[1].xml).items
    .all((id, seen) => seen == read_page(current).items[id])
  expect rebuild(current_of(run), sealed_of(run)).record == run.record
}

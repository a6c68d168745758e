// Tests of what a run counts as changed, and of the times that it gives.

import stablefeed { Feed, Publication, publish }
import time
import ./support/atom_parser { read_page }
import ./support/documents { current_of, layout, sealed_of }
import ./support/site { dated, january, news, post, posts, with_hold }
import ./support/verdict { verdict }

// The updated times on the current page, from the top. The feed's own comes first.
fn times(run: Publication) -> List<Moment> {
  lines = current_of(run).lines().filter_map(line => line.trim().strip_prefix("<updated>"))
  lines.map(line => time.parse(line.cut('<').0) else panic("{line} has no time"))
}

test "on the first run an entry is as old as its date, but not newer than the run" {
  run = publish(news(), [post(1), post(30), post(2)], none, january(10))
  expect times(run) == [january(10), january(10), january(2), january(1)]
  expect run.changed == ["urn:1", "urn:2", "urn:30"] and run.removed.is_empty()
  expect run.documents.map(document => document.name) == ["feed.xml"]
}

test "a run that changes nothing returns the same record and documents" {
  first = publish(news(), [post(1), post(2)], none, january(10))
  again = publish(news(), [post(2), post(1)], first.record, january(each(0, 10, 20)))
  expect again == Publication { ..first, changed: [] }
}

test "an edit moves only its own entry's time" {
  first = publish(news(), [post(1), post(2)], none, january(10))
  run = publish(news(), [post(1, "Corrected"), post(2)], first.record, january(20))
  expect run.changed == ["urn:1"]
  expect times(run) == [january(20), january(20), january(2)]
}

test "a backdated entry that's added later is new to readers" {
  first = publish(news(), [post(5)], none, january(10))
  run = publish(news(), [post(1), post(5)], first.record, january(20))
  expect times(run) == [january(20), january(20), january(5)]
}

test "an edit moves the time forward even if the clock hasn't" {
  first = publish(news(), [post(10)], none, january(10))
  run = publish(news(), [post(10, "Corrected")], first.record, january(each(10, 3)))
  expect times(run) == [january(10) + 1s, january(10) + 1s]
}

test "a new title for the feed moves no entry's time" {
  first = publish(news(), [post(1)], none, january(10))
  run = publish(Feed { ..news(), title: "Latest" }, [post(1)], first.record, january(20))
  expect times(run) == [january(20), january(1)] and run.changed.is_empty()
  expect run.documents[0].xml.contains("<title>Latest</title>")
}

test "a removed entry gives way to a notice, until it comes back" {
  first = publish(news(), [post(1)], none, january(10))
  gone = publish(news(), [], first.record, january(20))
  expect gone.removed == ["urn:1"] and not gone.documents[0].xml.contains("<entry>")
  expect gone.documents[0].xml.contains(`ref="urn:1" when="2027-01-20T00:00:00Z"`)

  back = publish(news(), [post(1)], gone.record, january(20))
  expect times(back) == [january(20) + 1s, january(20) + 1s]
  expect not back.documents[0].xml.contains("deleted-entry")
}

test "a run in the last second that Atom can write may be repeated" {
  last_second = Moment.from_seconds(253_402_300_799)
  first = publish(news(), [post(1)], none, last_second)
  expect publish(news(), [post(1)], first.record, last_second)
    == Publication { ..first, changed: [] }
}

test "changed ids go by published time and then by id, and removed ones by id" {
  before = [post(3), dated(9, january(1)), dated(10, january(2))]
  after = [post(3, "Retitled"), dated(4, january(5)), dated(20, january(5)), dated(7, january(1))]
  run = publish(news(), after, publish(news(), before, none, january(6)).record, january(7))
  expect run.changed == ["urn:7", "urn:3", "urn:20", "urn:4"] and run.removed == ["urn:10", "urn:9"]
}

test "a new host for the feed moves its own time and its link back, and nothing else" {
  first = publish(with_hold(2), posts(5), none, january(6))
  moved = Feed { ..with_hold(2), url: "https://example.org/feed.xml" }
  run = publish(moved, posts(5), first.record, january(7))
  expect run.changed.is_empty() and run.removed.is_empty() and sealed_of(run) == sealed_of(first)
  expect layout(run) == "2 1 | 5 4 3"
  expect times(run) == [january(7), january(5), january(4), january(3)]
  expect read_page(current_of(run)).links["prev-archive"]
    == "https://example.org/{first.documents[0].name}"
}

test "once the feed's time is the last second, a run may seal pages but can't change the feed" {
  last_second = Moment.from_seconds(253_402_300_799)
  first = publish(news(), posts(5), none, last_second)
  expect layout(first) == "5 4 3 2 1"

  run = publish(with_hold(2), posts(5), first.record, january(7))
  expect layout(run) == "2 1 | 5 4 3" and times(run)[0] == last_second

  renamed = Feed { ..with_hold(2), title: "Latest" }
  expect verdict(() => publish(renamed, posts(5), run.record, january(7)))
    == "the time of the run must be within the years 0 to 9999"
}

import stablefeed { Entry, Feed, Publication, publish }
import ./sample { minute, news, post }

// The updated times on the current page, as hours, minutes and seconds. The feed's own comes first.
fn times(run: Publication) -> List<Text> {
  lines = run.documents[0].xml.lines().filter_map(line => line.trim().strip_prefix("<updated>"))
  lines.map(line => Text(line[11..19]))
}

test "on the first run an entry is as old as its date, but not newer than the run" {
  run = publish(news(), [post(1), post(30), post(2)], none, minute(10))
  expect times(run) == ["00:10:00", "00:10:00", "00:02:00", "00:01:00"]
  expect run.changed == ["urn:post:1", "urn:post:2", "urn:post:30"] and run.removed.is_empty()
  expect run.documents.map(document => document.name) == ["feed.xml"]
}

test "a run that changes nothing returns the same record and documents" {
  first = publish(news(), [post(1), post(2)], none, minute(10))
  again = publish(news(), [post(2), post(1)], first.record, minute(each(0, 10, 20)))
  expect again == Publication { ..first, changed: [] }
}

test "an edit moves only its own entry's time" {
  first = publish(news(), [post(1), post(2)], none, minute(10))
  run = publish(news(), [post(1, "Corrected"), post(2)], first.record, minute(20))
  expect run.changed == ["urn:post:1"]
  expect times(run) == ["00:20:00", "00:20:00", "00:02:00"]
}

test "a backdated entry that's added later is new to readers" {
  first = publish(news(), [post(5)], none, minute(10))
  run = publish(news(), [post(1), post(5)], first.record, minute(20))
  expect times(run) == ["00:20:00", "00:20:00", "00:05:00"]
}

test "an edit moves the time forward even if the clock hasn't" {
  first = publish(news(), [post(10)], none, minute(10))
  run = publish(news(), [post(10, "Corrected")], first.record, minute(each(10, 3)))
  expect times(run) == ["00:10:01", "00:10:01"]
}

test "a new title for the feed moves no entry's time" {
  first = publish(news(), [post(1)], none, minute(10))
  run = publish(Feed { ..news(), title: "Latest" }, [post(1)], first.record, minute(20))
  expect times(run) == ["00:20:00", "00:01:00"] and run.changed.is_empty()
  expect run.documents[0].xml.contains("<title>Latest</title>")
}

test "a removed entry gives way to a notice, until it comes back" {
  first = publish(news(), [post(1)], none, minute(10))
  gone = publish(news(), [], first.record, minute(20))
  expect gone.removed == ["urn:post:1"] and not gone.documents[0].xml.contains("<entry>")
  expect gone.documents[0].xml.contains(`ref="urn:post:1" when="1970-01-01T00:20:00Z"`)

  back = publish(news(), [post(1)], gone.record, minute(20))
  expect times(back) == ["00:20:01", "00:20:01"]
  expect not back.documents[0].xml.contains("deleted-entry")
}

test "a run in the last second that Atom can write may be repeated" {
  last_second = Moment.from_seconds(253_402_300_799)
  first = publish(news(), [post(1)], none, last_second)
  expect publish(news(), [post(1)], first.record, last_second)
    == Publication { ..first, changed: [] }
}

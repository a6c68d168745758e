// Tests of the two runs by which README.md starts a new record.

import stablefeed { Document, Entry, Feed, HoldSeconds, PageSize, Publication, publish }
import ./support/atom_parser { read_page }
import ./support/documents { layout, numbers_on }
import ./support/feed_reader { Reader, after_reading }
import ./support/site { in_subfolder, january, news, post, posts, without_hold }

// Returns the second run, which is the one that's saved.
fn start_again(feed: Feed, stand_ins: [Entry], entries: [Entry], now: Moment) -> Publication {
  first = publish(Feed { ..feed, page_size: Int.max_value() }, stand_ins, none, now)
  publish(feed, entries, first.record, now)
}

fn stand_in(index: Int, published: Moment) -> Entry { Entry { ..post(101 + index, ""), published } }

fn after_removing(count: Size, feed: Feed, day: Int) -> Publication {
  start_again(feed, List.filled_by(count, i => stand_in(i, january(day))), posts(5), january(8))
}

// How many notices and entries a page has.
fn counts_on(document: Document) -> (Int, Int) {
  items = read_page(document.xml).items
  (items.count((_, seen) => seen.entry is none), items.count((_, seen) => seen.entry is not none))
}

test "a new record that's started as README.md says brings subscribers up to date" {
  feed = Feed { ..in_subfolder(news()), page_size: each(1, 25), hold_seconds: each(0, 86_400) }
  lost = publish(feed, [post(1), post(2, "Secret"), post(3, "Secret"), post(4)], none, january(10))
  subscriber = after_reading(Reader {}, feed, lost)

  entries = [post(1, "Corrected"), post(4)]
  run = start_again(feed, [post(2, ""), post(3, "")], entries, january(20))

  // An entry with neither a link nor a body is published with empty content.
  expect after_reading(subscriber, feed, run).surviving()
    == Map.of(entries, entry => (entry.id, Entry { ..entry, body: :text("") }))
  expect not run.record.contains("Secret")
}

test "60 removed ids leave just a current page, with their notices" {
  run = after_removing(60, news(), each(1, 8))
  expect run.documents.map(counts_on) == [(60, 5)]
  expect numbers_on(run.documents[0]).ends_with(" 5 4 3 2 1")
}

test "600 removed ids seal only notices" {
  run = after_removing(600, news(), each(1, 8))
  expect run.documents.map(counts_on) == [(25, 0), (25, 0), (25, 0), (25, 0), (25, 0), (475, 5)]
  expect numbers_on(run.documents[5]).ends_with(" 5 4 3 2 1")
}

test "with small pages and no hold, the notices are sealed before the entries" {
  run = after_removing(4, without_hold(2), each(1, 8))
  expect layout(run) == "-102 -101 | -104 -103 | 2 1 | 5 4 3"
}

type Count = Int where 0 <= it <= 5

// Each stand-in's date is given in seconds from the time of the runs.
data Site { page_size: PageSize, hold_seconds: HoldSeconds, dates: List<i32>, entry_count: Count }

fn check_pages(site: Site) {
  Site { page_size, hold_seconds, dates, entry_count } = site
  now = january(8)
  stand_ins = List.filled_by(dates.size, i => stand_in(i, now + Duration.from_seconds(dates[i])))
  entries = posts(entry_count)
  run = start_again(Feed { ..news(), page_size, hold_seconds }, stand_ins, entries, now)

  var noticed = List<Text>(), shown = List<Text>()
  for document in run.documents {
    for id, seen in read_page(document.xml).items {
      if seen.entry is none { noticed.push(id) } else { shown.push(id) }
    }
  }

  expect shown.sorted() == entries.map(entry => entry.id).sorted()
  expect noticed.sorted() == stand_ins.map(entry => entry.id).sorted()
}

test "the pages have just the real entries, and a notice for each removed id" (site: Site) {
  check_pages(site)
}

test "that's so even if there are enough stand-ins to reach the ceiling" {
  dates = List.filled(each(20, 61, 1000), i32(each(-604_800, 0, 60)))
  check_pages(Site { page_size: each(1, 25), hold_seconds: each(0, 86_400), dates, entry_count: 5 })
}

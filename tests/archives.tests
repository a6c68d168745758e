import stablefeed { Feed, Publication, publish }
import ./sample { layout, minute, news, post, posts, without_hold }

fn small() -> Feed { without_hold(2) }

fn first_run(count: Size) -> Publication { publish(small(), posts(count), none, minute(10)) }

test "older entries are sealed once that leaves a full current page" {
  expect layout(first_run(0)) == ""
  expect layout(first_run(3)) == "3 2 1"
  expect layout(first_run(4)) == "2 1 | 4 3"
  expect layout(first_run(7)) == "2 1 | 4 3 | 7 6 5"
  expect first_run(7).documents.map(document => document.is_sealed) == [true, true, false]
}

test "a correction to a sealed entry goes on the current page" {
  first = first_run(4)
  run = publish(small(), [post(1, "Corrected")] + posts(4)[1..], first.record, minute(20))
  expect layout(run) == "2 1 | 1 4 3" and run.documents[0] == first.documents[0]
}

test "a removal notice is sealed in its turn" {
  gone = publish(small(), posts(4)[1..], first_run(4).record, minute(20))
  expect layout(gone) == "2 1 | -1 4 3"
  expect layout(publish(small(), posts(7)[1..], gone.record, minute(30)))
    == "2 1 | 4 3 | -1 5 | 7 6"
}

test "sealed pages outlast a new title, address and page size" {
  first = first_run(7)
  moved = Feed { ..without_hold(1), title: "Latest", url: "https://example.org/all.atom" }
  run = publish(moved, posts(7), first.record, minute(20))
  expect layout(run) == "2 1 | 4 3 | 5 | 6 | 7" and run.documents[..2] == first.documents[..2]
  expect run.documents[2].xml.contains("\"prev-archive\" href=\"{first.documents[1].name}\"")
  expect run.documents[3].name.starts_with("all-archive-4-")
}

test "by default the first 25 entries are sealed when there are 50" {
  (count, sizes) = each((49, "49"), (50, "25 25"))
  run = publish(news(), posts(count), none, minute(99) + 24h)
  expect run.documents.map(page => "{page.xml.count("<entry>")}").join(" ") == sizes
}

test "by default an entry is held on the current page for a day" {
  feed = Feed { ..news(), page_size: 2 }
  expect layout(publish(feed, posts(4), none, minute(2) + 24h - 1s)) == "4 3 2 1"
  expect layout(publish(feed, posts(4), none, minute(2) + 24h)) == "2 1 | 4 3"
}

test "by default even fresh entries are sealed when there are 500" {
  (count, sizes) = each((499, "499"), (500, "25 475"))
  run = publish(news(), posts(count), none, minute(500))
  expect run.documents.map(page => "{page.xml.count("<entry>")}").join(" ") == sizes
}

test "the largest page size seals nothing" {
  run = publish(Feed { ..news(), page_size: Int.max_value() }, posts(3), none, minute(10))
  expect layout(run) == "3 2 1"
}

test "after a record is lost, no different page takes a sealed page's name" {
  before = first_run(7)
  after = publish(small(), [post(1, "Corrected")] + posts(7)[1..], none, minute(20))
  expect after.documents[0].name != before.documents[0].name

  // This one has the same entries as before, but links to a different page.
  expect after.documents[1].name != before.documents[1].name
}

test "the current page can't take a sealed page's name" {
  first = first_run(4)
  feed = Feed { ..small(), url: "https://example.com/news/{first.documents[0].name}" }
  expect publish(feed, posts(4), first.record, minute(20)) fails :name_taken(_)
}

test "a record whose pages don't fit its history is refused" {
  record = first_run(7).record.replace(`"end":4`, each(`"end":8`, `"end":2`))
  expect publish(small(), posts(7), record, minute(20)) fails :damaged_record(_)
}

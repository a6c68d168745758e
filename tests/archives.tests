import stablefeed { Feed, Publication, publish }
import ./support/documents { layout }
import ./support/site { january, news, post, posts, with_hold, without_hold }

fn first_run(count: Size) -> Publication {
  publish(without_hold(2), posts(count), none, january(10))
}

test "older entries are sealed once that leaves a full current page" {
  expect layout(first_run(0)) == ""
  expect layout(first_run(3)) == "3 2 1"
  expect layout(first_run(4)) == "2 1 | 4 3"
  expect layout(first_run(7)) == "2 1 | 4 3 | 7 6 5"
  expect first_run(7).documents.map(document => document.is_sealed) == [true, true, false]
}

test "a correction to a sealed entry goes on the current page" {
  first = first_run(4)
  run = publish(without_hold(2), [post(1, "Corrected")] + posts(4)[1..], first.record, january(20))
  expect layout(run) == "2 1 | 1 4 3" and run.documents[0] == first.documents[0]
}

test "a removal notice is sealed in its turn" {
  gone = publish(without_hold(2), posts(4)[1..], first_run(4).record, january(20))
  expect layout(gone) == "2 1 | -1 4 3"
  expect layout(publish(without_hold(2), posts(7)[1..], gone.record, january(30)))
    == "2 1 | 4 3 | -1 5 | 7 6"
}

test "sealed pages outlast a new title, address and page size" {
  first = first_run(7)
  moved = Feed { ..without_hold(1), title: "Latest", url: "https://example.org/all.atom" }
  run = publish(moved, posts(7), first.record, january(20))
  expect layout(run) == "2 1 | 4 3 | 5 | 6 | 7" and run.documents[..2] == first.documents[..2]
  expect run.documents[2].xml.contains("\"prev-archive\" href=\"{first.documents[1].name}\"")
  expect run.documents[3].name.starts_with("all-archive-4-")
}

test "by default the first 25 entries are sealed when there are 50" {
  (count, sizes) = each((49, "49"), (50, "25 25"))
  run = publish(news(), posts(count), none, january(99))
  expect run.documents.map(page => "{page.xml.count("<entry>")}").join(" ") == sizes
}

test "by default an entry is held on the current page for a day" {
  expect layout(publish(with_hold(2), posts(4), none, january(3) - 1s)) == "4 3 2 1"
  expect layout(publish(with_hold(2), posts(4), none, january(3))) == "2 1 | 4 3"
}

test "by default even fresh entries are sealed when there are 500" {
  (count, sizes) = each((499, "499"), (500, "25 475"))
  run = publish(news(), posts(count), none, january(1))
  expect run.documents.map(page => "{page.xml.count("<entry>")}").join(" ") == sizes
}

test "the largest page size seals nothing" {
  run = publish(Feed { ..news(), page_size: Int.max_value() }, posts(3), none, january(10))
  expect layout(run) == "3 2 1"
}

test "after a record is lost, no different page takes a sealed page's name" {
  before = first_run(7)
  after = publish(without_hold(2), [post(1, "Corrected")] + posts(7)[1..], none, january(20))
  expect after.documents[0].name != before.documents[0].name

  // This one has the same entries as before, but links to a different page.
  expect after.documents[1].name != before.documents[1].name
}

test "the current page can't take a sealed page's name" {
  first = first_run(4)
  feed = Feed { ..without_hold(2), url: "https://example.com/{first.documents[0].name}" }
  expect publish(feed, posts(4), first.record, january(20)) fails :name_taken(_)
}

test "a record whose pages don't fit its history is refused" {
  record = first_run(7).record.replace(`"end":4`, each(`"end":8`, `"end":2`))
  expect publish(without_hold(2), posts(7), record, january(20)) fails :damaged_record(_)
}

// Tests of the input that a run refuses, and of what it says.

import stablefeed { Entry, Feed, Problem, publish }
import ./support/site { january, news, post }
import ./support/verdict { verdict }

test "a refusal says which input is wrong" {
  expect verdict(() => publish(Feed { ..news(), author: "" }, [], none, january(20)))
    == "the feed's author can't be empty"
  expect verdict(() => publish(news(), [Entry { ..post(1), id: "12" }], none, january(20)))
    == "entry 12: its id must be an absolute URI"
  expect verdict(() => publish(news(), [post(1), post(2, "\u{1b}")], none, january(20)))
    == "entry urn:2: its title has a control character or another that XML forbids"
}

test "two entries can't share an id" {
  expect verdict(() => publish(news(), [post(1), post(2), post(1)], none, january(20)))
    == "two entries have the id urn:1"
}

test "a site can catch a problem, keep it and print it" {
  var problems = List<Problem>()
  _ = publish(news(), [post(1), post(1, "Another")], none, january(6)) catch problem {
    problems.push(problem)
  }

  expect problems.map(problem => "{problem}") == ["two entries have the id urn:1"]
}

test "another feed's record is refused" {
  saved = publish(news(), [post(1)], none, january(10)).record
  expect verdict(() => publish(Feed { ..news(), id: "urn:status" }, [], saved, january(20)))
    == "the record belongs to another feed, urn:news"
}

test "a time that Atom can't write is refused" {
  last_second = Moment.from_seconds(253_402_300_799)
  expect publish(news(), [], none, last_second + 1s) fails :time_out_of_range

  record = publish(news(), [], none, last_second).record
  expect publish(news(), [post(1)], record, last_second) fails :time_out_of_range
}

test "faults are reported in turn: the feed, each entry, the time of the run and the record" {
  var feed = Feed { ..news(), url: "https://example.com/feed/" }
  var entries: List<Entry> = [Entry { ..post(2), link: "/2" }, post(1), post(1)]
  var now = Moment.from_seconds(253_402_300_800)
  expect verdict(() => publish(feed, entries, "", now))
    == "the feed's url must be an http or https URL that ends in a plain file name"

  feed = news()
  expect verdict(() => publish(feed, entries, "", now))
    == "entry urn:2: its link must be an absolute URI"

  entries[0] = post(2)
  expect verdict(() => publish(feed, entries, "", now)) == "two entries have the id urn:1"

  entries.truncate(2)
  expect verdict(() => publish(feed, entries, "", now))
    == "the time of the run must be within the years 0 to 9999"

  now = january(6)
  expect verdict(() => publish(feed, entries, "", now)).starts_with("the record can't be read: ")
}

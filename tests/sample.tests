// A small site for the other tests to publish.

import stablefeed { Document, Entry, Feed, PageSize, Publication }
import time

pub fn news() -> Feed {
  Feed { id: "urn:news", title: "News", author: "Ann", url: "https://example.com/news/feed.xml" }
}

// This seals even posts that are only minutes old.
pub fn without_hold(page_size: PageSize) -> Feed { Feed { ..news(), page_size, hold_seconds: 0 } }

pub fn minute(number: Int) -> Moment { Moment.from_seconds(number * 60) }

pub fn january(day: Int) -> Moment {
  time.parse("2027-01-{day.zero_pad(2)}T00:00:00Z") else panic("January has no day {day}")
}

// Post number n was published at minute n.
pub fn post(number: Int, title: Str = "Post") -> Entry {
  Entry { id: "urn:post:{number}", title, published: minute(number) }
}

pub fn posts(count: Size) -> List<Entry> { List.filled_by(count, i => post(i + 1)) }

// The numbers of the posts on each page, as in "2 1 | 5 4 3". A removal has a minus sign.
pub fn layout(run: Publication) -> Text { run.documents.map(numbers_on).join(" | ") }

pub fn numbers_on(document: Document) -> Text {
  var numbers = List<Text>()
  for line in document.xml.lines() {
    if line.cut_text("<id>urn:post:").1 is some(rest) { numbers.push(rest.cut('<').0) }
    if line.cut_text(`ref="urn:post:`).1 is some(rest) { numbers.push("-{rest.cut('"').0}") }
  }

  numbers.join(" ")
}

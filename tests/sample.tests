// A small site for the other tests to publish.

import stablefeed { Entry, Feed, PageSize }

pub fn news() -> Feed {
  Feed { id: "urn:news", title: "News", author: "Ann", url: "https://example.com/news/feed.xml" }
}

// This seals even posts that are only minutes old.
pub fn without_hold(page_size: PageSize) -> Feed { Feed { ..news(), page_size, hold_seconds: 0 } }

pub fn minute(number: Int) -> Moment { Moment.from_seconds(number * 60) }

// Post number n was published at minute n.
pub fn post(number: Int, title: Str = "Post") -> Entry {
  Entry { id: "urn:post:{number}", title, published: minute(number) }
}

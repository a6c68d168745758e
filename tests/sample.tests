// A small site for the other tests to publish.

import stablefeed { Entry, Feed }

pub fn news() -> Feed {
  Feed { id: "urn:news", title: "News", author: "Ann", url: "https://example.com/news/feed.xml" }
}

pub fn minute(number: Int) -> Moment { Moment.from_seconds(number * 60) }

// Post number n was published at minute n.
pub fn post(number: Int, title: Str = "Post") -> Entry {
  Entry { id: "urn:post:{number}", title, published: minute(number) }
}

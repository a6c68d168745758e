// The sample site that the tests publish.

import stablefeed { Entry, Feed, PageSize, Publication, publish }
import time

// This has the default page size and hold.
pub fn news() -> Feed {
  Feed { id: "urn:news", title: "News", author: "Ann", url: "https://example.com/feed.xml" }
}

pub fn with_hold(page_size: PageSize) -> Feed { Feed { ..news(), page_size } }

pub fn without_hold(page_size: PageSize) -> Feed { Feed { ..news(), page_size, hold_seconds: 0 } }

pub fn in_subfolder(feed: Feed) -> Feed {
  Feed { ..feed, url: "https://example.com/news/feed.xml" }
}

// Midnight UTC on a day of January 2027. A day outside 1 to 31 runs on into the other months.
pub fn january(day: Int) -> Moment {
  (time.parse("2027-01-01T00:00:00Z") else panic("that's a time")) + 24h * (day - 1)
}

// This counts from 1970, which is where drawn times cluster.
pub fn minute(number: Int) -> Moment { Moment.from_seconds(number * 60) }

// Post n is published on day n.
pub fn post(number: Int, title: Str? = none) -> Entry {
  Entry { id: "urn:{number}", title: title else "Post {number}", published: january(number) }
}

pub fn dated(number: Int, published: Moment) -> Entry { Entry { ..post(number), published } }

pub fn posts(count: Size) -> List<Entry> { List.filled_by(count, i => post(i + 1)) }

// Its pages have "2 1 | 5 4 3".
pub fn five_post_run() -> Publication { publish(without_hold(2), posts(5), none, january(6)) }

// Post 6 is added, post 1 is corrected, and post 2 is removed.
pub fn edited_posts() -> List<Entry> { [post(6), post(1, "Retitled"), post(5), post(4), post(3)] }

// It follows `five_post_run`, and its pages have "2 1 | 4 3 | -2 5 | 6 1".
pub fn edited_run() -> Publication {
  publish(without_hold(2), edited_posts(), five_post_run().record, january(10))
}

// A record that the first version of this package wrote, so don't write it afresh. It has three
// runs: at minute 10 posts 1 to 4, under another title and URL; at minute 20 post 5, and the
// removal of post 2; and at minute 30 post 6, and a correction to post 1.

import stablefeed { Entry, Feed, Publication, publish }
import ./site { in_subfolder, minute, without_hold }

const kept_bytes: [u8] = embed "../golden/record.json"
pub const kept: Text = kept_bytes.utf8_lossy()

pub fn kept_post(number: Int, title: Str = "Post") -> Entry {
  Entry { id: "urn:post:{number}", title, published: minute(number) }
}

// The feed of the last of those runs.
pub fn kept_feed() -> Feed { in_subfolder(without_hold(2)) }

// The entries of the last of those runs.
pub fn kept_entries() -> List<Entry> {
  full = Entry {
    ..kept_post(3),
    link: "https://example.com/3?a&b",
    summary: "Zürich",
    body: :html(`<p>"Hi"</p>`),
    authors: ["Bo"],
    categories: ["a", "b"],
  }

  [kept_post(1, "Corrected"), full, kept_post(4), kept_post(5), kept_post(6)]
}

// Repeats the last run, on that record or on an edited copy of it.
pub fn repeat_run(record: Str) -> Publication {
  publish(kept_feed(), kept_entries(), record, minute(40))
}

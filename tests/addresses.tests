// Tests of the addresses at which a feed can be served.

import stablefeed { Feed, publish }
import ./support/atom_parser { read_page }
import ./support/site { january, news, post, without_hold }
import ./support/spelling { spelled }
import ./support/verdict { verdict }

fn served_at(address: Str) -> Feed { Feed { ..without_hold(1), url: address } }

test "a feed can be served from a host whose name isn't ASCII" {
  feed = served_at("https://bücher.example/feed.xml")
  [sealed, current] = publish(feed, [post(1), post(2)], none, january(10)).documents
    else panic("there should be two documents")

  links = read_page(current.xml).links
  expect links["self"] == feed.url
  expect links["prev-archive"] == "https://bücher.example/{sealed.name}"
}

// None of these ends a host, or begins a query or a fragment.
const pieces: List<Text> = [
  "a", "7", ".", "-", "_", "é", "雪", "%41", "%", ":", "@", "[", "]", "|", " ", "\\", "<", "&",
]

type Choices = List<u8> where it.size <= 3

test "a web address suits a feed's URL just when it suits a link" (host: Choices, folder: Choices) {
  address = "https://{spelled(host, pieces)}x/{spelled(folder, pieces)}/feed.xml"
  as_url = verdict(() => publish(served_at(address), [], none, january(10)))
  as_link = verdict(() => publish(Feed { ..news(), link: address }, [], none, january(10)))
  expect (as_url == "accepted") == (as_link == "accepted")
}

test "a feed whose file name is long can still save its sealed pages" {
  feed = served_at("https://example.com/{"a".repeat(230)}.xml")
  documents = publish(feed, [post(1), post(2)], none, january(10)).documents
  expect documents.size == 2 and documents.all(document => document.name.size <= 255)
}

test "a sealed page is named after the feed for as long as there's room" {
  (size, start, end) = each((223, "aaaa", ".atom"), (224, "feed-archive-1-", ".xml"))
  feed = served_at("https://example.com/{"a".repeat(size)}.atom")
  first = publish(feed, [post(1), post(2)], none, january(10))
  expect first.documents[0].name.starts_with(start) and first.documents[0].name.ends_with(end)
  expect publish(feed, [post(1), post(2)], first.record, january(20)).documents == first.documents
}

// Tests of the addresses at which a feed can be served.

import stablefeed { Feed, publish }
import ./page { read_page }
import ./sample { minute, news, post }

fn served_at(address: Str) -> Feed { Feed { ..news(), url: address, page_size: 1 } }

test "a feed can be served from a host whose name isn't ASCII" {
  feed = served_at("https://bücher.example/feed.xml")
  [sealed, current] = publish(feed, [post(1), post(2)], none, minute(10)).documents
    else panic("there should be two documents")

  links = read_page(current.xml).links
  expect links["self"] == feed.url
  expect links["prev-archive"] == "https://bücher.example/{sealed.name}"
}

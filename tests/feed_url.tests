// Tests of the URLs at which a feed can be served.

import stablefeed { Entry, Feed, publish, rebuild }
import ./support/atom_parser { read_page }
import ./support/documents { current_of, layout, sealed_of }
import ./support/iri_grammar { HostForm, Ipv6 }
import ./support/site { january, news, post, posts, without_hold }
import ./support/spelling { spelled }
import ./support/verdict { verdict }

fn served_at(address: Str) -> Feed { Feed { ..without_hold(1), url: address } }

test "a feed can be served from a host whose name isn't ASCII" {
  feed = served_at("https://bücher.example/feed.xml")
  [sealed, current] = publish(feed, [post(1), post(2)], none, january(10)).documents
    else panic("there should be two documents")

  links = read_page(current.xml).links
  expect links["self"] == feed.url
  expect links["prev-archive"] == "https://bücher.example/{sealed.name}"
}

// The folder ends in a slash.
fn check_served_from(folder: Str) {
  feed = Feed { ..without_hold(2), url: "{folder}feed.xml" }
  run = publish(feed, posts(5), none, january(6))
  expect layout(run) == "2 1 | 5 4 3"

  links = read_page(current_of(run)).links
  expect links["self"] == feed.url and links["prev-archive"].starts_with("{folder}feed-archive-1-")
  expect rebuild(current_of(run), sealed_of(run)).record == run.record
}

test "a feed can be served from a host that has percent escapes" {
  check_served_from("https://b%C3%BCcher.example/")
}

test "a feed's URL still has to be a web address that can be fetched" {
  url = each("myapp://12/feed.xml", "https:///feed.xml", "https://example.com:65536/feed.xml")
  expect publish(Feed { ..news(), url }, [], none, january(6)) fails :invalid_feed(_)
}

test "a feed's port has at most five digits and is at most 65535, though a link's needn't" {
  (port, is_allowed) = each(("65535", true), ("00080", true), ("000080", false), ("65536", false))
  address = "https://example.com:{port}/feed.xml"
  expect publish(news(), [Entry { ..post(1), link: address }], none, january(6)) succeeds
  expect verdict(() => publish(served_at(address), [], none, january(6)))
    == if is_allowed {
      "accepted"
    } else {
      "the feed's url must be an http or https URL that ends in a plain file name"
    }
}

test "a feed can be served from any host" (host: HostForm, port: u16?) {
  folder = "https://{host.spelling()}{port.map(number => ":{number}") else ""}/news/"
  if host.spelling() != "" { return check_served_from(folder) }

  feed = Feed { ..news(), url: "{folder}feed.xml" }
  expect publish(feed, [], none, january(6)) fails :invalid_feed(_)
}

test "an IPv6 address may have its gap anywhere" {
  gap = (each(0..8), each(0..8))
  address = Ipv6 { groups: [0xa01; 8], gap, ends_in_ipv4: each(false, true), is_long: false }
  check_served_from("https://{HostForm.ipv6(address).spelling()}/")
}

// None of these ends a host, or begins a query or a fragment.
const pieces: List<Text> = [
  "a", "7", ".", "-", "_", "é", "雪", "%41", "%", ":", "@", "[", "]", "|", " ", "\\", "<", "&",
]

type Choices = List<u8> where it.size <= 3

test "a web address suits a feed's URL just when it suits a link" (host: Choices, folder: Choices) {
  address = "https://{spelled(host, pieces)}x/{spelled(folder, pieces)}/feed.xml"
  as_url = verdict(() => publish(served_at(address), [], none, january(10)))
  as_link = verdict(() => publish(Feed { ..news(), link: address }, [], none, january(10)))
  expect (as_url == "accepted") == (as_link == "accepted")
}

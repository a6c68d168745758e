// Tests of which ids and links are accepted, and that they come back as they were spelled.

import stablefeed { Entry, Feed, publish, rebuild }
import ./support/atom_parser { read_page }
import ./support/documents { current_of, layout, sealed_of }
import ./support/iri_grammar { HostForm, Ipv6, Iri }
import ./support/site { january, news, post, posts, without_hold }

// Uses the address as every id and link, and follows it onto the page and back.
fn check_accepted(address: Str) {
  feed = Feed { ..news(), id: address, link: address }
  entry = Entry { ..post(1), id: address, link: address }
  run = publish(feed, [entry], none, january(6))
  page = read_page(current_of(run))
  expect page.feed == feed and page.items[address].entry == entry

  rebuilt = rebuild(current_of(run), Map())
  expect rebuilt.record == run.record and rebuilt.entries == [entry]

  later = publish(feed, [], run.record, january(7))
  expect read_page(current_of(later)).items[address].entry is none
}

fn check_refused(address: Str) {
  for entry in [Entry { ..post(1), id: address }, Entry { ..post(1), link: address }] {
    expect publish(news(), [entry], none, january(6)) fails :invalid_entry(_, _)
  }

  for feed in [Feed { ..news(), id: address }, Feed { ..news(), link: address }] {
    expect publish(feed, [], none, january(6)) fails :invalid_feed(_)
  }
}

// The folder ends in a slash.
fn check_served_from(folder: Str) {
  feed = Feed { ..without_hold(2), url: "{folder}feed.xml" }
  run = publish(feed, posts(5), none, january(6))
  expect layout(run) == "2 1 | 5 4 3"

  links = read_page(current_of(run)).links
  expect links["self"] == feed.url and links["prev-archive"].starts_with("{folder}feed-archive-1-")
  expect rebuild(current_of(run), sealed_of(run)).record == run.record
}

test "an id or a link may have an unusual host" {
  check_accepted(
    each(
      "myapp://12",
      "app://1.2.3",
      "post://news:123456",
      "https://[v1.a]/",
      "https://Z0.0.0.1/x",
      "https://b%C3%BCcher.example/",
      "https://bücher.example/",
    )
  )
}

test "a link may have characters that browsers leave unescaped" {
  check_accepted(`https://example.com/a|b{c}`)
}

test "an id or a link that's relative or malformed is refused" {
  check_refused(
    each(
      "/1",
      "//example.com/1",
      "https:///x",
      "https://exa%zzmple.com/",
      "https://example.com:80a/",
      "https://[::1/",
      "myapp://12 ",
    )
  )
}

test "a feed can be served from a host that has percent escapes" {
  check_served_from("https://b%C3%BCcher.example/")
}

test "a feed's URL still has to be a web address that can be fetched" {
  url = each("myapp://12/feed.xml", "https:///feed.xml", "https://example.com:65536/feed.xml")
  expect publish(Feed { ..news(), url }, [], none, january(6)) fails :invalid_feed(_)
}

test "every IRI is accepted, except a web address with no host" (iri: Iri) {
  address = iri.spelling()
  if iri.is_web_address_with_no_host() { check_refused(address) } else { check_accepted(address) }
}

test "a feed can be served from any host" (host: HostForm, port: u16?) {
  folder = "https://{host.spelling()}{port.map(number => ":{number}") else ""}/news/"
  if host.spelling() != "" { return check_served_from(folder) }

  feed = Feed { ..news(), url: "{folder}feed.xml" }
  expect publish(feed, [], none, january(6)) fails :invalid_feed(_)
}

test "an IPv6 address may have its gap anywhere" {
  gap = (each(0..8), each(0..8))
  address = Ipv6 { groups: [0xa01; 8], gap, ends_in_ipv4: each(false, true), is_long: false }
  check_served_from("https://{HostForm.ipv6(address).spelling()}/")
}

test "no IRI can be given a character that ends it in a text" (iri: Iri, position: u8) {
  characters = iri.spelling().char_list().map(character => "{character}")
  at = Int(position) % (characters.size + 1)
  for stray in [" ", "\t", "\n", "\u{7f}", "\"", "<", ">", "\\", "\u{ffff}"] {
    check_refused(characters[..at].join("") + stray + characters[at..].join(""))
  }
}

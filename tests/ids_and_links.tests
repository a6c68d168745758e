// Tests of which ids and links are accepted, and that they come back as they were spelled.

import stablefeed { Entry, Feed, publish, rebuild }
import ./support/atom_parser { read_page }
import ./support/documents { current_of }
import ./support/iri_grammar { Iri }
import ./support/site { january, news, post }

// Uses the address as every id and link, and follows it onto the page and back.
fn check_accepted(address: Str) {
  feed = Feed { ..news(), id: address, link: address }
  entry = Entry { ..post(1), id: address, link: address }
  run = publish(feed, [entry], none, january(6))
  page = read_page(current_of(run))
  expect page.feed == feed and page.items[address].entry == entry

  rebuilt = rebuild(current_of(run), Map())
  expect rebuilt.record == run.record and rebuilt.entries == [entry]

  later = publish(feed, [], run.record, january(7))
  expect read_page(current_of(later)).items[address].entry is none
}

fn check_refused(address: Str) {
  for entry in [Entry { ..post(1), id: address }, Entry { ..post(1), link: address }] {
    expect publish(news(), [entry], none, january(6)) fails :invalid_entry(_, _)
  }

  for feed in [Feed { ..news(), id: address }, Feed { ..news(), link: address }] {
    expect publish(feed, [], none, january(6)) fails :invalid_feed(_)
  }
}

test "an id or a link may have an unusual host" {
  check_accepted(
    each(
      "myapp://12",
      "app://1.2.3",
      "post://news:123456",
      "https://[v1.a]/",
      "https://Z0.0.0.1/x",
      "https://b%C3%BCcher.example/",
      "https://bücher.example/",
    )
  )
}

test "a link may have characters that browsers leave unescaped" {
  check_accepted(`https://example.com/a|b{c}`)
}

test "an id or a link that's relative or malformed is refused" {
  check_refused(
    each(
      "/1",
      "//example.com/1",
      "https:///x",
      "https://exa%zzmple.com/",
      "https://example.com:80a/",
      "https://[::1/",
      "myapp://12 ",
    )
  )
}

test "every IRI is accepted, except a web address with no host" (iri: Iri) {
  address = iri.spelling()
  if iri.is_web_address_with_no_host() { check_refused(address) } else { check_accepted(address) }
}

test "no IRI can be given a character that ends it in a text" (iri: Iri, position: u8) {
  characters = iri.spelling().char_list().map(character => "{character}")
  at = Int(position) % (characters.size + 1)
  for stray in [" ", "\t", "\n", "\u{7f}", "\"", "<", ">", "\\", "\u{ffff}"] {
    check_refused(characters[..at].join("") + stray + characters[at..].join(""))
  }
}

test "an id that only browsers would take needs an ordinary host" {
  check_accepted("myapp://post/a|b")
  check_refused("myapp://12/a|b")
}

test "ids are compared as they're spelled" {
  ids = ["https://example.com/A", "https://example.com/%41", "HTTPS://example.com/A"]
  entries = ids.map(id => Entry { ..post(1), id })
  together = publish(news(), entries, none, january(6))
  expect read_page(current_of(together)).items.keys().sorted()
    == entries.map(entry => entry.id).sorted()

  first = publish(news(), [entries[0]], none, january(6))
  run = publish(news(), [entries[1]], first.record, january(7))
  expect run.changed == [entries[1].id] and run.removed == [entries[0].id]
}

// Tests of the white space that's taken off an entry's title, authors and categories.

import stablefeed { Entry, Feed, Publication, publish }
import ./support/atom_parser { Seen, read_page }
import ./support/documents { current_of, layout, sealed_of }
import ./support/site { january, post, without_hold }
import ./support/spelling { spelled }
import ./support/verdict { verdict }

fn first_run(entry: Entry) -> Publication { publish(without_hold(2), [entry], none, january(6)) }

fn seen_in(run: Publication) -> Seen { read_page(current_of(run)).items["urn:1"] }

// The titles of a page's entries, from the top.
fn titles_on(xml: Str) -> List<Text> {
  xml.split_text("<title>").list()[2..].map(rest => Text(rest.cut('<').0))
}

test "a title is trimmed" {
  run = first_run(post(1, "  Winter hours\n"))
  expect current_of(run).contains("<title>Winter hours</title>")
  expect seen_in(run).updated == january(1)
  expect run == first_run(post(1, "Winter hours"))
}

test "other white space at a title's ends isn't a change" {
  first = first_run(post(1, "  Winter hours\n"))
  expect publish(without_hold(2), [post(1, "\tWinter hours \r\n")], first.record, january(7))
    == Publication { ..first, changed: [] }
}

test "other white space within a title is a change" {
  first = first_run(post(1, "  Winter hours\n"))
  run = publish(without_hold(2), [post(1, "Winter  hours ")], first.record, january(7))
  expect run.changed == ["urn:1"] and seen_in(run).updated == january(7)
  expect titles_on(current_of(run)) == ["Winter  hours"]
}

test "categories are sorted once they're trimmed, and authors keep their order and repeats" {
  run = first_run(Entry {
    ..post(1),
    categories: [" tides", "fuel", "fuel ", "tides\n"],
    authors: [" Bo", "Ann\n", "Bo"],
  })

  entry = seen_in(run).entry else panic("it's published")
  expect entry.categories == ["fuel", "tides"] and entry.authors == ["Bo", "Ann", "Bo"]
}

test "a title that's only white space becomes empty" {
  expect current_of(first_run(post(1, " \n"))).contains("<title></title>")
}

test "an author or a category that's only white space is refused, as an empty one is" {
  name = each("", " ", "\t\n", "\r")
  expect verdict(() => first_run(Entry { ..post(1), authors: [name] }))
    == "entry urn:1: its author can't be empty"
  expect verdict(() => first_run(Entry { ..post(1), categories: [name] }))
    == "entry urn:1: its category can't be empty"
}

test "other kinds of space stay, and so does white space within the text" {
  text = each("\u{a0}Tides\u{3000}", "\u{a0}", "\u{85}\u{2028}\u{feff}", "a \t\n b")
  padded = " {text} "
  run = first_run(Entry { ..post(1, padded), authors: [padded], categories: [padded] })
  entry = seen_in(run).entry else panic("it's published")
  expect entry.title == text and entry.authors == [text] and entry.categories == [text]
}

test "a character that XML forbids is refused, even at an end" {
  text = each("Tides\u{c}", " \u{c}Tides", "Tides\u{b}\n", "\u{c}")
  (entry, field) = each(
    (post(1, text), "title"),
    (Entry { ..post(1), authors: [text] }, "author"),
    (Entry { ..post(1), categories: [text] }, "category"),
  )

  expect verdict(() => first_run(entry))
    == "entry urn:1: its {field} has a control character or another that XML forbids"
}

test "summaries, bodies and the feed's own fields aren't trimmed" {
  feed = Feed {
    ..without_hold(2),
    title: " Harbor News ",
    subtitle: "Daily\n",
    author: each(" Ann ", " "),
  }

  body: stablefeed.Body = each(:text("  Indented\n"), :html(" <p>\n"))
  entry = Entry { ..post(1), summary: " Short. ", body }
  run = publish(feed, [entry], none, january(6))
  expect seen_in(run).entry == entry
  expect Feed { ..read_page(current_of(run)).feed, page_size: 2, hold_seconds: 0 } == feed
}

test "an id or a link with white space is refused" {
  expect verdict(() => first_run(Entry { ..post(1), id: "urn:1 " }))
    == "entry urn:1 : its id must be an absolute URI"
  expect verdict(() => first_run(Entry { ..post(1), link: "https://example.com/1 " }))
    == "entry urn:1: its link must be an absolute URI"
}

test "a new template changes just the entry that was really edited" {
  first = publish(
    without_hold(2),
    List.filled_by(5, i => post(i + 1, "Post {i + 1}\n")),
    none,
    january(6),
  )
  expect layout(first) == "2 1 | 5 4 3"
    and titles_on(first.documents[0].xml) == ["Post 2", "Post 1"]

  titles = [" Post 1", " Post 2", " Post three ", " Post 4", " Post 5"]
  run = publish(
    without_hold(2),
    List.filled_by(5, i => post(i + 1, titles[i])),
    first.record,
    january(7),
  )
  expect run.changed == ["urn:3"] and sealed_of(run) == sealed_of(first)
  expect titles_on(current_of(run)) == ["Post three", "Post 5", "Post 4"]
}

type Picks = List<u8> where it.size <= 3

// A text, and the white space around it.
data Padded { before: Picks, word: u8, after: Picks }

const spaces: List<Text> = [" ", "\t", "\n", "\r"]
const words: List<Text> = ["a", "b", "a b", "a\t\r\nb", "\u{a0}", "a\u{3000}", "\u{85} a"]

fn bare(text: Padded) -> Text { spelled([text.word], words) }

fn whole(text: Padded) -> Text {
  spelled(text.before, spaces) + bare(text) + spelled(text.after, spaces)
}

data Draft { title: Padded, authors: List<Padded>, categories: List<Padded> }

fn Draft.entry(self, spell: fn(Padded) -> Text) -> Entry {
  Entry {
    ..post(1, spell(@title)),
    authors: @authors.map(spell),
    categories: @categories.map(spell),
  }
}

test "any new entry is published the same with or without white space" (draft: Draft) {
  previous: Text? = each(none, some(first_run(post(2)).record))
  run = publish(without_hold(2), [draft.entry(whole)], previous, january(7))
  expect run == publish(without_hold(2), [draft.entry(bare)], previous, january(7))
}

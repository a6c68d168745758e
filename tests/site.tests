// A small site's first two days, as its owner would check them.

import stablefeed { Document, Entry, Feed, Problem, Publication, publish }
import ./sample { january }
import ./support/atom_parser { Seen, read_page }

const prefix = "tag:example.com,2027:news/"

fn harbor_news() -> Feed {
  Feed {
    id: "tag:example.com,2027:news",
    title: "Harbor News",
    author: "The Harbor Office",
    url: "https://example.com/feed.xml",
    page_size: 2,
  }
}

fn story(number: Int, title: Str = "Story") -> Entry {
  Entry { id: "{prefix}{number}", title, published: january(number) }
}

// The ids of a page's notices and entries, in their order and without the prefix.
fn numbers_on(document: Document) -> List<Text> {
  document.xml.split_text(prefix).list()[1..].map(rest => copy rest[..1])
}

fn first_run() -> Publication {
  publish(harbor_news(), List.filled_by(5, i => story(i + 1)), none, january(6))
}

test "a first run seals the two oldest entries, and links to them" {
  [sealed, current] = first_run().documents else panic("there should be two documents")
  expect sealed.is_sealed and numbers_on(sealed) == ["2", "1"]
  expect not current.is_sealed and numbers_on(current) == ["5", "4", "3"]
  expect read_page(current.xml).links["prev-archive"] == "https://example.com/{sealed.name}"
}

test "a correction and a removal go on the current page, and the sealed page stays" {
  first = first_run()
  entries = [story(1, "Corrected"), story(3), story(4), story(5)]
  run = publish(harbor_news(), entries, first.record, january(7))
  expect run.changed == [story(1).id] and run.removed == [story(2).id]

  [oldest, newer, current] = run.documents else panic("there should be three documents")
  expect oldest == first.documents[0]
  expect newer.is_sealed and numbers_on(newer) == ["4", "3"]
  expect not current.is_sealed and numbers_on(current) == ["2", "1", "5"]

  items = read_page(current.xml).items
  expect items[story(2).id] == Seen { updated: january(7), entry: none }
  expect items[story(1).id].updated == january(7) and items[story(1).id].entry?.title == "Corrected"
  expect items[story(5).id].updated == january(5)
}

test "a site can catch a problem, keep it and print it" {
  var problems = List<Problem>()
  _ = publish(harbor_news(), [story(1), story(1, "Another")], none, january(6)) catch problem {
    problems.push(problem)
  }

  expect problems.map(problem => "{problem}")
    == ["two entries have the id tag:example.com,2027:news/1"]
}

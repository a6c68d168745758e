// Damages served pages in every place, and checks what has to hold of any that are accepted.

import stablefeed { Entry, Feed, Publication, next_to_fetch, publish, rebuild }
import ./support/atom_parser { read_page }
import ./support/documents { current_of, layout, sealed_of }
import ./support/site { january, post, without_hold }

fn full(number: Int) -> Entry {
  Entry {
    ..post(number, "Q&A"),
    link: "https://example.com/{number}",
    summary: "1 < 2",
    body: :html("<p>"),
    authors: ["B"],
    categories: ["\"", "a", "b"],
  }
}

// The current page and the newest sealed one have every part that a page can have.
fn last_run() -> Publication {
  feed = Feed { ..without_hold(2), subtitle: "Daily", link: "https://example.com/" }
  first = publish(feed, [post(1), post(2), full(3), post(4)], none, january(6))
  second = publish(feed, [post(2), full(3), post(4)], first.record, january(7))
  publish(feed, [full(3), full(4)], second.record, january(17))
}

// Returns whether this current page is accepted.
fn check_current(xml: Str, run: Publication) -> Bool {
  rebuilt = rebuild(xml, sealed_of(run)) catch problem {
    // No sealed page is at fault, unless the edit was to the link or to the feed's id.
    expect match problem {
      :missing(name) => next_to_fetch(none, xml) == name and not sealed_of(run).has(name)
      :damaged(name, _) => name is none or not xml.contains("<id>urn:news</id>")
    }

    return false
  }

  // The tests' own parser says which feed the page describes.
  next = publish(read_page(xml).feed, rebuilt.entries, rebuilt.record, january(20))
  linked = if xml.contains("prev-archive") { sealed_of(run) } else { Map<Text, Text>() }
  expect next.record == rebuilt.record and current_of(next) == xml and sealed_of(next) == linked
  true
}

test "the pages are accepted as they were written" {
  expect layout(last_run()) == "2 1 | -1 3 | -2 4"
  expect check_current(current_of(last_run()), last_run())
}

test "a sealed page is named if any of its characters is lost or changed" {
  set_time_limit(120s)
  run = last_run()
  page = run.documents[1]
  replacement = each("", "7")
  var sealed = sealed_of(run)
  for at in 0..page.xml.size {
    if page.xml[at..at + 1] == replacement { continue }
    sealed[page.name] = page.xml[..at] + replacement + page.xml[at + 1..]
    _ = rebuild(current_of(run), sealed) catch problem {
      expect problem is :damaged(name, _) and name == page.name
      continue
    }

    panic("the damage at {at} was accepted")
  }
}

test "a current page with any character lost or changed is refused, or published as it stands" {
  set_time_limit(120s)
  run = last_run()
  xml = current_of(run)
  replacement = each("", "0", "9", "c", "<", "&", "\"", "\r", "é")
  for at in 0..xml.size {
    _ = check_current(xml[..at] + replacement + xml[at + 1..], run)
  }
}

type LineEdit = drop(u8) | repeat(u8, u8) | swap(u8, u8) | fill(u8, Text)
type LineEdits = List<LineEdit> where 1 <= it.size <= 3

test "so is one whose lines are dropped, repeated, swapped or filled in" (edits: LineEdits) {
  run = last_run()
  var lines = current_of(run).lines().map(line => "{line}\n")
  for change in edits {
    count = lines.size
    match change {
      :drop(i) => _ = lines.remove(i % count)
      :repeat(i, j) => lines.insert(j % count, lines[i % count])
      :swap(i, j) => lines.swap(i % count, j % count)
      :fill(i, text) => lines[i % count] = lines[i % count].replace_first(">", ">{text}")
    }
  }

  _ = check_current(lines.join(""), run)
}

// Tests of which served pages `rebuild` refuses, and of what has to hold of any that it accepts.
// Examples come first, and then damage in every place.

import stablefeed { Entry, Feed, Publication, next_to_fetch, publish, rebuild }
import ./support/atom_parser { read_page }
import ./support/documents { current_of, forged, layout, sealed_of }
import ./support/site {
  edited_posts, edited_run, five_post_run, january, post, posts, without_hold,
}
import ./support/verdict { verdict }

test "a missing page is named" {
  run = edited_run()
  name = run.documents[each(0..3)].name
  var sealed = sealed_of(run)
  _ = sealed.swap_remove(name)
  expect rebuild(current_of(run), sealed) fails :missing(_)
  expect verdict(() => rebuild(current_of(run), sealed)) == "the sealed page {name} is missing"
}

test "a damaged page is named, and its link isn't believed" {
  run = edited_run()
  [_, second, third, current] = run.documents else panic("there are four documents")
  (xml, reason) = each(
    (second.xml.replace("Post 4", "Pest 4"), "it doesn't match its name"),
    (second.xml.replace("feed-archive-1", "food-archive-1"), "it doesn't match its name"),
    (third.xml, "it isn't written as this package writes such a page"),
  )

  var sealed = sealed_of(run)
  sealed[second.name] = xml
  expect verdict(() => rebuild(current.xml, sealed))
    == "the sealed page {second.name} is damaged: {reason}"
}

test "a damaged current page is refused" {
  run = edited_run()
  [_, _, third, current] = run.documents else panic("there are four documents")
  xml = each(
    "",
    "<html>Not found</html>",
    third.xml,
    current.xml.trim_suffix("</feed>\n"),
    current.xml.replace("\n", "\r\n"),
    current.xml.replace_first("01-10T", "01-09T"),
    current.xml.replace(third.name, "../secret.xml"),
  )

  expect rebuild(xml, sealed_of(run)) fails :damaged(none, _)
}

test "a current page that's edited into another valid one is taken at its word" {
  rebuilt = rebuild(current_of(edited_run()).replace("Post 6", "Pest 6"), sealed_of(edited_run()))
  run = publish(without_hold(2), edited_posts(), rebuilt.record, january(12))
  expect run.changed == ["urn:6"] and run.removed.is_empty()
}

test "another feed's page is named" {
  other = publish(Feed { ..without_hold(2), id: "urn:status" }, posts(4), none, january(6))
  name = other.documents[0].name
  xml = current_of(five_post_run()).replace(five_post_run().documents[0].name, name)
  expect verdict(() => rebuild(xml, sealed_of(other)))
    == "the sealed page {name} is damaged: it belongs to another feed, urn:status"
}

test "a current page can't have the name of a page that it leads to" {
  run = edited_run()
  xml = current_of(run).replace("feed.xml", run.documents[each(0..3)].name)
  expect verdict(() => rebuild(xml, sealed_of(run)))
    == "the current page is damaged: it has a sealed page's name"
}

test "an item can't be dated before a sealed one, or tie with its own notice" {
  current = current_of(edited_run())
  (xml, id) = each(
    (current.replace("    <updated>2027-01-10", "    <updated>2027-01-09"), "urn:1"),
    (current.replace("urn:6", "urn:2"), "urn:2"),
  )

  expect verdict(() => rebuild(xml, sealed_of(edited_run())))
    == "the current page is damaged: {id} doesn't follow the older pages' items"
}

test "a current page can't be dated before a sealed page, even with no items of its own" {
  start = current_of(edited_run()).cut_text("  <entry>").0
  xml = start.replace("01-10T", "01-09T") + "</feed>\n"
  expect verdict(() => rebuild(xml, sealed_of(edited_run())))
    == "the current page is damaged: it's dated before a page that it leads to"
}

test "a sealed page can't be dated before the one that it follows" {
  [first, second, _, current] = edited_run().documents else panic("there are four documents")
  page = forged(second, "feed-archive-2", "01-03T", "01-01T")
  sealed = Map.of([first, page], document => (document.name, document.xml))
  xml = current.xml.replace(edited_run().documents[2].name, page.name)
  expect verdict(() => rebuild(xml, sealed))
    == "the sealed page {page.name} is damaged: urn:3 doesn't follow the older pages' items"
}

fn full(number: Int) -> Entry {
  Entry {
    ..post(number, "Q&A"),
    link: "https://example.com/{number}",
    summary: "1 < 2",
    body: :html("<p>"),
    authors: ["B"],
    categories: ["\"", "a", "b"],
  }
}

// The current page and the newest sealed one have every part that a page can have.
fn last_run() -> Publication {
  feed = Feed { ..without_hold(2), subtitle: "Daily", link: "https://example.com/" }
  first = publish(feed, [post(1), post(2), full(3), post(4)], none, january(6))
  second = publish(feed, [post(2), full(3), post(4)], first.record, january(7))
  publish(feed, [full(3), full(4)], second.record, january(17))
}

// Returns whether this current page is accepted.
fn check_current(xml: Str, run: Publication) -> Bool {
  rebuilt = rebuild(xml, sealed_of(run)) catch problem {
    // No sealed page is at fault, unless the edit was to the link or to the feed's id.
    expect match problem {
      :missing(name) => next_to_fetch(none, xml) == name and not sealed_of(run).has(name)
      :damaged(name, _) => name is none or not xml.contains("<id>urn:news</id>")
    }

    return false
  }

  // The tests' own parser says which feed the page describes.
  next = publish(read_page(xml).feed, rebuilt.entries, rebuilt.record, january(20))
  linked = if xml.contains("prev-archive") { sealed_of(run) } else { Map<Text, Text>() }
  expect next.record == rebuilt.record and current_of(next) == xml and sealed_of(next) == linked
  true
}

test "the pages are accepted as they were written" {
  expect layout(last_run()) == "2 1 | -1 3 | -2 4"
  expect check_current(current_of(last_run()), last_run())
}

test "a sealed page is named if any of its characters is lost or changed" {
  set_time_limit(120s)
  run = last_run()
  page = run.documents[1]
  replacement = each("", "7")
  var sealed = sealed_of(run)
  for at in 0..page.xml.size {
    if page.xml[at..at + 1] == replacement { continue }
    sealed[page.name] = page.xml[..at] + replacement + page.xml[at + 1..]
    _ = rebuild(current_of(run), sealed) catch problem {
      expect problem is :damaged(name, _) and name == page.name
      continue
    }

    panic("the damage at {at} was accepted")
  }
}

test "a current page with any character lost or changed is refused, or published as it stands" {
  set_time_limit(120s)
  run = last_run()
  xml = current_of(run)
  replacement = each("", "0", "9", "c", "<", "&", "\"", "\r", "é")
  for at in 0..xml.size {
    _ = check_current(xml[..at] + replacement + xml[at + 1..], run)
  }
}

type LineEdit = drop(u8) | repeat(u8, u8) | swap(u8, u8) | fill(u8, Text)
type LineEdits = List<LineEdit> where 1 <= it.size <= 3

test "so is one whose lines are dropped, repeated, swapped or filled in" (edits: LineEdits) {
  run = last_run()
  var lines = current_of(run).lines().map(line => "{line}\n")
  for change in edits {
    count = lines.size
    match change {
      :drop(i) => _ = lines.remove(i % count)
      :repeat(i, j) => lines.insert(j % count, lines[i % count])
      :swap(i, j) => lines.swap(i % count, j % count)
      :fill(i, text) => lines[i % count] = lines[i % count].replace_first(">", ">{text}")
    }
  }

  _ = check_current(lines.join(""), run)
}

// Tests of getting a record and its entries back from the pages that a site serves.

import stablefeed { Entry, Feed, publish, rebuild }
import ./support/atom_parser { read_page }
import ./support/documents { current_of, forged, layout, sealed_of }
import ./support/site {
  edited_posts, edited_run, five_post_run, january, post, posts, without_hold,
}
import ./support/verdict { verdict }

test "a run's pages give its record and entries, in any order" {
  run = edited_run()
  order = each([0, 1, 2], [0, 2, 1], [1, 0, 2], [1, 2, 0], [2, 0, 1], [2, 1, 0])
  sealed = Map.of(order, i => (run.documents[i].name, run.documents[i].xml))
  rebuilt = rebuild(current_of(run), sealed)
  expect rebuilt.record == run.record and rebuilt.entries == edited_posts()
}

test "publishing what was rebuilt changes nothing" {
  rebuilt = rebuild(current_of(edited_run()), sealed_of(edited_run()))
  run = publish(without_hold(2), rebuilt.entries, rebuilt.record, january(12))
  expect run.record == edited_run().record and run.documents == edited_run().documents
  expect run.changed.is_empty() and run.removed.is_empty()
}

test "a job adds and removes entries without knowing the rest, even if its clock is behind" {
  rebuilt = rebuild(current_of(edited_run()), sealed_of(edited_run()))
  entries = rebuilt.entries.filter(entry => entry.id != "urn:4") + [post(7)]
  run = publish(without_hold(2), entries, rebuilt.record, january(9))
  expect run.changed == ["urn:7"] and run.removed == ["urn:4"]
  expect layout(run) == "2 1 | 4 3 | -2 5 | 6 1 | -4 7"
  expect read_page(current_of(run)).items.all((_, seen) => seen.updated == january(10) + 1s)
}

test "each entry comes back with the fields that it was given" {
  entries = [
    Entry { ..post(5), categories: ["a\tb\n\"c"] },
    Entry { ..post(4), body: :html("</entry> &amp; ]]>") },
    Entry { ..post(3), summary: "" },
    Entry { ..post(2), body: :text("") },
    post(1),
  ]

  run = publish(without_hold(2), entries, none, january(6))
  rebuilt = rebuild(current_of(run), sealed_of(run))
  expect rebuilt.record == run.record and rebuilt.entries == entries
}

test "a feed with no entries is rebuilt, whether or not it ever had any" {
  previous: Text? = each(none, some(edited_run().record))
  run = publish(without_hold(2), [], previous, january(12))
  rebuilt = rebuild(current_of(run), sealed_of(run))
  expect rebuilt.record == run.record and rebuilt.entries.is_empty()
}

test "a feed is rebuilt after a new title, address and page size" {
  moved = Feed {
    ..without_hold(2),
    title: "Latest",
    url: "https://example.org/all.atom",
    page_size: 1,
  }

  run = publish(moved, edited_posts(), edited_run().record, january(12))
  expect layout(run) == "2 1 | 4 3 | -2 5 | 1 | 6"
  expect run.documents[3].name.starts_with("all-archive-4-")
  expect rebuild(current_of(run), sealed_of(run)).record == run.record
}

test "a page is still read under the long name that an earlier version gave it" {
  stem = "a".repeat(230)
  feed = Feed { ..without_hold(2), url: "https://example.com/{stem}.xml" }
  run = publish(feed, posts(4), none, january(6))
  name = run.documents[0].name
  page = forged(run.documents[0], "{stem}-archive-1", "Post", "Post")
  rebuilt = rebuild(current_of(run).replace(name, page.name), Map.of_pairs([(page.name, page.xml)]))
  expect rebuilt.record == run.record.replace(name, page.name)
  expect publish(feed, posts(4), rebuilt.record, january(7)).documents[0] == page
}

test "what the links don't reach is ignored" {
  var files = sealed_of(edited_run())
  files["index.html"] = "hello"
  files["feed.xml"] = current_of(edited_run())
  rebuilt = rebuild(current_of(five_post_run()), files)
  expect rebuilt.record == five_post_run().record
  expect rebuilt.entries == [post(5), post(4), post(3), post(2), post(1)]
}

test "a missing page is named" {
  run = edited_run()
  name = run.documents[each(0..3)].name
  var sealed = sealed_of(run)
  _ = sealed.swap_remove(name)
  expect rebuild(current_of(run), sealed) fails :missing(_)
  expect verdict(() => rebuild(current_of(run), sealed)) == "the sealed page {name} is missing"
}

test "a damaged page is named, and its link isn't believed" {
  run = edited_run()
  [_, second, third, current] = run.documents else panic("there are four documents")
  (xml, reason) = each(
    (second.xml.replace("Post 4", "Pest 4"), "it doesn't match its name"),
    (second.xml.replace("feed-archive-1", "food-archive-1"), "it doesn't match its name"),
    (third.xml, "it isn't written as this package writes such a page"),
  )

  var sealed = sealed_of(run)
  sealed[second.name] = xml
  expect verdict(() => rebuild(current.xml, sealed))
    == "the sealed page {second.name} is damaged: {reason}"
}

test "a damaged current page is refused" {
  run = edited_run()
  [_, _, third, current] = run.documents else panic("there are four documents")
  xml = each(
    "",
    "<html>Not found</html>",
    third.xml,
    current.xml.trim_suffix("</feed>\n"),
    current.xml.replace("\n", "\r\n"),
    current.xml.replace_first("01-10T", "01-09T"),
    current.xml.replace(third.name, "../secret.xml"),
  )

  expect rebuild(xml, sealed_of(run)) fails :damaged(none, _)
}

test "a current page that's edited into another valid one is taken at its word" {
  rebuilt = rebuild(current_of(edited_run()).replace("Post 6", "Pest 6"), sealed_of(edited_run()))
  run = publish(without_hold(2), edited_posts(), rebuilt.record, january(12))
  expect run.changed == ["urn:6"] and run.removed.is_empty()
}

test "another feed's page is named" {
  other = publish(Feed { ..without_hold(2), id: "urn:status" }, posts(4), none, january(6))
  name = other.documents[0].name
  expect verdict(
    () => rebuild(
      current_of(five_post_run()).replace(five_post_run().documents[0].name, name),
      sealed_of(other),
    )
  ) == "the sealed page {name} is damaged: it belongs to another feed, urn:status"
}

test "a current page can't have the name of a page that it leads to" {
  run = edited_run()
  xml = current_of(run).replace("feed.xml", run.documents[each(0..3)].name)
  expect verdict(() => rebuild(xml, sealed_of(run)))
    == "the current page is damaged: it has a sealed page's name"
}

test "an item can't be dated before a sealed one, or tie with its own notice" {
  current = current_of(edited_run())
  (xml, id) = each(
    (current.replace("    <updated>2027-01-10", "    <updated>2027-01-09"), "urn:1"),
    (current.replace("urn:6", "urn:2"), "urn:2"),
  )

  expect verdict(() => rebuild(xml, sealed_of(edited_run())))
    == "the current page is damaged: {id} doesn't follow the older pages' items"
}

test "a current page can't be dated before a sealed page, even with no items of its own" {
  start = current_of(edited_run()).cut_text("  <entry>").0
  expect verdict(
    () => rebuild(start.replace("01-10T", "01-09T") + "</feed>\n", sealed_of(edited_run()))
  ) == "the current page is damaged: it's dated before a page that it leads to"
}

test "a sealed page can't be dated before the one that it follows" {
  [first, second, _, current] = edited_run().documents else panic("there are four documents")
  page = forged(second, "feed-archive-2", "01-03T", "01-01T")
  sealed = Map.of([first, page], document => (document.name, document.xml))
  expect verdict(
    () => rebuild(current.xml.replace(edited_run().documents[2].name, page.name), sealed)
  ) == "the sealed page {page.name} is damaged: urn:3 doesn't follow the older pages' items"
}

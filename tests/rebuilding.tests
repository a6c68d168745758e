// Tests of getting a record and its entries back from the pages that a site serves.

import stablefeed { Entry, Feed, publish, rebuild }
import ./support/atom_parser { read_page }
import ./support/documents { current_of, forged, layout, sealed_of }
import ./support/site {
  edited_posts, edited_run, five_post_run, january, post, posts, without_hold,
}

test "a run's pages give its record and entries, in any order" {
  run = edited_run()
  order = each([0, 1, 2], [0, 2, 1], [1, 0, 2], [1, 2, 0], [2, 0, 1], [2, 1, 0])
  sealed = Map.of(order, i => (run.documents[i].name, run.documents[i].xml))
  rebuilt = rebuild(current_of(run), sealed)
  expect rebuilt.record == run.record and rebuilt.entries == edited_posts()
}

test "publishing what was rebuilt changes nothing" {
  rebuilt = rebuild(current_of(edited_run()), sealed_of(edited_run()))
  run = publish(without_hold(2), rebuilt.entries, rebuilt.record, january(12))
  expect run.record == edited_run().record and run.documents == edited_run().documents
  expect run.changed.is_empty() and run.removed.is_empty()
}

test "a job adds and removes entries without knowing the rest, even if its clock is behind" {
  rebuilt = rebuild(current_of(edited_run()), sealed_of(edited_run()))
  entries = rebuilt.entries.filter(entry => entry.id != "urn:4") + [post(7)]
  run = publish(without_hold(2), entries, rebuilt.record, january(9))
  expect run.changed == ["urn:7"] and run.removed == ["urn:4"]
  expect layout(run) == "2 1 | 4 3 | -2 5 | 6 1 | -4 7"
  expect read_page(current_of(run)).items.all((_, seen) => seen.updated == january(10) + 1s)
}

test "each entry comes back with the fields that it was given" {
  entries = [
    Entry { ..post(5), categories: ["a\tb\n\"c"] },
    Entry { ..post(4), body: :html("</entry> &amp; ]]>") },
    Entry { ..post(3), summary: "" },
    Entry { ..post(2), body: :text("") },
    post(1),
  ]

  run = publish(without_hold(2), entries, none, january(6))
  rebuilt = rebuild(current_of(run), sealed_of(run))
  expect rebuilt.record == run.record and rebuilt.entries == entries
}

test "a feed with no entries is rebuilt, whether or not it ever had any" {
  previous: Text? = each(none, some(edited_run().record))
  run = publish(without_hold(2), [], previous, january(12))
  rebuilt = rebuild(current_of(run), sealed_of(run))
  expect rebuilt.record == run.record and rebuilt.entries.is_empty()
}

test "a feed is rebuilt after a new title, address and page size" {
  moved = Feed {
    ..without_hold(2),
    title: "Latest",
    url: "https://example.org/all.atom",
    page_size: 1,
  }

  run = publish(moved, edited_posts(), edited_run().record, january(12))
  expect layout(run) == "2 1 | 4 3 | -2 5 | 1 | 6"
  expect run.documents[3].name.starts_with("all-archive-4-")
  expect rebuild(current_of(run), sealed_of(run)).record == run.record
}

test "a page is still read under the long name that an earlier version gave it" {
  stem = "a".repeat(230)
  feed = Feed { ..without_hold(2), url: "https://example.com/{stem}.xml" }
  run = publish(feed, posts(4), none, january(6))
  name = run.documents[0].name
  page = forged(run.documents[0], "{stem}-archive-1", "Post", "Post")
  rebuilt = rebuild(current_of(run).replace(name, page.name), Map.of_pairs([(page.name, page.xml)]))
  expect rebuilt.record == run.record.replace(name, page.name)
  expect publish(feed, posts(4), rebuilt.record, january(7)).documents[0] == page
}

test "what the links don't reach is ignored" {
  var files = sealed_of(edited_run())
  files["index.html"] = "hello"
  files["feed.xml"] = current_of(edited_run())
  rebuilt = rebuild(current_of(five_post_run()), files)
  expect rebuilt.record == five_post_run().record
  expect rebuilt.entries == [post(5), post(4), post(3), post(2), post(1)]
}

// Tests of following the links from one fetched page to the next.

import stablefeed { Feed, next_to_fetch, publish }
import ./support/documents { current_of, forged, layout }
import ./support/site { edited_run, january, posts, without_hold }

test "the names lead from the current page to the oldest, and then end" {
  expect layout(edited_run()) == "2 1 | 4 3 | -2 5 | 6 1"
  [first, second, third, current] = edited_run().documents else panic("there are four documents")
  expect next_to_fetch(none, current.xml) == third.name
  expect next_to_fetch(third.name, third.xml) == second.name
  expect next_to_fetch(second.name, second.xml) == first.name
  expect next_to_fetch(first.name, first.xml) is none
}

test "there's nothing to fetch if nothing is sealed" {
  run = publish(without_hold(2), posts(each(0, 3)), none, january(6))
  expect next_to_fetch(none, current_of(run)) is none
}

test "the names are followed whatever the feed's file is called" {
  lookalike = "a-archive-7-0123456789abcdef"
  file_name = each("atom", "a.", "a.b.c", "-", lookalike, "a.{lookalike}", "a".repeat(250))
  feed = Feed { ..without_hold(2), url: "https://bücher.example/q&a/{file_name}" }
  documents = publish(feed, posts(6), none, january(6)).documents
  expect next_to_fetch(none, documents[2].xml) == documents[1].name
  expect next_to_fetch(documents[1].name, documents[1].xml) == documents[0].name
  expect next_to_fetch(documents[0].name, documents[0].xml) is none
}

test "a text that isn't a page is never taken for the oldest" {
  oldest = edited_run().documents[0]
  xml = each("", "<html>Not found</html>", oldest.xml.trim_suffix("</feed>\n"))
  expect next_to_fetch(none, xml) fails :damaged(none, _)
  expect next_to_fetch(oldest.name, xml) fails :damaged(some(_), _)
}

test "a server that sends one page under every name is refused" {
  [_, _, third, current] = edited_run().documents else panic("there are four documents")
  expect next_to_fetch(next_to_fetch(none, current.xml), current.xml) fails :damaged(some(_), _)
  expect next_to_fetch(next_to_fetch(third.name, third.xml), third.xml) fails :damaged(some(_), _)
}

test "a sealed page is refused under any name but its own" {
  documents = edited_run().documents
  name = each(documents[1].name, "../{documents[2].name}", "feed.xml", "")
  expect next_to_fetch(name, documents[2].xml) fails :damaged(some(_), _)
}

test "a link is only followed to a sealed page in the feed's folder" {
  [_, second, third, current] = edited_run().documents else panic("there are four documents")
  link = each("../secret.xml", "secret.xml", "feed.xml", "", "../*", "a/*", "/*", "..%2F*", "*?a")
  xml = current.xml.replace(third.name, link.replace("*", third.name))
  expect next_to_fetch(none, xml) fails :damaged(none, _)

  page = forged(third, "feed-archive-3", second.name, link.replace("*", second.name))
  expect next_to_fetch(page.name, page.xml) fails :damaged(some(_), _)
}

test "a sealed page is refused unless its link counts down by one" {
  documents = edited_run().documents
  (position, number) = each((0, 2), (1, 1), (2, 2), (2, 4))
  page = forged(documents[position], "feed-archive-{number}", "Post", "Post")
  expect next_to_fetch(page.name, page.xml) fails :damaged(
    some(_),
    "its link back doesn't suit its number",
  )
}

test "a sealed page is refused unless it's named after the feed's file" {
  oldest = edited_run().documents[0]
  right = forged(oldest, "all-archive-1", "feed.xml", "all.xml")
  wrong = forged(oldest, each("feed-archive-1", "xall-archive-1"), "feed.xml", "all.xml")
  expect next_to_fetch(right.name, right.xml) is none
  expect next_to_fetch(wrong.name, wrong.xml) fails :damaged(some(_), "it doesn't match its name")
}

test "a page that has an id twice is refused" {
  [_, _, third, current] = edited_run().documents else panic("there are four documents")
  expect next_to_fetch(none, current.xml.replace("urn:6", "urn:1")) fails :damaged(
    none,
    "it has urn:1 twice",
  )

  page = forged(third, "feed-archive-3", "urn:2", "urn:5")
  expect next_to_fetch(page.name, page.xml) fails :damaged(some(_), "it has urn:5 twice")
}

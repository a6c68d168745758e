fn feed_at(address: Str) -> Feed {
  Feed { id: "urn:news", title: "News", author: "Ann", url: address }
}

test "a feed's URL is split into a folder and a file name" {
  folder =
    each("https://example.com/", "HTTP://example.com:8080/a/b/", "https://example.com/Zürich/")
  file_name = each("feed.xml", "atom", "News_2-a.en.atom")
  header = header_of(feed_at(folder + file_name))
  expect header.folder == folder and header.file_name == file_name
}

test "a URL that has no plain file name is refused" {
  address = each(
    "",
    "/feed.xml",
    "https://example.com",
    "https://example.com/feed/",
    "https://example.com/..",
    "https://example.com/a%2Fb.xml",
    "https://example.com/a b/feed.xml",
    "https://example.com/?page=/feed.xml",
    "https://example.com/#/feed.xml",
    "https:///feed.xml",
    "ftp://example.com/feed.xml",
  )

  expect header_of(feed_at(address)) fails InvalidField { field: "url", flaw: :not_file_url }
}

test "a refusal names the field" {
  good = feed_at("https://example.com/feed.xml")
  (feed, field) = each(
    (Feed { ..good, id: "news" }, "id"),
    (Feed { ..good, title: "\u{7}" }, "title"),
    (Feed { ..good, author: "" }, "author"),
    (Feed { ..good, subtitle: "\u{7}" }, "subtitle"),
    (Feed { ..good, link: "example.com" }, "link"),
  )

  refused = {
    _ = header_of(feed)
    ""
  } catch e {
    e.field
  }

  expect refused == field
}

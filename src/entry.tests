fn sample() -> Entry {
  Entry {
    id: "urn:news:1",
    title: "Opening",
    published: Moment.from_seconds(100),
    link: "https://example.com/1",
    summary: "We're open",
    body: :text("Come\nin"),
    authors: ["Ann", "Bo"],
    categories: ["news", "shop"],
  }
}

test "what a reader can't see isn't a change" {
  same = each(
    Entry { ..sample(), body: :text("Come\r\nin") },
    Entry { ..sample(), categories: ["shop", "news", "shop"] },
    Entry { ..sample(), published: Moment.from_ms(100_999) },
  )

  expect content_of(same) == content_of(sample())
}

test "an edit to any field is a change" {
  edited = each(
    Entry { ..sample(), title: "Opening!" },
    Entry { ..sample(), published: Moment.from_seconds(101) },
    Entry { ..sample(), link: "https://example.com/opening" },
    Entry { ..sample(), summary: none },
    Entry { ..sample(), body: :text("Come in") },
    Entry { ..sample(), body: :html("Come\nin") },
    Entry { ..sample(), authors: ["Bo", "Ann"] },
    Entry { ..sample(), categories: ["news"] },
  )

  expect content_of(edited) != content_of(sample())
}

test "a refusal names the field" {
  (entry, field) = each(
    (Entry { ..sample(), title: "\u{7}" }, "title"),
    (Entry { ..sample(), published: Moment.from_seconds(300_000_000_000) }, "published"),
    (Entry { ..sample(), link: "/1" }, "link"),
    (Entry { ..sample(), summary: "\u{7}" }, "summary"),
    (Entry { ..sample(), body: :html("\u{7}") }, "body"),
    (Entry { ..sample(), authors: [""] }, "author"),
    (Entry { ..sample(), categories: [""] }, "category"),
  )

  refused = {
    _ = content_of(entry)
    ""
  } catch e {
    e.field
  }

  expect refused == field
}

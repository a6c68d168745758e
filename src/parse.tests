import ./entry { CheckedBody, Content }
import ./values { XmlText }

fn header() -> Header {
  Header { id: "urn:news", title: "News", author: "Ann", folder: any_folder, file_name: "feed.xml" }
}

fn version(id: Iri, at: Time, published: Time = 0) -> Change {
  Change { id, at, content: Content { title: "Post", published } }
}

fn check_both_kinds(header: Header, changes: [Change]) {
  updated = changes[changes.size - 1].at
  page = Parsed { header, updated, changes, previous: "old.xml" }
  current = atom.current_page(header, updated, changes, page.previous)
  archive = atom.archive_page(header, "new.xml", changes, page.previous)
  expect current_page(current) == page and archive_page("new.xml", archive) == page
  expect current_page(archive) is none and archive_page("new.xml", current) is none
  expect archive_page("other.xml", archive) is none
}

fn check_text(text: XmlText) {
  link: Iri? = each(none, some(Iri("https://example.com/?a&lt;")))
  content = Content {
    title: text,
    published: 0,
    link,
    summary: text,
    body: CheckedBody { kind: each(:text, :html), text },
    authors: ["{text}b", "a{text}"],
    categories: ["a{text}", "b{text}"],
  }

  check_both_kinds(Header { ..header(), title: text, subtitle: text, author: "a{text}", link }, [
    Change { id: "urn:a&amp;", at: 1 },
    Change { id: "urn:b&amp;", at: 1, content },
  ])
}

test "awkward text reads back from every field" {
  check_text(each("", " ", "\n  </entry>\n", "&amp;lt;&#9;", "\t\"/>", "</content>]]>", "雪"))
}

test "any text reads back from every field" (text: XmlText) { check_text(text) }

test "notices go back among the entries by time, and first of those with the same time" {
  check_both_kinds(header(), [
    version("urn:f", 1),
    Change { id: "urn:d", at: 2 },
    Change { id: "urn:e", at: 2 },
    version("urn:c", 2, published: -1),
    version("urn:a", 2),
    version("urn:b", 2),
    Change { id: "urn:0", at: 3 },
  ])
}

test "the first and last times read back" {
  at: Time = each(-62_167_219_200, -1, 253_402_300_799)
  check_both_kinds(header(), [Change { id: "urn:1", at }, version("urn:2", at, published: at)])
}

test "a page isn't read if a run would have refused or tidied one of its fields" {
  plain = Content { title: "Post", published: 0 }
  (written, content) = each(
    (Header { ..header(), author: "" }, plain),
    (Header { ..header(), folder: "ftp://example.com/" }, plain),
    (Header { ..header(), folder: "https://example.com/?a/" }, plain),
    (header(), Content { ..plain, authors: [""] }),
    (header(), Content { ..plain, categories: [""] }),
    (header(), Content { ..plain, categories: ["b", "a"] }),
    (header(), Content { ..plain, categories: ["a", "a"] }),
  )

  xml = atom.current_page(written, 0, [Change { id: "urn:1", at: 0, content }], none)
  expect current_page(xml) is none
}

test "a page isn't read if it's spelled another way, even one that means the same" {
  (part, other) = each(
    ("Post", "P&#111;st"),
    ("Post", "&quot;"),
    ("Post", ">"),
    ("Post", "\r"),
    ("00Z", "00+00:00"),
    ("00Z", "00.0Z"),
    ("  <entry>", "<entry>"),
    ("<?xml", "\u{feff}<?xml"),
    ("</feed>\n", "</feed>"),
    ("</feed>\n", "</feed>\n\n"),
    ("{any_folder}old.xml", "old.xml"),
    ("{any_folder}old.xml", "https://example.org/old.xml"),
  )

  xml = atom.current_page(header(), 0, [version("urn:1", 0)], "old.xml")
  expect current_page(xml) is not none and current_page(xml.replace(part, other)) is none
}

test "a page isn't read if its entries are out of order" {
  older = each(version("urn:3", 0), version("urn:3", 1, published: -1), version("urn:1", 1))
  expect current_page(atom.current_page(header(), 1, [version("urn:2", 1), older], none)) is none
}

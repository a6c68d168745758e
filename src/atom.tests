import ./entry { CheckedBody }

fn header() -> Header {
  Header {
    id: "urn:news",
    title: "Q&A",
    author: "Ann",
    subtitle: "<new>",
    link: "https://example.com/?a&b",
    folder: "https://example.com/news/",
    file_name: "feed.xml",
  }
}

test "a page has its header, then its removals, and then its entries from the newest" {
  full = Content {
    title: "1 < 2",
    published: 60,
    link: "https://example.com/2",
    summary: "]]>",
    body: CheckedBody { kind: :html, text: "<p>&amp;</p>" },
    authors: ["Bo", "Cy"],
    categories: ["a \"b\"\n\tc"],
  }

  changes = [
    Change { id: "urn:1", at: 1, content: Content { title: "Bare", published: 0 } },
    Change { id: "urn:a&b", at: 2 },
    Change { id: "urn:2", at: 61, content: full },
  ]

  expect current_page(header(), 62, changes, "old.xml") == """
    <?xml version="1.0" encoding="utf-8"?>
    <feed xmlns="http://www.w3.org/2005/Atom" xmlns:at="http://purl.org/atompub/tombstones/1.0">
      <id>urn:news</id>
      <title>Q&amp;A</title>
      <subtitle>&lt;new&gt;</subtitle>
      <updated>1970-01-01T00:01:02Z</updated>
      <author><name>Ann</name></author>
      <link rel="alternate" href="https://example.com/?a&amp;b"/>
      <link rel="self" href="https://example.com/news/feed.xml"/>
      <link rel="prev-archive" href="https://example.com/news/old.xml"/>
      <at:deleted-entry ref="urn:a&amp;b" when="1970-01-01T00:00:02Z"/>
      <entry>
        <id>urn:2</id>
        <title>1 &lt; 2</title>
        <published>1970-01-01T00:01:00Z</published>
        <updated>1970-01-01T00:01:01Z</updated>
        <link rel="alternate" href="https://example.com/2"/>
        <author><name>Bo</name></author>
        <author><name>Cy</name></author>
        <category term="a &quot;b&quot;&#10;&#9;c"/>
        <summary>]]&gt;</summary>
        <content type="html" xml:base="https://example.com/2">&lt;p&gt;&amp;amp;&lt;/p&gt;</content>
      </entry>
      <entry>
        <id>urn:1</id>
        <title>Bare</title>
        <published>1970-01-01T00:00:00Z</published>
        <updated>1970-01-01T00:00:01Z</updated>
        <content type="text"/>
      </entry>
    </feed>

    """
}

test "an archive page says that it's one, and has relative links" {
  plain = Header { ..header(), subtitle: none, link: none }
  changes = [Change { id: "urn:1", at: 1 }, Change { id: "urn:2", at: 2 }]
  expect archive_page(plain, "new.xml", changes, "old.xml") == """
    <?xml version="1.0" encoding="utf-8"?>
    <feed xmlns="http://www.w3.org/2005/Atom" xmlns:at="http://purl.org/atompub/tombstones/1.0">
      <id>urn:news</id>
      <title>Q&amp;A</title>
      <updated>1970-01-01T00:00:02Z</updated>
      <author><name>Ann</name></author>
      <fh:archive xmlns:fh="http://purl.org/syndication/history/1.0"/>
      <link rel="self" href="new.xml"/>
      <link rel="current" href="feed.xml"/>
      <link rel="prev-archive" href="old.xml"/>
      <at:deleted-entry ref="urn:2" when="1970-01-01T00:00:02Z"/>
      <at:deleted-entry ref="urn:1" when="1970-01-01T00:00:01Z"/>
    </feed>

    """
}

test "an entry with a link and no body has no content, so that readers show its summary" {
  var out = ""
  write_body(edit out, Content { title: "", published: 0, link: "https://example.com/1" })
  expect out == ""
}

test "no text can add markup to a page" (
  header: Header,
  changes: List<Change>,
  text: values.XmlText,
) {
  markup = [text, "x"].map(filler => {
    content = Content {
      title: filler,
      published: 0,
      summary: filler,
      body: CheckedBody { kind: :text, text: filler },
      authors: [filler],
      categories: [filler],
    }

    filled = Header { ..header, title: filler, subtitle: filler, author: filler }
    page = current_page(filled, 0, changes + [Change { id: "urn:1", at: 0, content }], none)
    page.bytes.filter(byte => byte == '<' or byte == '>')
  })

  expect markup[0] == markup[1]
}

// An entry as a site gives it, and the checked form in which it's compared and kept.

import ./values {
  InvalidField, Iri, Time, XmlText, is_valid_iri, is_valid_name, is_valid_text, is_valid_time, trim,
  with_line_feeds,
}

pub type Body = text(Text) | html(Text)

pub data Entry {
  // An absolute URI that stays the same through every edit, such as "tag:example.com,2027:news/12".
  id: Text,
  title: Text,
  published: Moment,
  // The entry's page on the web, as an absolute URL.
  link: Text? = none,
  summary: Text? = none,
  body: Body? = none,
  // Without any, readers show the feed's author.
  authors: List<Text> = [],
  categories: List<Text> = [],
}

pub type BodyKind = text | html

pub data CheckedBody { kind: BodyKind, text: XmlText }

// All that a reader sees of an entry, apart from its id and updated time. An entry has really
// changed exactly when this has, once it's trimmed.
pub data Content {
  title: XmlText,
  published: Time,
  link: Iri? = none,
  summary: XmlText? = none,
  body: CheckedBody? = none,
  authors: List<XmlText> = [],
  categories: List<XmlText> = [],
}

pub fn content_of(entry: Entry) -> Content fails InvalidField {
  claim succeeds == has_valid_content(entry)
  claim if succeeds { is_content_of(result, entry) }
  claim if succeeds { is_tidy(result) }

  untrimmed_content_of(Entry {
    ..entry,
    title: trim(entry.title),
    authors: entry.authors.map(name => Text(trim(name))),
    categories: entry.categories.map(name => Text(trim(name))),
  })
}

// Earlier versions didn't trim, so this is the content that records and served pages may have.
pub fn untrimmed_content_of(entry: Entry) -> Content fails InvalidField {
  // Sites often keep categories in a set, whose order can differ from one run to the next.
  var categories = entry.categories.map(name => values.checked_name("category", name))
  categories.sort()
  categories.dedup()

  Content {
    title: values.checked_text("title", entry.title),
    published: values.checked_time("published", entry.published),
    link: entry.link.map(link => values.checked_iri("link", link)),
    summary: entry.summary.map(summary => values.checked_text("summary", summary)),
    body: entry.body.map(checked_body),
    authors: entry.authors.map(name => values.checked_name("author", name)),
    categories,
  }
}

fn checked_body(body: Body) -> CheckedBody fails InvalidField {
  match body {
    :text(text) => CheckedBody { kind: :text, text: values.checked_text("body", text) }
    :html(html) => CheckedBody { kind: :html, text: values.checked_text("body", html) }
  }
}

// What content that an earlier version kept counts as today.
pub fn Content.trimmed(self) -> Content {
  var categories = nonblank(@categories).map(name => XmlText(trim(name)))
  categories.sort()
  categories.dedup()

  authors = nonblank(@authors).map(name => XmlText(trim(name)))
  Content { ..self, title: trim(@title), authors, categories }
}

fn nonblank(names: [XmlText]) -> List<XmlText> { names.filter(name => not trim(name).is_empty()) }

// The entry as a site would give it. A name that's only white space is left out, since a run would
// refuse it.
pub fn entry_of(id: Str, content: Content) -> Entry {
  claim result.id == id
  claim if is_tidy(content) { has_valid_content(result) and is_content_of(content, result) }

  Entry {
    id,
    title: content.title,
    published: Moment.from_seconds(content.published),
    link: content.link.map(link => Text(link)),
    summary: content.summary.map(summary => Text(summary)),
    body: content.body.map(body_of),
    authors: nonblank(content.authors).map(name => Text(name)),
    categories: nonblank(content.categories).map(name => Text(name)),
  }
}

fn body_of(body: CheckedBody) -> Body {
  match body.kind {
    :text => :text(body.text)
    :html => :html(body.text)
  }
}

pub spec fn has_valid_content(entry: Entry) -> Bool {
  opaque
  is_valid_text(entry.title)
    and is_valid_time(entry.published)
    and (if entry.link is some(link) { is_valid_iri(link) })
    and (if entry.summary is some(summary) { is_valid_text(summary) })
    and (if entry.body is some(:text(text) | :html(text)) { is_valid_text(text) })
    and (every name in entry.authors { is_valid_name(name) })
    and (every name in entry.categories { is_valid_name(name) })
}

// Each field is as the site gave it, apart from line ends, fractions of a second, and the order and
// repetition of categories.
pub spec fn is_content_of(content: Content, entry: Entry) -> Bool {
  opaque
  content.title == with_line_feeds(entry.title)
    and content.published == entry.published.seconds()
    and values.is_same_link(content.link, entry.link)
    and values.is_same_text(content.summary, entry.summary)
    and is_same_body(content.body, entry.body)
    and content.authors.size == entry.authors.size
    and (every i, name in entry.authors { content.authors[i] == with_line_feeds(name) })
    and are_same_categories(content.categories, entry.categories)
}

// What holds of all content that a run accepts, beyond what its type says.
pub spec fn is_tidy(content: Content) -> Bool {
  opaque
  (every name in content.authors { not name.is_empty() })
    and (every name in content.categories { not name.is_empty() })
    and (every i in 1..content.categories.size {
      content.categories[i - 1] < content.categories[i]
    })
}

spec fn is_same_body(kept: CheckedBody?, given: Body?) -> Bool {
  match given {
    none => kept is none
    some(:text(text)) =>
      kept is some(body) and body.kind is :text and body.text == with_line_feeds(text)
    some(:html(html)) =>
      kept is some(body) and body.kind is :html and body.text == with_line_feeds(html)
  }
}

spec fn are_same_categories(kept: [XmlText], given: [Text]) -> Bool {
  (every i in 1..kept.size { kept[i - 1] < kept[i] })
    and (every name in given {
      any category in kept { category == with_line_feeds(name) }
    })
    and (every category in kept {
      any name in given { category == with_line_feeds(name) }
    })
}

// An entry as a site gives it, and the checked form in which it's compared and kept.

part proofs/entry

import ./values {
  InvalidField, Iri, Time, XmlText, has_bare_ends, is_valid_iri, is_valid_name, is_valid_text,
  is_valid_time, trim, trimmed, with_line_feeds,
}

pub type Body = text(Text) | html(Text)

// White space is trimmed from both ends of the title, and of each author and category.
pub data Entry {
  // An absolute URI that stays the same through every edit, such as "tag:example.com,2027:news/12".
  id: Text,
  title: Text,
  published: Moment,
  // The entry's page on the web, as an absolute URL.
  link: Text? = none,
  summary: Text? = none,
  body: Body? = none,
  // Without any, readers show the feed's author.
  authors: List<Text> = [],
  categories: List<Text> = [],
}

pub type BodyKind = text | html

pub data CheckedBody { kind: BodyKind, text: XmlText }

// All that a reader sees of an entry, apart from its id and updated time. An entry has really
// changed exactly when this has, once it's trimmed.
pub data Content {
  title: XmlText,
  published: Time,
  link: Iri? = none,
  summary: XmlText? = none,
  body: CheckedBody? = none,
  authors: List<XmlText> = [],
  categories: List<XmlText> = [],
}

pub fn content_of(entry: Entry) -> Content fails InvalidField {
  claim succeeds == is_publishable(entry)
  claim if succeeds { is_content_of(result, entry) }
  claim if succeeds { has_checked_names(result) and is_trimmed(result) }

  prove every text: Text { has_bare_ends(with_line_feeds(trimmed(text))) } by {
    values.line_feeds_keep_bare_ends(trimmed(text))
  }

  checked_fields(Entry {
    ..entry,
    title: trim(entry.title),
    authors: entry.authors.map(name => Text(trim(name))),
    categories: entry.categories.map(name => Text(trim(name))),
  })
}

// This doesn't trim, so it also suits an entry that's read from a served page.
pub fn checked_fields(entry: Entry) -> Content fails InvalidField {
  claim succeeds == has_valid_fields(entry)
  claim if succeeds { has_checked_fields_of(result, entry) }
  claim if succeeds { has_checked_names(result) }

  categories = checked_categories(entry.categories)

  Content {
    title: values.checked_text("title", entry.title),
    published: values.checked_time("published", entry.published),
    link: entry.link.map(link => values.checked_iri("link", link)),
    summary: entry.summary.map(summary => values.checked_text("summary", summary)),
    body: entry.body.map(checked_body),
    authors: entry.authors.map(name => values.checked_name("author", name)),
    categories,
  }
}

fn checked_categories(names: [Text]) -> List<XmlText> fails InvalidField {
  claim succeeds == every name in names { is_valid_name(name) }
  claim if succeeds {
    are_same_categories(result, names, text => with_line_feeds(text))
  }

  claim if succeeds {
    every name in result { not name.is_empty() }
  }

  sorted_once_each(names.map(name => values.checked_name("category", name)))
}

// Sites often keep categories in a set, whose order can differ from one run to the next.
fn sorted_once_each(take categories: List<XmlText>) -> List<XmlText> {
  claim is_ascending(result)
  claim every name in result { (old categories).has(name) }
  claim every name in old categories { result.has(name) }
  claim if is_ascending(old categories) { result == old categories }

  categories.sort()
  proof dedup_keeps_ascending(categories)
  categories.dedup()
  categories
}

fn checked_body(body: Body) -> CheckedBody fails InvalidField {
  match body {
    :text(text) => CheckedBody { kind: :text, text: values.checked_text("body", text) }
    :html(html) => CheckedBody { kind: :html, text: values.checked_text("body", html) }
  }
}

// What content that an earlier version kept counts as today.
pub fn Content.trimmed(self) -> Content {
  claim if has_checked_names(self) and has_nothing_to_trim(self) { result == self }
  claim is_trimming_of(result, self)

  Content {
    ..self,
    title: trim_kept(@title),
    authors: nonblank(@authors).map(trim_kept),
    categories: sorted_once_each(nonblank(@categories).map(trim_kept)),
  }
}

// allow(slow-guard): copying the text goes through it anyway.
fn trim_kept(text: XmlText) -> XmlText { trim(text) }

fn nonblank(names: [XmlText]) -> List<XmlText> {
  claim result == nonblank_of(names)

  names.filter(name => not trim(name).is_empty())
}

// The entry as a site would give it. A name that's only white space is left out, since a run would
// refuse it.
pub fn entry_of(id: Str, content: Content) -> Entry {
  claim result.id == id
  claim is_entry_of(result, content)
  claim is_content_of(as_trimmed(content), result) by {
    entry_gives_trimmed_content(result, content, as_trimmed(content))
  }

  claim if has_checked_names(content) { is_publishable(result) }

  Entry {
    id,
    title: content.title,
    published: Moment.from_seconds(content.published),
    link: content.link.map(link => Text(link)),
    summary: content.summary.map(summary => Text(summary)),
    body: content.body.map(body_of),
    authors: nonblank(content.authors).map(name => Text(name)),
    categories: nonblank(content.categories).map(name => Text(name)),
  }
}

fn body_of(body: CheckedBody) -> Body {
  match body.kind {
    :text => :text(body.text)
    :html => :html(body.text)
  }
}

pub spec fn is_publishable(entry: Entry) -> Bool {
  opaque
  has_valid_fields(entry)
    and (every name in entry.authors { not trimmed(name).is_empty() })
    and (every name in entry.categories { not trimmed(name).is_empty() })
}

spec fn has_valid_fields(entry: Entry) -> Bool {
  opaque
  is_valid_text(entry.title)
    and is_valid_time(entry.published)
    and (if entry.link is some(link) { is_valid_iri(link) })
    and (if entry.summary is some(summary) { is_valid_text(summary) })
    and (if entry.body is some(:text(text) | :html(text)) { is_valid_text(text) })
    and (every name in entry.authors { is_valid_name(name) })
    and (every name in entry.categories { is_valid_name(name) })
}

// Each field is as the site gave it, apart from trimming, line ends, fractions of a second, and the
// order and repetition of categories.
pub spec fn is_content_of(content: Content, entry: Entry) -> Bool {
  opaque
  has_fields_of(content, entry, text => with_line_feeds(trimmed(text)))
}

spec fn has_checked_fields_of(content: Content, entry: Entry) -> Bool {
  opaque
  has_fields_of(content, entry, text => with_line_feeds(text))
}

// `kept_as` says what becomes of a title, an author or a category.
spec fn has_fields_of(content: Content, entry: Entry, kept_as: fn([u8]) -> [u8]) -> Bool {
  content.title == kept_as(entry.title)
    and content.published == entry.published.seconds()
    and values.is_same_link(content.link, entry.link)
    and values.is_same_text(content.summary, entry.summary)
    and is_same_body(content.body, entry.body)
    and content.authors.size == entry.authors.size
    and (every i, name in entry.authors { content.authors[i] == kept_as(name) })
    and are_same_categories(content.categories, entry.categories, kept_as)
}

// The entry has each field as it's kept, apart from any name that's only white space.
pub spec fn is_entry_of(entry: Entry, content: Content) -> Bool {
  opaque
  entry.title == content.title
    and entry.published.seconds() == content.published
    and values.is_same_link(content.link, entry.link)
    and values.is_same_text(content.summary, entry.summary)
    and is_same_body(content.body, entry.body)
    and are_nonblank_of(entry.authors, content.authors)
    and are_nonblank_of(entry.categories, content.categories)
}

spec fn are_nonblank_of(given: [Text], kept: [XmlText]) -> Bool {
  names = nonblank_of(kept)
  given.size == names.size and every i, name in names { given[i] == name }
}

// The title, authors and categories are trimmed, and a name that this empties is dropped.
spec fn is_trimming_of(content: Content, kept: Content) -> Bool {
  authors = nonblank_of(kept.authors)
  content == Content {
    ..kept,
    title: content.title,
    authors: content.authors,
    categories: content.categories,
  }
    and content.title == trimmed(kept.title)
    and content.authors.size == authors.size
    and (every i, name in authors { content.authors[i] == trimmed(name) })
    and is_ascending(content.categories)
    and (every name in nonblank_of(kept.categories) {
      any category in content.categories { category == trimmed(name) }
    })
    and (every category in content.categories {
      any name in nonblank_of(kept.categories) { category == trimmed(name) }
    })
}

spec fn nonblank_of(names: [XmlText]) -> [XmlText] {
  names.filter(name => not trimmed(name).is_empty())
}

pub spec fn as_trimmed(content: Content) -> Content {
  opaque

  claim is_trimming_of(result, content)

  content.trimmed()
}

pub spec fn is_trimmed(content: Content) -> Bool { as_trimmed(content) == content }

spec fn has_nothing_to_trim(content: Content) -> Bool {
  has_bare_ends(content.title)
    and (every name in content.authors { has_bare_ends(name) })
    and (every name in content.categories { has_bare_ends(name) })
}

// No author or category is empty, and the categories are sorted, with no repeats. This allows white
// space at their ends, so it holds of what every version of this package has written.
pub spec fn has_checked_names(content: Content) -> Bool {
  opaque
  (every name in content.authors { not name.is_empty() })
    and (every name in content.categories { not name.is_empty() })
    and is_ascending(content.categories)
}

spec fn is_ascending(names: [XmlText]) -> Bool {
  every i in 1..names.size { names[i - 1] < names[i] }
}

spec fn is_same_body(kept: CheckedBody?, given: Body?) -> Bool {
  match given {
    none => kept is none
    some(:text(text)) =>
      kept is some(body) and body.kind is :text and body.text == with_line_feeds(text)
    some(:html(html)) =>
      kept is some(body) and body.kind is :html and body.text == with_line_feeds(html)
  }
}

spec fn are_same_categories(kept: [XmlText], given: [Text], kept_as: fn([u8]) -> [u8]) -> Bool {
  is_ascending(kept)
    and (every name in given {
      any category in kept { category == kept_as(name) }
    })
    and (every category in kept {
      any name in given { category == kept_as(name) }
    })
}

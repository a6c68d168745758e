// An entry as a site gives it, and the checked form in which it's compared and kept.

part specs/entry, proofs/entry

import ./values {
  InvalidField, Iri, Time, XmlText, has_bare_ends, is_valid_iri, is_valid_name, is_valid_text,
  is_valid_time, trim, trimmed, with_line_feeds,
}

pub type Body = text(Text) | html(Text)

// White space is trimmed from both ends of the title, and of each author and category.
pub data Entry {
  // An absolute URI that stays the same through every edit, such as "tag:example.com,2027:news/12".
  id: Text,
  title: Text,
  published: Moment,
  // The entry's page on the web, as an absolute URL.
  link: Text? = none,
  summary: Text? = none,
  body: Body? = none,
  // Without any, readers show the feed's author.
  authors: List<Text> = [],
  categories: List<Text> = [],
}

pub type BodyKind = text | html

pub data CheckedBody { kind: BodyKind, text: XmlText }

// All that a reader sees of an entry, apart from its id and updated time. An entry has really
// changed exactly when this has, once it's trimmed.
pub data Content {
  title: XmlText,
  published: Time,
  link: Iri? = none,
  summary: XmlText? = none,
  body: CheckedBody? = none,
  authors: List<XmlText> = [],
  categories: List<XmlText> = [],
}

// Trims a site's entry, and then checks it.
pub fn content_of(entry: Entry) -> Content fails InvalidField {
  claim succeeds == is_publishable(entry)
  claim if succeeds { is_content_of(result, entry) }
  claim if succeeds { is_trimmed(result) }

  prove every text: Text { has_bare_ends(with_line_feeds(trimmed(text))) } by {
    values.line_feeds_keep_bare_ends(trimmed(text))
  }

  checked_fields(Entry {
    ..entry,
    title: trim(entry.title),
    authors: entry.authors.map(name => Text(trim(name))),
    categories: entry.categories.map(name => Text(trim(name))),
  })
}

// This doesn't trim, so it also suits an entry that's read from a served page.
pub fn checked_fields(entry: Entry) -> Content fails InvalidField {
  claim succeeds == has_valid_fields(entry)
  claim if succeeds { has_checked_fields_of(result, entry) }
  claim if succeeds { has_checked_names(result) }

  categories = checked_categories(entry.categories)

  Content {
    title: values.checked_text("title", entry.title),
    published: values.checked_time("published", entry.published),
    link: entry.link.map(link => values.checked_iri("link", link)),
    summary: entry.summary.map(summary => values.checked_text("summary", summary)),
    body: entry.body.map(checked_body),
    authors: entry.authors.map(name => values.checked_name("author", name)),
    categories,
  }
}

fn checked_categories(names: [Text]) -> List<XmlText> fails InvalidField {
  claim succeeds == every name in names { is_valid_name(name) }
  claim if succeeds {
    are_same_categories(result, names, text => with_line_feeds(text))
  }

  claim if succeeds {
    every name in result { not name.is_empty() }
  }

  sorted_once_each(names.map(name => values.checked_name("category", name)))
}

// Sites often keep categories in a set, whose order can differ from one run to the next.
pub fn sorted_once_each(take categories: List<XmlText>) -> List<XmlText> {
  claim is_ascending(result)
  claim every name in result { (old categories).has(name) }
  claim every name in old categories { result.has(name) }
  claim if is_ascending(old categories) { result == old categories }

  categories.sort()
  proof dedup_keeps_ascending(categories)
  categories.dedup()
  categories
}

fn checked_body(body: Body) -> CheckedBody fails InvalidField {
  match body {
    :text(text) => CheckedBody { kind: :text, text: values.checked_text("body", text) }
    :html(html) => CheckedBody { kind: :html, text: values.checked_text("body", html) }
  }
}

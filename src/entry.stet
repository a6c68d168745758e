// An entry as a site gives it, and the checked form in which it's compared and kept.

import ./values { InvalidField, Iri, Time, XmlText }

pub type Body = text(Text) | html(Text)

pub data Entry {
  // An absolute URI that stays the same through every edit, such as "tag:example.com,2027:news/12".
  id: Text,
  title: Text,
  published: Moment,
  // The entry's page on the web, as an absolute URL.
  link: Text? = none,
  summary: Text? = none,
  body: Body? = none,
  // Without any, readers show the feed's author.
  authors: List<Text> = [],
  categories: List<Text> = [],
}

pub type BodyKind = text | html

pub data CheckedBody { kind: BodyKind, text: XmlText }

// All that a reader sees of an entry, apart from its id and updated time. An entry has really
// changed exactly when this has.
pub data Content {
  title: XmlText,
  published: Time,
  link: Iri? = none,
  summary: XmlText? = none,
  body: CheckedBody? = none,
  authors: List<XmlText> = [],
  categories: List<XmlText> = [],
}

pub fn content_of(entry: Entry) -> Content fails InvalidField {
  // Sites often keep categories in a set, whose order can differ from one run to the next.
  var categories = entry.categories.map(name => values.checked_name("category", name))
  categories.sort()
  categories.dedup()

  Content {
    title: values.checked_text("title", entry.title),
    published: values.checked_time("published", entry.published),
    link: entry.link.map(link => values.checked_iri("link", link)),
    summary: entry.summary.map(summary => values.checked_text("summary", summary)),
    body: entry.body.map(checked_body),
    authors: entry.authors.map(name => values.checked_name("author", name)),
    categories,
  }
}

fn checked_body(body: Body) -> CheckedBody fails InvalidField {
  match body {
    :text(text) => CheckedBody { kind: :text, text: values.checked_text("body", text) }
    :html(html) => CheckedBody { kind: :html, text: values.checked_text("body", html) }
  }
}

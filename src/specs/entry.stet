// The terms in which entry.stet states its claims. Nothing here is built.

part of entry

// A site's entry is accepted: its fields are valid, and trimming empties none of its names.
pub spec fn is_publishable(entry: Entry) -> Bool {
  opaque
  has_valid_fields(entry)
    and (every name in entry.authors { not trimmed(name).is_empty() })
    and (every name in entry.categories { not trimmed(name).is_empty() })
}

spec fn has_valid_fields(entry: Entry) -> Bool {
  opaque
  is_valid_text(entry.title)
    and is_valid_time(entry.published)
    and (if entry.link is some(link) { is_valid_iri(link) })
    and (if entry.summary is some(summary) { is_valid_text(summary) })
    and (if entry.body is some(:text(text) | :html(text)) { is_valid_text(text) })
    and (every name in entry.authors { is_valid_name(name) })
    and (every name in entry.categories { is_valid_name(name) })
}

// Each field is as the site gave it, apart from trimming, line ends, fractions of a second, and the
// order and repetition of categories.
pub spec fn is_content_of(content: Content, entry: Entry) -> Bool {
  opaque
  has_fields_of(content, entry, text => with_line_feeds(trimmed(text)))
}

// The same, but with nothing trimmed.
spec fn has_checked_fields_of(content: Content, entry: Entry) -> Bool {
  opaque
  has_fields_of(content, entry, text => with_line_feeds(text))
}

// `kept_as` says what becomes of a title, an author or a category.
spec fn has_fields_of(content: Content, entry: Entry, kept_as: fn([u8]) -> [u8]) -> Bool {
  content.title == kept_as(entry.title)
    and content.published == entry.published.seconds()
    and values.is_same_link(content.link, entry.link)
    and values.is_same_text(content.summary, entry.summary)
    and is_same_body(content.body, entry.body)
    and content.authors.size == entry.authors.size
    and (every i, name in entry.authors { content.authors[i] == kept_as(name) })
    and are_same_categories(content.categories, entry.categories, kept_as)
}

pub spec fn is_same_body(kept: CheckedBody?, given: Body?) -> Bool {
  match given {
    none => kept is none
    some(:text(text)) =>
      kept is some(body) and body.kind is :text and body.text == with_line_feeds(text)
    some(:html(html)) =>
      kept is some(body) and body.kind is :html and body.text == with_line_feeds(html)
  }
}

spec fn are_same_categories(kept: [XmlText], given: [Text], kept_as: fn([u8]) -> [u8]) -> Bool {
  is_ascending(kept)
    and (every name in given {
      any category in kept { category == kept_as(name) }
    })
    and (every category in kept {
      any name in given { category == kept_as(name) }
    })
}

// It's as a run leaves an entry that it adds or edits.
pub spec fn is_trimmed(content: Content) -> Bool {
  opaque
  has_checked_names(content)
    and has_bare_ends(content.title)
    and (every name in content.authors { has_bare_ends(name) })
    and (every name in content.categories { has_bare_ends(name) })
}

// No author or category is empty, and the categories are sorted, with no repeats. This allows white
// space at their ends, so it holds of what every version of this package has written.
pub spec fn has_checked_names(content: Content) -> Bool {
  opaque
  (every name in content.authors { not name.is_empty() })
    and (every name in content.categories { not name.is_empty() })
    and is_ascending(content.categories)
}

pub spec fn is_ascending(names: [XmlText]) -> Bool {
  every i in 1..names.size { names[i - 1] < names[i] }
}

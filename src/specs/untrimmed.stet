// The terms in which untrimmed.stet states its claims. Nothing here is built.

part of untrimmed

// This is `trim_content`, which proofs then know only by these claims.
pub spec fn as_trimmed(content: Content) -> Content {
  opaque

  claim is_trimming_of(result, content)
  claim if is_trimmed(content) { result == content }

  trim_content(content)
}

// The title, authors and categories are trimmed, and a name that this empties is dropped.
spec fn is_trimming_of(content: Content, kept: Content) -> Bool {
  authors = nonblank_of(kept.authors)
  content == Content {
    ..kept,
    title: content.title,
    authors: content.authors,
    categories: content.categories,
  }
    and content.title == trimmed(kept.title)
    and content.authors.size == authors.size
    and (every i, name in authors { content.authors[i] == trimmed(name) })
    and is_ascending(content.categories)
    and (every name in nonblank_of(kept.categories) {
      any category in content.categories { category == trimmed(name) }
    })
    and (every category in content.categories {
      any name in nonblank_of(kept.categories) { category == trimmed(name) }
    })
}

// The entry has each field as it's kept, apart from any name that's only white space.
pub spec fn is_entry_of(entry: Entry, content: Content) -> Bool {
  opaque
  entry.title == content.title
    and entry.published.seconds() == content.published
    and values.is_same_link(content.link, entry.link)
    and values.is_same_text(content.summary, entry.summary)
    and is_same_body(content.body, entry.body)
    and are_nonblank_of(entry.authors, content.authors)
    and are_nonblank_of(entry.categories, content.categories)
}

spec fn are_nonblank_of(given: [Text], kept: [XmlText]) -> Bool {
  names = nonblank_of(kept)
  given.size == names.size and every i, name in names { given[i] == name }
}

spec fn nonblank_of(names: [XmlText]) -> [XmlText] {
  names.filter(name => not trimmed(name).is_empty())
}

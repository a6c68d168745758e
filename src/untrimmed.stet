// The allowance for content that an earlier version kept without trimming it. Such content stays as
// it was written, so this is how it's compared with a site's entry, and handed back as one.

part specs/untrimmed, proofs/untrimmed

import ./entry {
  Body, CheckedBody, Content, Entry, has_checked_names, is_ascending, is_content_of, is_publishable,
  is_same_body, is_trimmed, sorted_once_each,
}
import ./values { XmlText, trim, trimmed, with_line_feeds }

// Whether a site still wants what's kept. Losing white space that's now trimmed isn't an edit.
pub fn counts_as(kept: Content?, wanted: read Content?) -> Bool {
  claim if wanted.map(as_trimmed) == wanted { result == (kept.map(as_trimmed) == wanted) }

  kept == wanted or (kept is some(content) and trim_content(content) == wanted)
}

// What content that an earlier version kept counts as today.
fn trim_content(kept: Content) -> Content {
  claim if is_trimmed(kept) { result == kept }
  claim is_trimming_of(result, kept)

  Content {
    ..kept,
    title: trim_text(kept.title),
    authors: nonblank(kept.authors).map(trim_text),
    categories: sorted_once_each(nonblank(kept.categories).map(trim_text)),
  }
}

// allow(slow-guard): copying the text goes through it anyway.
fn trim_text(text: XmlText) -> XmlText { trim(text) }

fn nonblank(names: [XmlText]) -> List<XmlText> {
  claim result == nonblank_of(names)

  names.filter(name => not trim(name).is_empty())
}

// The entry as a site would give it. A name that's only white space is left out, since a run would
// refuse it.
pub fn entry_of(id: Str, content: Content) -> Entry {
  claim result.id == id
  claim is_entry_of(result, content)
  claim is_content_of(as_trimmed(content), result) by {
    entry_gives_trimmed_content(result, content, as_trimmed(content))
  }

  claim if has_checked_names(content) { is_publishable(result) }

  Entry {
    id,
    title: content.title,
    published: Moment.from_seconds(content.published),
    link: content.link.map(link => Text(link)),
    summary: content.summary.map(summary => Text(summary)),
    body: content.body.map(body_of),
    authors: nonblank(content.authors).map(name => Text(name)),
    categories: nonblank(content.categories).map(name => Text(name)),
  }
}

fn body_of(body: CheckedBody) -> Body {
  match body.kind {
    :text => :text(body.text)
    :html => :html(body.text)
  }
}

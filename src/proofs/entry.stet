// Lemmas on trimming content that's already kept.

part of entry

proof fn dedup_keeps_ascending(names: [XmlText]) {
  decreases names.size
  claim if is_ascending(names) { names.deduped() == names }

  if names.size > 0 { dedup_keeps_ascending(names[..names.size - 1]) }
}

proof fn entry_gives_trimmed_content(entry: Entry, kept: Content, content: Content) {
  require is_entry_of(entry, kept), is_trimming_of(content, kept)
  claim is_content_of(content, entry)

  prove every text: XmlText { with_line_feeds(trimmed(text)) == trimmed(text) }
}

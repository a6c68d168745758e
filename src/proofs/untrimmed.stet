// An entry that's handed back gives the kept content again, once both are trimmed.

part of untrimmed

proof fn entry_gives_trimmed_content(entry: Entry, kept: Content, content: Content) {
  require is_entry_of(entry, kept), is_trimming_of(content, kept)
  claim is_content_of(content, entry)

  prove every text: XmlText { with_line_feeds(trimmed(text)) == trimmed(text) }
}

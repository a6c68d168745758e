// Lemmas on what a search of a page finds: its label, its link and its changes.

part of markup

// No tag has an "h" for its second character, as "<fh:archive" does, or would if more were added.
pub spec fn has_no_label(xml: [u8]) -> Bool {
  opaque
  every at, byte in xml { byte != '<' or (at + 2 < xml.size and xml[at + 2] != 'h') }
}

proof fn join_has_no_label(left: [u8], right: [u8]) {
  about has_no_label(left + right)
  claim if has_no_label(left) and has_no_label(right) { has_no_label(left + right) }
}

proof fn text_has_no_label(start: [u8], text: [u8], end: [u8]) {
  require has_no_label(start), has_no_label(end), not text.has('<')
  claim has_no_label(start + text + end)
}

proof fn lines_have_no_label(text: [u8]) {
  claim has_no_label(line("  ", element("id", text)))
  claim has_no_label(line("  ", element("title", text)))
  claim has_no_label(line("  ", element("subtitle", text)))
  claim has_no_label(author("  ", text))
  claim has_no_label(link("  ", "alternate", text))

  escaping.text_reads_back(text)
  escaping.value_reads_back(text)
  text_has_no_label("  <id>", escaped(text), "</id>\n")
  text_has_no_label("  <title>", escaped(text), "</title>\n")
  text_has_no_label("  <subtitle>", escaped(text), "</subtitle>\n")
  text_has_no_label("  <author><name>", escaped(text), "</name></author>\n")
  text_has_no_label(`  <link rel="alternate" href="`, escaped_value(text), "\"/>\n")
}

proof fn description_has_no_label(header: Header, updated: Time) {
  claim has_no_label(description(header, updated))

  lines_have_no_label(header.id)
  lines_have_no_label(header.title)
  lines_have_no_label(header.author)
  if header.subtitle is some(text) { lines_have_no_label(text) }
  if header.link is some(address) { lines_have_no_label(address) }
}

// A site's own text can't be taken for a page's label.
pub proof fn opening_has_no_label(header: Header, updated: Time) {
  claim has_no_label(opening(header, updated))

  description_has_no_label(header, updated)
}

proof fn join_has_part(left: [u8], right: [u8], sought: [u8]) {
  about has_part(left + right, sought)
  claim if has_part(left, sought) or has_part(right, sought) { has_part(left + right, sought) }
}

proof fn items_have_newest(changes: [Change], sought: [u8]) {
  require changes.last() is some(newest)
    and (has_part(notice(newest), sought) or has_part(version(newest), sought))
  claim has_part(notices(changes), sought) or has_part(versions(changes), sought)

  if changes.size > 1 { items_have_newest(changes[1..], sought) }
}

pub proof fn archive_has_its_place(
  header: Header,
  name: [u8],
  changes: [Change],
  previous: FileName?,
) {
  require not changes.is_empty()
  claim has_newest(archive_page(header, name, changes, previous), changes[changes.size - 1])
  claim links_back(archive_page(header, name, changes, previous), previous)

  newest = changes[changes.size - 1]
  items_have_newest(changes, mention(newest))
}

proof fn items_have(changes: [Change], at: Int) {
  require 0 <= at < changes.size
  claim has_part(notices(changes), item(changes[at]))
    or has_part(versions(changes), item(changes[at]))

  if at > 0 { items_have(changes[1..], at - 1) }
}

pub proof fn archive_page_has(
  header: Header,
  name: [u8],
  changes: [Change],
  previous: FileName?,
  at: Int,
) {
  require 0 <= at < changes.size
  claim has_part(archive_page(header, name, changes, previous), item(changes[at]))

  items_have(changes, at)
}

pub proof fn current_page_has(
  header: Header,
  updated: Time,
  changes: [Change],
  previous: FileName?,
  at: Int,
) {
  require 0 <= at < changes.size
  claim has_part(current_page(header, updated, changes, previous), item(changes[at]))

  items_have(changes, at)
}

pub proof fn current_page_links(header: Header, updated: Time, changes: [Change], name: FileName) {
  claim has_part(
    current_page(header, updated, changes, name),
    link("  ", "prev-archive", header.folder + name),
  )
}

// A sealed page has its changes, and taking out its name gives the text that was hashed.

part of archive

pub proof fn page_has(page: Page, changes: [Change], previous: FileName?, at: Int) {
  require is_written_from(page, changes, previous), 0 <= at < changes.size
  claim markup.has_part(page.xml, markup.item(changes[at]))

  prove every header: Header {
    markup.has_part(
      markup.archive_page(header, page.name, changes, previous),
      markup.item(changes[at]),
    )
  } by {
    markup.archive_page_has(header, page.name, changes, previous, at)
  }
}

proof fn name_comes_out(header: Header, name: [u8], changes: [Change], previous: FileName?) {
  claim without_name(markup.archive_page(header, name, changes, previous), name)
    == markup.archive_page(header, "", changes, previous)

  updated = changes.last()?.at else 0
  markup.opening_has_no_label(header, updated)
  label_is_found(
    markup.opening(header, updated),
    name,
    markup.archive_links(header, previous) + markup.closing(changes),
  )
}

proof fn label_is_found(before: [u8], name: [u8], after: [u8]) {
  require markup.has_no_label(before)
  claim without_name(before + markup.archive_label(name) + after, name)
    == before + markup.archive_label("") + after

  xml = before + markup.archive_label(name) + after
  prove appears_at(xml, label_start, before.size)
  prove every at in 0..before.size { not appears_at(xml, label_start, at) }
}

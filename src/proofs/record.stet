// Lemmas on how the pages divide up a record's history.

part of record

// The pages up to this one have every change before its end.
proof fn sealed_change_is_on_a_page(record: Record, at: Int, page: Int) {
  require record.is_faithful(), 0 <= page < record.pages.size, 0 <= at < record.pages[page].end
  decreases page
  claim any sealed in record.pages { markup.has_part(sealed.xml, markup.item(record.history[at])) }

  start = start_of(record.pages, page)
  if at < start {
    sealed_change_is_on_a_page(record, at, page - 1)
  } else {
    archive.page_has(
      record.pages[page],
      changes_on(record.pages, page, record.history),
      name_before(record.pages, page),
      at - start,
    )
  }
}

pub proof fn change_is_on_a_page(record: Record, at: Int) {
  require record.is_faithful(), 0 <= at < record.history.size
  claim markup.has_part(record.current_markup(), markup.item(record.history[at]))
    or any page in record.pages { markup.has_part(page.xml, markup.item(record.history[at])) }

  sealed = record.sealed_count()
  if at < sealed {
    sealed_change_is_on_a_page(record, at, record.pages.size - 1)
  } else {
    markup.current_page_has(
      record.header,
      record.updated,
      record.history[sealed..],
      record.pages.last()?.name,
      at - sealed,
    )
  }
}

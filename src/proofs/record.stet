// Lemmas on how the pages divide up a record's history.

part of record

proof fn ends_rise(record: Record, page: Int) {
  require 0 <= page < record.pages.size
  decreases record.pages.size - page
  claim record.pages[page].end <= record.sealed_count()

  if page + 1 < record.pages.size { ends_rise(record, page + 1) }
}

proof fn sealed_part_decides(before: Record, after: Record) {
  require before.pages == after.pages
  require before.history[..before.sealed_count()] == after.history[..before.sealed_count()]
  claim if before.has_sound_pages() { after.has_sound_pages() }
  claim if before.is_faithful() { after.is_faithful() }

  prove every i, page in before.pages { page.end <= before.sealed_count() } by {
    ends_rise(before, i)
  }

  prove every page in before.pages { before.history[page.end - 1] == after.history[page.end - 1] }
  prove every i in 0..before.pages.size { before.changes_on(i) == after.changes_on(i) }
}

// The pages up to this one have every change before its end.
proof fn sealed_change_is_on_a_page(record: Record, at: Int, page: Int) {
  require record.is_faithful(), 0 <= page < record.pages.size, 0 <= at < record.pages[page].end
  decreases page
  claim any sealed in record.pages { markup.has_part(sealed.xml, markup.item(record.history[at])) }

  start = record.pages.get(page - 1)?.end else 0
  if at < start {
    sealed_change_is_on_a_page(record, at, page - 1)
  } else {
    archive.page_has(
      record.pages[page],
      record.changes_on(page),
      record.name_before(page),
      at - start,
    )
  }
}

pub proof fn change_is_on_a_page(record: Record, at: Int) {
  require record.is_faithful(), 0 <= at < record.history.size
  claim markup.has_part(record.current_markup(), markup.item(record.history[at]))
    or any page in record.pages { markup.has_part(page.xml, markup.item(record.history[at])) }

  sealed = record.sealed_count()
  if at < sealed {
    sealed_change_is_on_a_page(record, at, record.pages.size - 1)
  } else {
    markup.current_page_has(
      record.header,
      record.updated,
      record.history[sealed..],
      record.pages.last()?.name,
      at - sealed,
    )
  }
}

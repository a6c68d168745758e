// Checks the pages that a site serves.

import ./archive
import ./feed { FileName }
import ./history { Change }
import ./parse { Parsed }
import ./problem { PageProblem }

const not_as_written = "it isn't written as this package writes such a page"

pub fn read_current(xml: Str) -> Parsed fails PageProblem {
  page = parse.current_page(xml) else fail :damaged(none, not_as_written)
  check_ids(none, page.changes)
  if page.changes.any(change => change.at > page.updated) {
    fail :damaged(none, "it's dated before one of its items")
  }

  if pages_before(page) is none { fail :damaged(none, "its link back isn't to a sealed page") }
  page
}

pub fn read_sealed(name: Str, xml: Str) -> Parsed fails PageProblem {
  (some(file_name), some(number)) = (FileName.of(name), archive.number_in(name))
    else fail :damaged(name, "no sealed page has such a name")

  page = parse.archive_page(name, xml) else fail :damaged(name, not_as_written)
  if not archive.is_name_of(file_name, page.header, number, page.changes, page.previous) {
    fail :damaged(name, "it doesn't match its name")
  }

  // The numbers count down to 1, so no server can lead a site on forever.
  if pages_before(page) != number - 1 {
    fail :damaged(name, "its link back doesn't suit its number")
  }

  check_ids(name, page.changes)
  page
}

// How many sealed pages a page's link says there are before it.
fn pages_before(page: Parsed) -> Int? { archive.number_in(page.previous else return 0) }

fn check_ids(name: Str?, changes: [Change]) fails PageProblem {
  var ids = Set<Text>()
  for change in changes {
    if ids.has(change.id) { fail :damaged(name, "it has {change.id} twice") }
    ids.add(change.id)
  }
}

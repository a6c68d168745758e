// Checks the pages that a site serves, and rebuilds its record from them.

import ./archive { Page }
import ./feed { FileName }
import ./history { Change, have_checked_names, is_oldest_first, latest_wins, order_of }
import ./markup
import ./parse { Parsed }
import ./problem { PageProblem }
import ./record { Record, are_pages_of }
import ./values { Iri, Time }

const not_as_written = "it isn't written as this package writes such a page"

pub fn rebuild_record(current: Str, sealed: Map<Text, Text>) -> Record fails PageProblem {
  claim if succeeds {
    result.is_sound() and result.is_faithful() and have_checked_names(result.history)
  }

  claim if succeeds { result.current_markup() == current }
  claim if succeeds {
    every page in result.pages { sealed.get(page.name) == page.xml }
  }

  newest = read_current(current)
  older = linked_pages(newest, sealed)

  var timeline = Timeline {}, pages = List<Page>()
  for i, linked in older {
    invariant pages.size == i and timeline.changes.size == (pages.last()?.end else 0)
    invariant every j, page in pages { page.name == older[j].name and page.xml == older[j].xml }
    invariant are_pages_of(pages, timeline.changes) and have_checked_names(timeline.changes)

    timeline.add_page(linked.name, linked.page.changes)
    pages.push(Page { name: linked.name, end: timeline.changes.size, xml: linked.xml })
  }

  timeline.add_page(none, newest.changes)
  if timeline.changes.any(change => change.at > newest.updated) {
    fail :damaged(none, "it's dated before a page that it leads to")
  }

  Record.of(newest.header, newest.updated, timeline.changes, pages)
}

data Linked { name: FileName, xml: Text, page: Parsed }

// The sealed pages that the current page leads to, oldest first.
fn linked_pages(current: Parsed, sealed: Map<Text, Text>) -> List<Linked> fails PageProblem {
  claim if succeeds { current.previous == result.last()?.name }
  claim if succeeds {
    every i, linked in result {
      sealed.get(linked.name) == linked.xml
        and linked.page.previous == result.get(i - 1)?.name
        and is_sealed_from(linked.name, linked.xml, i + 1, linked.page)
    }
  }

  spec count = pages_before(current) else 0

  var found = List<Linked>(), next = current.previous
  while next is some(name) {
    invariant next == if found.last() is some(last) { last.page.previous } else { current.previous }
    invariant found.is_empty() or found[0].name == current.previous
    invariant every i in 1..found.size { found[i - 1].page.previous == found[i].name }
    invariant if found.last() is some(last) { pages_before(last.page) == count - found.size }
    invariant every i, linked in found {
      sealed.get(linked.name) == linked.xml
        and is_sealed_from(linked.name, linked.xml, count - i, linked.page)
    }

    decreases count - found.size

    if name == current.header.file_name { fail :damaged(none, "it has a sealed page's name") }

    xml = sealed.get(name) else fail :missing(name)
    page = read_sealed(name, xml)
    if page.header.id != current.header.id {
      fail :damaged(name, "it belongs to another feed, {page.header.id}")
    }

    previous = copy page.previous
    found.push(Linked { name, xml, page })
    next = previous
  }

  found.reverse()
  found
}

// A history that's put together a page at a time, from the oldest.
type Timeline { changes: List<Change> = [], stamps: Set<(Iri, Time)> = Set() }
  claim is_oldest_first(@changes) and latest_wins(@changes)
  claim every change in @changes { @stamps.has((change.id, change.at)) }

fn Timeline.add_page(edit self, name: Str?, changes: [Change]) fails PageProblem {
  claim if succeeds { @changes == old @changes + changes }

  for change in changes {
    if not @add(change) {
      fail :damaged(name, "{change.id} doesn't follow the older pages' items")
    }
  }
}

// Returns false if no run could have put this change next.
fn Timeline.add(edit self, change: Change) -> Bool {
  claim if result { @changes == old @changes + [change] }

  if @changes.last() is some(last) and order_of(change) < order_of(last) { return false }

  // Readers couldn't choose between two changes with the same id and time.
  if @stamps.has((change.id, change.at)) { return false }

  @stamps.add((change.id, change.at))
  @changes.push(change)
  true
}

pub fn read_current(xml: Str) -> Parsed fails PageProblem {
  claim if succeeds {
    xml == markup.current_page(result.header, result.updated, result.changes, result.previous)
      and pages_before(result) is not none
  }

  page = parse.current_page(xml) else fail :damaged(none, not_as_written)
  check_ids(none, page.changes)
  if page.changes.any(change => change.at > page.updated) {
    fail :damaged(none, "it's dated before one of its items")
  }

  if pages_before(page) is none { fail :damaged(none, "its link back isn't to a sealed page") }
  page
}

pub fn read_sealed(name: Str, xml: Str) -> Parsed fails PageProblem {
  claim if succeeds {
    xml == markup.archive_page(result.header, name, result.changes, result.previous)
  }

  claim if succeeds {
    archive.number_in(name) is some(number)
      and is_sealed_from(name, xml, number, result)
      and pages_before(result) == number - 1
  }

  (some(file_name), some(number)) = (FileName.of(name), archive.number_in(name))
    else fail :damaged(name, "no sealed page has such a name")

  page = parse.archive_page(name, xml) else fail :damaged(name, not_as_written)
  if not archive.is_name_of(file_name, page.header, number, page.changes, page.previous) {
    fail :damaged(name, "it doesn't match its name")
  }

  // The numbers count down to 1, so no server can lead a site on forever.
  if pages_before(page) != number - 1 {
    fail :damaged(name, "its link back doesn't suit its number")
  }

  check_ids(name, page.changes)
  page
}

// How many sealed pages a page's link says there are before it.
fn pages_before(page: Parsed) -> Int? { archive.number_in(page.previous else return 0) }

fn check_ids(name: Str?, changes: [Change]) fails PageProblem {
  var ids = Set<Text>()
  for change in changes {
    if ids.has(change.id) { fail :damaged(name, "it has {change.id} twice") }
    ids.add(change.id)
  }
}

// A page with this name and text was sealed from these parts, under this number.
spec fn is_sealed_from(name: Str, xml: Str, number: Int, parts: Parsed) -> Bool {
  not parts.changes.is_empty() and every page: Page {
    if page.name == name and page.xml == xml {
      archive.is_written_from(page, parts.changes, parts.previous)
        and archive.is_sound(page, number, parts.changes[parts.changes.size - 1], parts.previous)
    }
  }
}

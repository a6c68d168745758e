// A small site's first two days, as its owner would check them.

import stablefeed { Problem, Publication, publish }
import ./support/atom_parser { Seen, read_page }
import ./support/documents { numbers_on }
import ./support/site { january, post, posts, with_hold }

fn first_run() -> Publication { publish(with_hold(2), posts(5), none, january(6)) }

test "a first run seals the two oldest entries, and links to them" {
  [sealed, current] = first_run().documents else panic("there should be two documents")
  expect sealed.is_sealed and numbers_on(sealed) == "2 1"
  expect not current.is_sealed and numbers_on(current) == "5 4 3"
  expect read_page(current.xml).links["prev-archive"] == "https://example.com/{sealed.name}"
}

test "a correction and a removal go on the current page, and the sealed page stays" {
  first = first_run()
  entries = [post(1, "Corrected"), post(3), post(4), post(5)]
  run = publish(with_hold(2), entries, first.record, january(7))
  expect run.changed == [post(1).id] and run.removed == [post(2).id]

  [oldest, newer, current] = run.documents else panic("there should be three documents")
  expect oldest == first.documents[0]
  expect newer.is_sealed and numbers_on(newer) == "4 3"
  expect not current.is_sealed and numbers_on(current) == "-2 1 5"

  items = read_page(current.xml).items
  expect items[post(2).id] == Seen { updated: january(7), entry: none }
  expect items[post(1).id].updated == january(7) and items[post(1).id].entry?.title == "Corrected"
  expect items[post(5).id].updated == january(5)
}

test "a site can catch a problem, keep it and print it" {
  var problems = List<Problem>()
  _ = publish(with_hold(2), [post(1), post(1, "Another")], none, january(6)) catch problem {
    problems.push(problem)
  }

  expect problems.map(problem => "{problem}") == ["two entries have the id urn:1"]
}

// Checks the rules from the outside, as a site is edited at random and readers come and go.

import stablefeed { Entry, Feed, HoldSeconds, publish, rebuild }
import ./support/atom_parser { Page, Seen, read_page }
import ./support/feed_reader { Reader }
import ./support/site { in_subfolder, minute, without_hold }

// There are few of each, so that steps often undo one another.
type Number = Int where 0 <= it <= 6
type Color = red | green | blue

type Version =
  | original
  | title
  | published
  | link
  | summary
  | body
  | body_kind
  | authors
  | categories

type Minute = Int where 0 <= it <= 9
type SmallPage = Int where 1 <= it <= 3

table Hold | seconds: HoldSeconds {
  off      | 0
  brief    | 2
  minutes  | 180
  day      | 86_400
}

type Edit =
  | write(Number, Version)
  | remove(Number)
  | resize(SmallPage)
  | hold(Hold)
  | move(Color)
  | rename(Color)

data Run { edits: List<Edit>, clock: Minute, is_read: Bool }

data World {
  feed: Feed = in_subfolder(without_hold(1)),
  entries: Map<Text, Entry> = Map(),
  record: Text? = none,
  sealed: Map<Text, Text> = Map(),
  // What was on the current page after the last run.
  current: Map<Text, Seen> = Map(),
  // What a reader who had never been here found after the last run.
  newcomer: Reader = Reader {},
  subscriber: Reader = Reader {},
}

// Each version differs from the original in one field.
fn draft(number: Number, version: Version = :original) -> Entry {
  var entry = Entry {
    id: "urn:q&a:{number}",
    title: "Post",
    published: minute(number),
    body: :text("<p>"),
  }

  match version {
    :original => {}
    :title => entry.title = "Q&A"
    :published => entry.published = minute(number + 4)
    :link => entry.link = "https://example.com/?q&a"
    :summary => entry.summary = "1 < 2"
    :body => entry.body = :text("<br>")
    :body_kind => entry.body = :html("<p>")
    :authors => entry.authors = ["Cy", "Bo"]
    :categories => entry.categories = ["\"new\""]
  }

  entry
}

fn World.apply(edit self, change: Edit) {
  match change {
    :write(number, version) => @entries[draft(number).id] = draft(number, version)
    :remove(number) => _ = @entries.swap_remove(draft(number).id)
    :resize(size) => @feed.page_size = size
    :hold(hold) => @feed.hold_seconds = hold.seconds
    :move(name) => @feed.url = "https://{name.name}.example/{name.name}/{name.name}.xml"
    :rename(name) => @feed.title = name.name
  }
}

fn is_fresh(seen: Seen, current: Page, hold_seconds: Int) -> Bool {
  current.updated < seen.updated + Duration.from_seconds(hold_seconds)
}

fn play(runs: [Run]) {
  var world = World {}
  for run in runs {
    for change in run.edits { world.apply(change) }
    output = publish(world.feed, world.entries.values(), world.record, minute(run.clock))
    world.record = output.record

    // Each sealed page comes back as it was. Only what this run returned is on the web.
    sealed = Map.of(output.documents.filter(page => page.is_sealed), page => (page.name, page.xml))
    expect world.sealed.all((name, xml) => sealed.get(name) == xml)
    world.sealed = sealed
    folder = world.feed.url.cut_last('/').0
    web = Map.of(output.documents, page => ("{folder}/{page.name}", page.xml))

    // The current page describes the feed as it is now.
    current = read_page(web[world.feed.url])
    Feed { page_size, hold_seconds, .. } = world.feed
    expect Feed { ..current.feed, page_size, hold_seconds } == world.feed

    // It's only long if one of its oldest items is fresh.
    oldest = current.items.values().sorted_by(seen => seen.updated)
    is_held = oldest.first_items(page_size).any(seen => is_fresh(seen, current, hold_seconds))
    expect current.items.size < page_size * if is_held { 20 } else { 2 }

    // Readers end up with just the site's entries, whether or not they've been here before.
    var newcomer = Reader {}
    newcomer.catch_up(web, world.feed.url)
    expect newcomer.surviving() == world.entries and newcomer.archives.size == sealed.size
    if run.is_read {
      world.subscriber.catch_up(web, world.feed.url)
      expect world.subscriber.entries == newcomer.entries
    }

    // A time moves forward if its entry changed, and otherwise stays.
    for id, before in world.newcomer.entries {
      after = newcomer.entries[id]
      expect if after.entry == before.entry {
        after == before
      } else {
        after.updated > before.updated
      }
    }

    // Nothing fresh is sealed, since this site is too small to reach the ceiling.
    for id, seen in newcomer.entries {
      was_sealed = world.newcomer.entries.get(id) == seen and not world.current.has(id)
      if is_fresh(seen, current, hold_seconds) and not was_sealed {
        expect current.items.get(id) == seen
      }
    }

    world.current = current.items

    // The run says what it did.
    earlier = world.newcomer.surviving()
    expect output.changed.sorted()
      == world.entries.keys().filter(id => earlier.get(id) != world.entries[id]).sorted()
    expect output.removed.sorted()
      == earlier.keys().filter(id => not world.entries.has(id)).sorted()
    world.newcomer = newcomer

    // The pages give back the record, and the entries in their order.
    rebuilt = rebuild(web[world.feed.url], sealed)
    in_order = world.entries.values()
      .sorted_by(entry => (newcomer.entries[entry.id].updated, entry.published, entry.id[..]))
    expect rebuilt.record == output.record and rebuilt.entries == in_order.reversed()

    // Repeating it later changes nothing.
    again = publish(world.feed, world.entries.values().reversed(), output.record, minute(99))
    expect again.record == output.record and again.documents == output.documents
  }
}

test "readers always catch up" (runs: List<Run>) {
  set_time_limit(120s)
  play(runs)
}

test "a reader catches up after a long time away" {
  hold = each(Hold.all)
  play(List.filled_by(60, i => Run {
    edits: [:hold(hold), :write(i % 7, Version.all[i % 9]), :remove(i * 3 % 5)],
    clock: i % 10,
    is_read: i == 3 or i == 59,
  }))
}

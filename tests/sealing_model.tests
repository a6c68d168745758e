// Compares what's sealed with a plain model, on a site whose runs are large enough to reach the
// ceiling.

import stablefeed { Feed, publish, rebuild }
import ./support/documents { current_of, layout, sealed_of }
import ./support/site { in_subfolder, news, post }

type Number = Int where 0 <= it <= 30
type Seconds = Int where 0 <= it <= 6
type SmallPage = Int where 1 <= it <= 2

// It gives a range of posts a new title, or removes them.
data Run {
  first: Number,
  count: Number,
  removes: Bool,
  wait: Seconds,
  page_size: SmallPage,
  hold_seconds: Seconds,
}

type Runs = List<Run> where it.size <= 8

data Item { number: Int, is_notice: Bool, at: Int }

data Model {
  titles: Map<Int, Text> = Map(),
  updated: Int = 0,
  sealed: List<List<Item>> = [],
  // The oldest is first.
  current: List<Item> = [],
}

fn Model.change(edit self, run: Run, title: Str, clock: Int) {
  // Versions go by date, and notices by id, in which "10" comes before "9".
  var numbers = List.filled_by(run.count, i => run.first + i)
  if run.removes { numbers.sort_by(number => "{number}") }

  at = max(clock, @updated + 1)
  for number in numbers {
    if run.removes and not @titles.has(number) { continue }
    if run.removes { _ = @titles.swap_remove(number) } else { @titles[number] = title }
    @current.retain(item => item.number != number)
    @current.push(Item { number, is_notice: run.removes, at })
    @updated = at
  }
}

fn Model.seal(edit self, page_size: Size, hold_seconds: Int) {
  while @current.size >= 2 * page_size {
    has_fresh = @current[..page_size].any(item => @updated < item.at + hold_seconds)
    if has_fresh and @current.size < 20 * page_size { break }
    @sealed.push(@current[..page_size])
    @current.remove_range(0, page_size)
  }
}

fn listed(items: [Item]) -> Text {
  from_top = items.reversed().sorted_by(item => not item.is_notice)
  from_top.map(item => if item.is_notice { "-{item.number}" } else { "{item.number}" }).join(" ")
}

test "every page has what the model puts on it" (runs: Runs) {
  var model = Model {}, clock = 0
  var record = publish(in_subfolder(news()), [], none, Moment.epoch()).record
  for i, run in runs {
    clock += run.wait
    model.change(run, "Title {i}", clock)
    model.seal(run.page_size, run.hold_seconds)

    feed = Feed { ..in_subfolder(news()), page_size: run.page_size, hold_seconds: run.hold_seconds }
    entries = model.titles.map((number, title) => post(number, title))
    output = publish(feed, entries, record, Moment.from_seconds(clock))
    expect layout(output) == (model.sealed + [model.current]).map(page => listed(page)).join(" | ")
    expect rebuild(current_of(output), sealed_of(output)).record == output.record
    record = output.record
  }
}

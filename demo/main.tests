import sim
import system { FakeDisk, FakeLog, FakeStdout }
import tasks

with Fs, Disk, FileInfo, FileControl = FakeDisk.new(),
  Console = FakeStdout.new(),
  Log = FakeLog.new()

fn write_posts(numbers: [Int], corrected: [Int] = []) {
  posts = numbers.map(number => Post {
    number,
    date: Moment.from_seconds(number),
    title: if corrected.has(number) { "Corrected" } else { "Post" },
    html: "",
  })

  io.save("posts.json", json.encode(posts))
}

fn served(name: Str) -> Text? {
  Fs.files.get("public/{name}").map(bytes => bytes.utf8_lossy())
}

// The archive pages that the links lead to, or none if one of them is missing.
fn linked_pages() -> List<Text>? {
  var pages = List<Text>(), xml = try served("feed.xml")
  while xml.cut_text(`"prev-archive" href="`).1 is some(rest) {
    xml = try served(rest.cut('"').0.trim_prefix("https://example.com/"))
    pages.push(xml)
  }

  pages
}

test "crashes never break a link or lose a sealed page" {
  write_posts([1, 2, 3, 4, 5])
  expect main() == 0
  oldest = linked_pages()?.last() else panic("the first run seals a page")

  // Posts 3 and 4 aren't fresh, so this run has a page to seal.
  write_posts([2, 3, 4, 5, 6], corrected: [2, 5])
  always(
    () => linked_pages()?.last() == oldest,
    () => {
      simulate(() => sim.with_crashes(() => {
        _ = tasks.sleep(1m)  // Each try has a different time.
        _ = main()
      }))

      Disk.restart(Sim.below(9))
      expect main() == 0
    },
  )

  // However many tries it took, the changes were published once, and no page was left stranded.
  expect linked_pages()?.size == 2
    and io.list_names("public").count(name => name.ends_with(".xml")) == 3
}

// Cuts the power at each point of a run, and checks what readers then find.
fn check_power_cuts() {
  Disk.power_loss_after = each(0..20)
  _ = main()
  Disk.restart(each(0..40))
  expect linked_pages() is not none
}

test "a power cut doesn't lose a linked page that an unfinished run left" {
  write_posts([1, 2, 3, 4])
  expect main() == 0
  name = io.list_names("public").first_where(name => name != "feed.xml") else panic("one is sealed")
  page = io.read("public/{name}")

  // This is how things stand if that run was killed just after it put the sealed page in place.
  io.remove("public/{name}")
  io.save("public/feed.xml", "")
  io.save("public/draft", page)
  io.rename("public/draft", "public/{name}", durable: false)
  check_power_cuts()
}

test "wherever one run stops and the next loses power, no link is broken" {
  set_time_limit(120s)
  write_posts([1, 2, 3])
  expect main() == 0

  write_posts([1, 2, 3, 4])
  Fs.failing_changes = [each(0..25)]
  _ = main()
  Fs.failing_changes = []
  check_power_cuts()
}

const sample_posts: [u8] = embed "posts.json"

// Runs on the five posts, and returns the sealed page's name.
fn publish_sample() -> Text {
  io.save("posts.json", sample_posts)
  expect main() == 0
  io.list_names("public").first_where(name => name != "feed.xml") else panic("one is sealed")
}

fn check_refusal(reason: Str) {
  before = copy Fs.files
  expect main() == 1 and Fs.files == before
  expect Log.lines.any(line => line.contains(reason))
}

test "if two posts have the same number, it names their id and writes nothing" {
  _ = publish_sample()
  io.save("posts.json", sample_posts.replace(`"number": 5`, `"number": 4`))
  check_refusal("two entries have the id tag:example.com,2027:news/4")
}

test "if posts.json is cut short or missing, it fails and writes nothing" {
  _ = publish_sample()
  if each(true, false) {
    io.save("posts.json", sample_posts[..100])
  } else {
    io.remove("posts.json")
  }

  before = copy Fs.files
  expect main() == 1 and Fs.files == before
}

test "a sealed page that's damaged is written again" {
  path: Path = "public/{publish_sample()}"
  page = io.read(path)
  damaged =
    each(copy page[..100], [], page.replace("Winter", "Winner"), page[..100] + [0xff] + page[101..])

  io.save(path, damaged)
  expect main() == 0 and io.read(path) == page
  expect Console.out.utf8_lossy().lines().last() == "0 added or edited, 0 removed"
}

type Damage = lose | cut(size: u16) | change(at: u16, byte: u8) | add(u8) | replace_by(file: u8)
type PostCount = Int where 0 <= it <= 9

// What happens to a site between two runs. A file is picked by its position in public/.
data Round { damages: List<(u8, Damage)>, post_count: PostCount }

type Rounds = List<Round> where it.size <= 3

fn pick_page(file: u8) -> Path? {
  names = io.list_names("public")
  if names.is_empty() { none } else { "public/{names[Int(file) % names.size]}" }
}

fn inflict(file: u8, damage: Damage) {
  path = pick_page(file) else return
  var page = io.read(path)
  match damage {
    :lose => return io.remove(path)
    :cut(size) => page.truncate(size)
    :change(at, byte) => if not page.is_empty() { page[Int(at) % page.size] = byte }
    :add(byte) => page.push(byte)
    :replace_by(other) => page = io.read(pick_page(other) else path)
  }

  io.save(path, page)
}

test "a run leaves each page as it returned it, and writes no whole sealed one" (rounds: Rounds) {
  _ = publish_sample()
  for round in rounds {
    for (file, damage) in round.damages { inflict(file, damage) }
    before = io.list("public").map(file => (file.name, file.stat, io.read("public/{file.name}")))

    _ = tasks.sleep(48h)  // This ends the hold, so that later runs seal more pages.
    write_posts(List.filled_by(round.post_count, i => i + 1))
    expect main() == 0

    // Only the run's very pages give back its record.
    pages = Map.of(io.list_names("public"), name => (name, io.read_text("public/{name}")))
    expect stablefeed.rebuild(pages["feed.xml"], pages).record == io.read_text("feed-record.json")

    for (name, stat, page) in before {
      if name != "feed.xml" and page == pages[name].bytes {
        expect io.stat("public/{name}") == stat
      }
    }
  }
}

// Runs on the five posts, and deletes the record and post 1. Returns the sealed page's name.
fn lose_record() -> Text {
  name = publish_sample()
  io.remove("feed-record.json")
  io.save("posts.json", json.encode(json.decode<List<Post>>(sample_posts)[1..]))
  name
}

test "without its record it carries on from its pages, whatever else is beside them" {
  name = lose_record()
  page = served(name)
  io.save("public/logo.png", [0x89, 0xff])

  expect main() == 0
  expect Console.out.utf8_lossy().lines().last() == "0 added or edited, 1 removed"
  expect served(name) == page and linked_pages()?.last() == page
  expect io.read_text("public/feed.xml").contains(`deleted-entry ref="tag:example.com,2027:news/1"`)
}

test "without its record it carries on from the page that its URL names" {
  _ = lose_record()
  record = previous_record("https://example.com/feed.xml")
  io.rename("public/feed.xml", "public/all.atom")
  expect record is not none and previous_record("https://example.com/all.atom") == record
}

test "if a sealed page is missing too, it names that page and writes nothing" {
  name = lose_record()
  io.remove("public/{name}")
  check_refusal("the sealed page {name} is missing")
}

test "if a sealed page is damaged too, it names that page and writes nothing" {
  name = lose_record()
  page = io.read("public/{name}")
  io.save("public/{name}", each(copy page[..100], page[..100] + [0xff] + page[101..]))
  check_refusal(name)
}

test "if the current page is damaged, it doesn't start the feed again" {
  _ = lose_record()
  io.save("public/feed.xml", "")
  check_refusal("the current page is damaged")
}

test "crashes lose nothing, even if no try has a record" {
  set_time_limit(120s)
  write_posts([1, 2, 3, 4, 5])
  expect main() == 0
  oldest = linked_pages()?.last() else panic("the first run seals a page")

  write_posts([2, 3, 4, 5, 6], corrected: [2, 5])
  always(
    () => linked_pages()?.last() == oldest,
    () => {
      simulate(() => sim.with_crashes(() => { _ = run_without_record() }))
      Disk.restart(Sim.below(9))
      expect run_without_record() == 0
    },
  )

  current = io.read_text("public/feed.xml")
  expect linked_pages()?.size == 2
  expect current.count("deleted-entry") == 1 and current.count("Corrected") == 2
}

fn run_without_record() -> u8 {
  _ = tasks.sleep(1m)
  _ = Fs.files.swap_remove("feed-record.json")
  main()
}

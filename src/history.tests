fn content(title: Str, published: Time = 0) -> Content { Content { title, published } }

fn version(id: Str, at: Time, title: Str, published: Time = 0) -> Change {
  Change { id, at, content: content(title, published) }
}

fn removal(id: Str, at: Time) -> Change { Change { id, at } }

fn site(entries: [(Str, Content)]) -> Map<Iri, Content> {
  var wanted = Map<Iri, Content>()
  for (id, content) in entries { wanted[id] = content }
  wanted
}

test "an entry is compared with its latest version" {
  history = [version("e:a", 1, "first"), version("e:a", 2, "second")]
  expect differences(history, site([("e:a", content("second"))]), 9).is_empty()
  expect differences(history, site([("e:a", content("first"))]), 9) == [version("e:a", 9, "first")]
}

test "an entry that's left out is removed once" {
  expect differences([version("e:a", 1, "A")], site([]), 9) == [removal("e:a", 9)]
  expect differences([version("e:a", 1, "A"), removal("e:a", 2)], site([]), 9).is_empty()
}

test "a removed entry can come back as it was" {
  history = [version("e:a", 1, "A"), removal("e:a", 2)]
  expect differences(history, site([("e:a", content("A"))]), 9) == [version("e:a", 9, "A")]
}

test "removals come first, and then entries by date and id" {
  wanted = site([("e:a", content("A", 5)), ("e:c", content("C", -5)), ("e:b", content("B", -5))])
  changes = differences([version("e:z", 1, "Z")], wanted, 9)
  expect changes.map(change => "{change.id}") == ["e:z", "e:b", "e:c", "e:a"]
}

test "a change replaces an earlier one unless that's sealed" {
  var history: List<Change> = [version("e:a", 1, "A"), version("e:b", 2, "B"), removal("e:c", 3)]
  extend(edit history, 1, [removal("e:a", 9), version("e:b", 9, "B!")])
  expect history
    == [version("e:a", 1, "A"), removal("e:c", 3), removal("e:a", 9), version("e:b", 9, "B!")]
}

// Dropping repeats leaves alone a list of names that has none.

part of entry

proof fn dedup_keeps_ascending(names: [XmlText]) {
  decreases names.size
  claim if is_ascending(names) { names.deduped() == names }

  if names.size > 0 { dedup_keeps_ascending(names[..names.size - 1]) }
}

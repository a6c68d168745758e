test "line ends become line feeds" {
  expect checked_text("title", "a\r\nb\rc\n\td") == "a\nb\nc\n\td"
}

test "a character that XML forbids is refused" {
  text = each("\u{0}", "a\u{1b}[0m", "\u{b}", "\u{fffe}", "x\u{ffff}")
  expect checked_text("title", text) fails InvalidField {
    field: "title",
    flaw: :forbidden_character,
  }
}

test "an absolute IRI is kept as it's spelled" {
  iri = each("tag:example.com,2027:a/1", "urn:isbn:1", "HTTPS://bücher.example/Zürich?a=1&b=2#c")
  expect checked_iri("id", iri) == iri
}

test "anything else isn't an IRI" {
  text = each("", "12", "/a", "//a.example", "é:a", "a:b c", " a:b", "a:<b>", "a:%", "a:\u{ffff}")
  expect checked_iri("id", text) fails InvalidField { field: "id", flaw: :not_absolute_uri }
}

test "times are rounded down to a second" {
  expect format_time(checked_time("now", Moment.from_ms(1999))) == "1970-01-01T00:00:01Z"
  expect format_time(checked_time("now", Moment.from_ms(-1))) == "1969-12-31T23:59:59Z"
}

test "times run from the year 0 to the year 9999" {
  expect format_time(-62_167_219_200) == "0000-01-01T00:00:00Z"
  expect format_time(253_402_300_799) == "9999-12-31T23:59:59Z"

  outside = Moment.from_seconds(each(-62_167_219_201, 253_402_300_800))
  expect checked_time("now", outside) fails InvalidField { field: "now", flaw: :out_of_range }
}

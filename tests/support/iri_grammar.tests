// Spells IRIs by RFC 3987's grammar. Each value of these types is one way through its rules.

import ./spelling { spelled }

type Picks = List<u8> where it.size <= 4

pub data Iri { scheme: Scheme, hierarchy: Hierarchy, query: Picks?, fragment: Picks? }

pub type Scheme = known(u8) | other(first: u8, rest: Picks)

pub type Hierarchy =
  | with_authority(Authority, segments: List<Picks>)
  | absolute(first: u8, segments: List<Picks>)
  | rootless(first: u8, segments: List<Picks>)
  | root
  | empty

pub data Authority { user: Picks?, host: HostForm, port: u64?, has_bare_colon: Bool }

pub type HostForm =
  | name(Picks)
  | numbers(Picks)
  | ipv6(Ipv6)
  | future(is_upper: Bool, version: u16, first: u8, rest: Picks)

type GroupCount = Int where 0 <= it <= 7

// With a gap, it has at most seven groups, and the two numbers say how many and where the gap goes.
pub data Ipv6 {
  groups: [u16; 8],
  gap: (GroupCount, GroupCount)?,
  ends_in_ipv4: Bool,
  is_long: Bool,
}

const known_schemes: List<Text> = [
  "https", "http", "HTTPS", "hTTp", "ftp", "ws", "wss", "file", "urn", "mailto", "myapp",
]

const ascii_pieces: List<Text> = [
  "a", "Z", "0", "12", "0x7f", ".", "-", "_", "~", "!", "$", "&", "'", "(", ")", "*", "+", ",", ";",
  "=",
]

// These add escapes, and both ends of each range outside ASCII.
const name_pieces: List<Text> = ascii_pieces + [
  "%41",
  "%c3%BC",
  "%00",
  "%ff",
  "%2e",
  "\u{a0}",
  "\u{d7ff}",
  "\u{f900}",
  "\u{fdcf}",
  "\u{fdf0}",
  "\u{ffef}",
  "\u{10000}",
  "\u{efffd}",
]

const path_pieces: List<Text> = name_pieces + [":", "@"]

fn path_of(segments: [Picks]) -> Text {
  segments.map(segment => "/" + spelled(segment, path_pieces)).join("")
}

pub fn Iri.spelling(self) -> Text {
  var iri = "{@scheme.spelling()}:{@hierarchy.spelling()}"
  if @query is some(query) {
    iri += "?" + spelled(query, path_pieces + ["/", "?", "\u{e000}", "\u{10fffd}"])
  }

  if @fragment is some(fragment) { iri += "#" + spelled(fragment, path_pieces + ["/", "?"]) }
  iri
}

pub fn Iri.is_web_address_with_no_host(self) -> Bool {
  scheme = @scheme.spelling().lower_ascii()
  has_host = @hierarchy is :with_authority(authority, _) and authority.host.spelling() != ""
  (scheme == "http" or scheme == "https") and not has_host
}

fn Scheme.spelling(self) -> Text {
  match self {
    :known(pick) => spelled([pick], known_schemes)
    :other(first, rest) => spelled([first], ["a", "Z"]) + spelled(rest, ["z", "9", "+", "-", "."])
  }
}

fn Hierarchy.spelling(self) -> Text {
  match self {
    :with_authority(authority, segments) => "//" + authority.spelling() + path_of(segments)
    :absolute(first, segments) => "/" + spelled([first], path_pieces) + path_of(segments)
    :rootless(first, segments) => spelled([first], path_pieces) + path_of(segments)
    :root => "/"
    :empty => ""
  }
}

fn Authority.spelling(self) -> Text {
  user = if @user is some(picks) { spelled(picks, name_pieces + [":"]) + "@" } else { "" }
  port = if @port is some(number) { ":{number}" } else if @has_bare_colon { ":" } else { "" }
  user + @host.spelling() + port
}

pub fn HostForm.spelling(self) -> Text {
  match self {
    :name(picks) => spelled(picks, name_pieces)
    :numbers(numbers) => dotted(numbers)
    :ipv6(address) => "[{address.spelling()}]"
    :future(is_upper, version, first, rest) => {
      letter = if is_upper { "V" } else { "v" }
      "[{letter}{version.hex(1)}.{spelled([first] + rest, ascii_pieces + [":"])}]"
    }
  }
}

fn dotted(numbers: [u8]) -> Text { numbers.map(number => "{number}").join(".") }

fn Ipv6.spelling(self) -> Text {
  (count, position) = @gap else (8, 0)
  before = min(position, count)
  var groups = @groups[..count].map(group => {
    if @is_long { group.hex(4).upper_ascii() } else { group.hex(1) }
  })

  if @ends_in_ipv4 and count - before >= 2 {
    groups.truncate(count - 2)
    groups.push(dotted(@groups[6].be_bytes()[..] + @groups[7].be_bytes()))
  }

  if @gap is none { return groups.join(":") }
  groups[..before].join(":") + "::" + groups[before..].join(":")
}

// Which texts count as an absolute IRI.

import addr
import url

// RFC 3986's unreserved characters and sub-delimiters, which need no escape.
const bare_bytes = ascii_set_where(c => c.is_letter() or c.is_digit() or "-._~!$&'()*+,;=".has(c))
const scheme_bytes = ascii_set_where(c => c.is_letter() or c.is_digit() or "+-.".has(c))

// Neither check covers the other. url.parse lets through what browsers write, such as "|" in a
// path, and records rely on that. But it refuses valid IRIs that are unsafe to fetch.
pub fn is_absolute(text: Str) -> Bool {
  url.parse(masked(text))?.raw_scheme is not none or follows_grammar(text)
}

pub fn is_web_scheme(scheme: Str) -> Bool {
  scheme.equals_no_case_ascii("http") or scheme.equals_no_case_ascii("https")
}

// An IRI as url.parse can take it, which is in ASCII. Other characters go where a URI allows "_".
fn masked(iri: Str) -> Text {
  iri.bytes.map(byte => if byte < 128 { byte } else { u8('_') }).utf8_lossy()
}

// This is RFC 3987's grammar, except that a web address needs a host.
fn follows_grammar(text: Str) -> Bool {
  (before_fragment, fragment) = text.cut('#')
  (before_query, query) = before_fragment.cut('?')
  (scheme, some(hierarchy)) = before_query.cut(':') else return false
  (authority, path) = split_hierarchy(hierarchy)
  host = host_of(authority) else return false

  is_scheme(scheme)
    and not (is_web_scheme(scheme) and host.is_empty())
    and is_component(path, also: ":@/")
    and is_component(query else "", also: ":@/?")
    and is_component(fragment else "", also: ":@/?")
}

// Returns the authority, which is empty if there's none, and the path that follows it.
fn split_hierarchy(hierarchy: Str) -> (Str, Str) {
  rest = hierarchy.strip_prefix("//") else return ("", hierarchy)
  (authority, path) = rest.cut('/')
  (authority, path else "")
}

// Returns none if any part of the authority is invalid.
fn host_of(authority: Str) -> Str? {
  (before, after) = authority.cut('@')
  if after is not none and not is_component(before, also: ":") { return none }

  address = after else before
  (host, port) = if address.ends_with("]") { (address, none) } else { address.cut_last(':') }
  if not (port else "").bytes.all(byte => byte.is_digit()) { return none }

  // An IPv4 address passes the same check as a domain.
  if is_component(host) or is_ip_literal(host) { host } else { none }
}

// An IPv6 address in brackets, or one of a future version, as in "[v1.a]".
fn is_ip_literal(host: Str) -> Bool {
  literal = host.strip_prefix("[")?.strip_suffix("]") else return false
  future = (literal.strip_prefix("v") else literal.strip_prefix("V"))
    else return addr.parse(literal) is some(:v6(_, _))

  (version, some(address)) = future.cut('.') else return false
  not version.is_empty()
    and version.bytes.all(byte => byte.to_digit(16) is not none)
    and not address.is_empty()
    and address.bytes.all(byte => bare_bytes.has(byte) or byte == ':')
}

fn is_scheme(text: Str) -> Bool {
  text.get(0) is some(first)
    and first.is_letter()
    and text.bytes.all(byte => scheme_bytes.has(byte))
}

// The rule for a user, a host, a path, a query and a fragment, which differ only in what they
// `also` allow. Each may have percent escapes, `bare_bytes` and any character outside ASCII.
fn is_component(text: Str, also: Str = "") -> Bool {
  text.bytes.all(byte => byte >= 128 or bare_bytes.has(byte) or byte == '%' or also.bytes.has(byte))
    and text.bytes.percent_decode() is not none
}

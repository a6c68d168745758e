// What a site says about its feed as a whole, and the checked form in which that's kept.

import ./iri
import ./values {
  InvalidField, Iri, XmlText, is_valid_iri, is_valid_name, is_valid_text, with_line_feeds,
}

pub type PageSize = Int where it >= 1
pub type HoldSeconds = Int where it >= 0

pub data Feed {
  // An absolute URI that never changes, even if the feed moves, such as
  // "tag:example.com,2027:news".
  id: Text,
  title: Text,
  author: Text,
  // Where the current page is served, such as "https://example.com/news/feed.xml". The archive
  // pages go in the same folder.
  url: Text,
  subtitle: Text? = none,
  // The web page that the feed stands for, as an absolute URL.
  link: Text? = none,
  // How many entries and removal notices an archive page holds. The current page holds fewer than
  // twice as many, or fewer than 20 times as many while it's holding fresh ones.
  page_size: PageSize = 25,
  // How long a version or a removal notice is fresh, and so is kept on the current page. This goes
  // by the feed's updated time, and not by the clock.
  hold_seconds: HoldSeconds = 86_400,
}

const file_name_bytes =
  ascii_set_where(c => c is 'a'..='z' | 'A'..='Z' | '0'..='9' | '.' | '-' | '_')

// A name that's the same in a URL and on a disk, and that can't lead out of a folder.
pub type FileName = Text
  where not it.is_empty() and not it.starts_with(".") and it.bytes.all(c => file_name_bytes.has(c))

pub data Header {
  id: Iri,
  title: XmlText,
  author: XmlText,
  subtitle: XmlText? = none,
  link: Iri? = none,
  // The feed's URL, up to and including its last slash.
  folder: Iri,
  file_name: FileName,
}

pub fn header_of(feed: Feed) -> Header fails InvalidField {
  claim succeeds == is_valid_feed(feed)
  claim if succeeds { is_header_of(result, feed) }

  (folder, file_name) = split_url(feed.url)
    else fail InvalidField { field: "url", flaw: :not_file_url }

  Header {
    id: values.checked_iri("id", feed.id),
    title: values.checked_text("title", feed.title),
    author: values.checked_name("author", feed.author),
    subtitle: feed.subtitle.map(subtitle => values.checked_text("subtitle", subtitle)),
    link: feed.link.map(link => values.checked_iri("link", link)),
    folder,
    file_name,
  }
}

// Pages link to each other by name, which only works if they're files in one folder.
fn split_url(text: Str) -> (Iri, FileName)? {
  claim if result is some((folder, file_name)) {
    folder + file_name == text and text.bytes.ends_with("/" + file_name)
  }

  if not is_plain_web_url(text) { return none }

  (folder, file_name) = text.cut_last('/')
  (try Iri.of("{folder}/"), try FileName.of(try file_name))
}

// It's http or https, with a path and no query or fragment. Any port has at most five digits and is
// at most 65535, unlike a link's. The host and the path's characters are left to `Iri`.
fn is_plain_web_url(text: Str) -> Bool {
  parts = Url.raw_parts(text) else return false  // This is what refuses a longer or larger port.
  parts.scheme is some(scheme)
    and iri.is_web_scheme(scheme)
    and not parts.path.is_empty()
    and parts.query is none
    and parts.fragment is none
}

pub spec fn is_valid_feed(feed: Feed) -> Bool {
  opaque
  is_valid_iri(feed.id)
    and is_valid_text(feed.title)
    and is_valid_name(feed.author)
    and split_url(feed.url) is not none
    and (if feed.subtitle is some(subtitle) { is_valid_text(subtitle) })
    and (if feed.link is some(link) { is_valid_iri(link) })
}

// Each field is as the site gave it, apart from line ends.
pub spec fn is_header_of(header: Header, feed: Feed) -> Bool {
  header.id == feed.id
    and header.title == with_line_feeds(feed.title)
    and header.author == with_line_feeds(feed.author)
    and values.is_same_text(header.subtitle, feed.subtitle)
    and values.is_same_link(header.link, feed.link)
    and header.folder + header.file_name == feed.url
    and feed.url.bytes.ends_with("/" + header.file_name)
}

// Sealed pages and their names.

import codec
import sha256
import ./atom
import ./feed { FileName, Header }
import ./history { Change }

// The XML is kept as it was first written, so that not even a new version of this package changes
// it.
pub data Page {
  name: FileName,
  // The page holds the history's changes from the end of the page before it up to this position.
  end: Size,
  xml: Text,
}

// The name has a hash of what the page holds. If a record is lost, or restored from a backup, a
// different page then gets a different name, and neither replaces the old one nor is skipped by
// readers who have it.
pub fn seal(
  header: Header,
  number: Int,
  changes: [Change],
  end: Size,
  previous: FileName?,
) -> Page {
  require not changes.is_empty()
  claim result.end == end
    and result.xml == atom.archive_page(header, result.name, changes, previous)

  hash = sha256.sha256(atom.archive_page(header, "", changes, previous))
  name = with_suffix(header.file_name, "-archive-{number}-{codec.hex(hash[..8])}")
  Page { name, end, xml: atom.archive_page(header, name, changes, previous) }
}

// The extension stays last, since web servers choose a file's media type by it.
fn with_suffix(file_name: FileName, suffix: FileName) -> FileName {
  (stem, rest) = file_name.cut_last('.')
  name = if rest is some(extension) { "{stem}{suffix}.{extension}" } else { file_name + suffix }
  FileName.of(name) else panic("joining two plain names gives a plain name")
}

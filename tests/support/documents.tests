// Ways to look at a run's documents, and to tamper with them.

import codec
import sha256
import stablefeed { Document, Publication }

// The numbers of the posts on each page, as in "2 1 | 5 4 3". A removal has a minus sign.
pub fn layout(run: Publication) -> Text { run.documents.map(numbers_on).join(" | ") }

pub fn numbers_on(document: Document) -> Text {
  var numbers = List<Text>()
  for line in document.xml.lines() {
    if line.strip_prefix("    <id>") is some(rest) { numbers.push(number_of(rest.cut('<').0)) }
    if line.cut_text(` ref="`).1 is some(rest) { numbers.push("-{number_of(rest.cut('"').0)}") }
  }

  numbers.join(" ")
}

fn number_of(id: Str) -> Str { id.cut_last(':').1 else panic("{id} isn't a post's id") }

pub fn current_of(run: Publication) -> Text { run.documents[run.documents.size - 1].xml }

pub fn sealed_of(run: Publication) -> Map<Text, Text> {
  Map.of(run.documents.filter(page => page.is_sealed), page => (page.name, page.xml))
}

// Edits a sealed page, and gives it a name with the right hash, as a hostile server could. `start`
// is the part of that name before the hash.
pub fn forged(page: Document, start: Str, part: Str, replacement: Str) -> Document {
  xml = page.xml.replace(part, replacement)
  hash = codec.hex(sha256.sha256(xml.replace(page.name, ""))[..8])
  name = "{start}-{hash}.xml"
  Document { name, xml: xml.replace(page.name, name), is_sealed: true }
}

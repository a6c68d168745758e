// Spells a text from drawn bytes, each of which picks one of the pieces.
pub fn spelled(picks: [u8], pieces: [Text]) -> Text {
  picks.map(pick => pieces[Int(pick) % pieces.size]).join("")
}

// Returns what a call's refusal says, or "accepted" if it succeeds.
pub fn verdict<T, E: Shown>(call: fn() -> T fails E) -> Text {
  _ = call() catch problem { return "{problem}" }
  "accepted"
}

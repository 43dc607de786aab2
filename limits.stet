// The one way that a queue gives up: its history is too long for the tree's places, or for a count.

// A queue has recorded at least this many operations.
internal spec data Recorded { operations: Int }

// The claims that a call never panics let this one off, so each caller has to show that the history
// really is long.
internal fn history_is_full(recorded: ProofOnly<Recorded>) -> never {
  proved require recorded.operations > 100_000_000_000

  panic("the history is too long for a place to have enough digits")
}

// Adds to a count of operations or of items. Memory runs out long before that overflows, but a
// proof can't know it, so a plain `+` would be a panic that the claims don't let off.
internal inline fn increased(count: Size, more: u8) -> Size {
  Size.of(count + more) else history_is_full(proof_only(Recorded { operations: count }))
}

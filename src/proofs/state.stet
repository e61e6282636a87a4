// Lemmas about the stored data.
part of state

spec fn follows(bound: store.Prefix<PieceKey>, key: PieceKey) -> Bool { bound.follows(key) }

// A walk's `from` and `before` compare two keys of one feed by their frames.
proof fn keys_go_by_frame(id: ShowId, feed: Int, bound: Int, first: Int) {
  claim follows((id, feed, bound), (id, feed, first)) == (first < bound)
}

// Lists the wanted pieces, which src/wanted.stet explains. They aren't saved, since the next PLAY
// would find them again.
part of state

// `change` is what its encoder's count of changes rose to when it was added.
pub data WantedPiece { id: ShowId, show: Name, encoder: Name, span: Span, change: Int }

// Feeds that have the very same piece share its file, so either can restore it.
type FileKey = (ShowId, Checksum)

data WantedIndexes { encoder: store.Index<Text> }

WantedIndexes is store.Indexes<FileKey, WantedPiece> {
  fn add_keys(edit self, _key: FileKey, piece: WantedPiece) { @encoder.add(piece.encoder) }
}

pub type Wanted {
  pieces: store.Table<FileKey, WantedPiece, store.Unsaved, WantedIndexes> = store.Table(),
  changes: store.Table<Text, Int, store.Unsaved> = store.Table(),  // for each encoder
}

pub Wanted is store.Tables

pub fn Wanted.new() -> Wanted { Wanted {} }

pub fn Wanted.has(self, id: ShowId, checksum: Checksum) -> Bool { @pieces.has((id, checksum)) }

// Returns an encoder's wanted pieces, in order.
pub fn Wanted.pieces_of(self, encoder: Str) -> List<WantedPiece> {
  pieces = @pieces.all_with_key(it => it.encoder, encoder).values()
  pieces.sorted_by(piece => (piece.show[..], piece.span.first))
}

// Rises whenever one of the encoder's pieces is added or removed.
pub fn Wanted.count_changes(self, encoder: Str) -> Int { @changes.get(encoder) else 0 }

// Adds a published show's piece to the list or removes it, unless the show has been deleted.
pub fn State.set_wanted(edit self, name: Name, id: ShowId, file: PieceFile, is_wanted: Bool) {
  claim if (old self).is_valid() { @is_valid() }

  if not is_wanted {
    @wanted.remove(id, file.checksum)
  } else if @shows.get(name) is some(found) and found.id == id {
    @wanted.add(id, file.checksum, name, found.encoders[file.feed], file.span)
  }
}

fn Wanted.add(edit self, id: ShowId, checksum: Checksum, show: Name, encoder: Name, span: Span) {
  if @has(id, checksum) { return }
  @note_change(encoder)
  change = @count_changes(encoder)
  @pieces.insert((id, checksum), WantedPiece { id, show, encoder, span, change })
}

fn Wanted.remove(edit self, id: ShowId, checksum: Checksum) {
  piece = @pieces.get((id, checksum)) else return
  @pieces.remove((id, checksum))
  @note_change(piece.encoder)
}

fn Wanted.remove_show(edit self, id: ShowId) {
  for (_, piece) in @pieces.remove_range(:under(id)) { @note_change(piece.encoder) }
}

fn Wanted.note_change(edit self, encoder: Str) {
  @changes.put(encoder, @count_changes(encoder) + 1)
}

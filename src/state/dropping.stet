// Finds the pieces whose files have to be read back, and drops those that are lost.
part of state

// Says which saved piece is meant, and which file has its bytes.
pub data PieceFile { feed: Size, span: Span, checksum: Checksum }

// A change would have published a show with these pieces, whose files haven't been read back. Each
// is there once, though cuts may split it into many splices.
pub data Unchecked { files: Set<PieceFile> }

pub fn StoredPiece.file(self, feed: Size) -> PieceFile {
  PieceFile { feed, span: @label.span, checksum: @checksum }
}

// Returns the pieces that a splice list would use, apart from those whose files are sound.
fn State.unchecked_files(
  self,
  id: ShowId,
  splices: [Splice],
  sound: Set<Checksum>,
) -> Set<PieceFile> {
  claim every file in result { not sound.has(file.checksum) }
  claim if result.is_empty() and are_well_filed(@pieces) {
    every splice in splices { uses_only(splice, @pieces, id, sound) }
  }

  Set.of(@clips(id, splices).map(clip => clip.file).filter(file => not sound.has(file.checksum)))
}

// Removes those of these pieces that the show still has, unless it's published, and returns them.
// Fails if the show with this id has been deleted.
pub fn State.drop_pieces(edit self, name: Name, id: ShowId, lost: [PieceFile]) -> List<PieceFile> {
  // No other piece is touched.
  claim every key: PieceKey {
    identical(@pieces.row(key), (old @pieces).row(key)) or any file in lost {
      key == (id, file.feed, file.span.first)
        and (old @pieces).row(key)?.checksum == file.checksum
        and @pieces.row(key) is none
    }
  }

  claim identical(@cut_lists, old @cut_lists)  // A lost piece is a break, and never a cut.
  claim if succeeds and (old self).is_valid() { @is_valid() }

  found = @show(name)
  if found.id != id { fail Rejection.missing }
  if found.stage is :published { return [] }

  var dropped = List<PieceFile>()
  for file in lost {
    key = (id, file.feed, file.span.first)
    if @pieces.get(key)?.checksum == file.checksum {
      @pieces.remove(key)
      dropped.push(file)
    }
  }

  if not dropped.is_empty() {
    @repair_changes += 1
    @last_drops.put(id, LastDrop { change: @repair_changes })
  }

  dropped
}

// Returns whether a show has had pieces dropped since `repair_changes` had this value.
pub fn State.has_dropped_since(self, id: ShowId, changes: Int) -> Bool {
  @last_drops.get(id) is some(latest) and latest.change > changes
}

// Why a request was rejected. The client gets "ERR" and the case's name.
pub type Rejection =
  | unknown    // This client has no such command, or not with those words.
  | bad        // An argument or a piece is malformed or out of range, or would cut every frame.
  | encoder    // No encoder has that name.
  | exists     // A show already has that name.
  | missing    // There's no such show, or this encoder doesn't record it.
  | damaged    // The piece doesn't match its checksum.
  | conflict   // The piece differs from one that this feed already has, where they overlap.
  | published  // The show is published, so it can't be cut, and the piece restores no file.
  | pending    // The show isn't published yet, or is to be salvaged while it's recording.
  | broken     // Salvaging would cut more frames than the producer allows, or all of them.
  | full       // There would be too many shows, or pieces in a feed, or cuts in a show.

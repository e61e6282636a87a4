// Why a request was rejected. The client gets "ERR" and the case's name.
pub type Rejection =
  | unknown  // This client has no such command, or not with that many words.
  | bad      // An argument is malformed or out of range.
  | damaged  // The piece doesn't match its checksum.
  | encoder  // No encoder has that name.
  | exists   // A show already has that name.
  | full     // The server has as many shows as it may.

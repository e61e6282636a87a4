// The pieces' bytes. Each show has a folder, in which a piece's file is named by its checksum. So
// two uploads can't overwrite each other with different bytes, and damage on disk is noticed.
import codec
import error
import io
import sha256
import ./piece { Checksum, Piece }
import ./show { ShowId }

pub type Media { folder: Path }

pub fn Media.inside(data: Path) -> Media { Media { folder: "{data}/media" } }

fn Media.file(self, id: ShowId, checksum: Checksum) -> Path {
  "{@folder}/{id}/{codec.hex(checksum)}"
}

// Returns once the piece is safely on disk.
pub fn Media.save(self, id: ShowId, bytes: [u8]) -> Checksum {
  checksum = sha256.sha256(bytes)
  io.make_folders("{@folder}/{id}")
  io.save(@file(id, checksum), bytes)
  checksum
}

pub fn Media.load(self, id: ShowId, checksum: Checksum) -> Piece {
  claim if succeeds { result.matches(checksum) }

  file = @file(id, checksum)
  bytes = io.read(file)
  piece.verify(bytes, checksum) catch _ {
    Log.line("{file} is damaged")
    fail error.new(500, "a piece is damaged on disk")
  }
}

pub fn Media.remove(self, id: ShowId) { io.remove_tree("{@folder}/{id}") }

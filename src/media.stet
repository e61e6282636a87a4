// The pieces' bytes. Each show has a folder, in which a piece's file is named by its checksum. So
// two uploads can't overwrite each other with different bytes, and damage on disk is noticed.
import codec
import cores
import error
import io
import sha256
import ./holds { Hold }
import ./piece { Checksum, Piece }
import ./show { ShowId }

const max_chunk_size = 256 << 10

pub type Media { folder: Path }

// A piece's file is missing, or doesn't match its checksum. Any other fault may pass.
pub data Lost { file: Path }

pub Lost is Shown {
  fn text(self) -> LogLine { "{@file} is missing or damaged" }
}

pub fn Media.inside(data: Path) -> Media { Media { folder: "{data}/media" } }

fn Media.file(self, id: ShowId, checksum: Checksum) -> Path {
  "{@folder}/{id}/{codec.hex(checksum)}"
}

// Returns once the piece is safely on disk.
pub fn Media.save(self, id: ShowId, bytes: [u8]) -> Checksum {
  // So a file that's saved again, as when it's restored, gets the same bytes.
  claim before io.save(file, saved, _) { file == @file(id, sha256.sha256(saved)) }

  checksum = sha256.sha256(bytes)
  _hold = Hold([checksum])
  io.make_folders("{@folder}/{id}")
  io.save(@file(id, checksum), bytes)
  checksum
}

pub fn Media.load(self, id: ShowId, checksum: Checksum) -> Piece {
  claim if succeeds { result.matches(checksum) }

  file = @file(id, checksum)
  bytes = io.read(file) catch io.Error { reason: :missing, .. } { fail Lost { file } }
  piece.verify(bytes, checksum) catch e {
    if e is :damaged { fail Lost { file } }
    fail error.new(500, "a saved piece is malformed")
  }
}

// Returns false if the file is missing or doesn't match its checksum, and fails if it can't tell.
// Other clients are served as it reads, however slow the disk is.
pub fn Media.is_sound(self, id: ShowId, checksum: Checksum) -> Bool {
  // A failure to find the file isn't enough. It has other bytes, or an open folder lacks its name.
  claim if succeeds and not result {
    any checksum_of(path) returned found { path == @file(id, checksum) and found != checksum }
      or any io.Folder.exists(_, name) returned false { name == codec.hex(checksum) }
  }

  file = @file(id, checksum)
  found = cores.without_blocking(() => checksum_of(file)) catch e {
    match e {
      io.Error { reason: :missing, .. } => return false
      io.Error(failure) => fail failure
      cores.Interrupted(_) => fail io.error(file, :canceled)
    }
  }

  found == checksum
}

fn checksum_of(path: Path) -> Checksum {
  file = io.open(path)

  // A short read means the end, so a small file needs one byte to spare.
  var chunk = List.filled(min(file.size() + 1, max_chunk_size), u8(0))
  var hash = sha256.Sha256.new()
  loop {
    size = file.read_at(hash.size(), edit chunk)
    hash.add(chunk[..size])
    if size < chunk.size { return hash.digest() }
  }
}

pub fn Media.remove(self, id: ShowId) { io.remove_tree("{@folder}/{id}") }

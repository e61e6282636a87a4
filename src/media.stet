// The pieces' bytes. Each show has a folder, in which a piece's file is named by its checksum. So
// two uploads can't overwrite each other with different bytes, and damage on disk is noticed.
import codec
import cores
import error
import io
import sha256
import ./holds { Hold }
import ./piece { Checksum, Piece }
import ./show { ShowId }

const max_chunk_size = 256 << 10

pub type Media { folder: Path }

// A piece's file is missing from its folder, or doesn't match its checksum. Any other fault may
// pass.
pub data Lost { file: Path }

pub Lost is Shown {
  fn text(self) -> LogLine { "{@file} is missing or damaged" }
}

// A show's folder is missing, as when its disk isn't mounted, so nothing is known of its files.
pub data Away { folder: Path }

pub Away is Shown {
  fn text(self) -> LogLine { "the folder {@folder} is missing" }
}

pub fn Media.inside(data: Path) -> Media { Media { folder: "{data}/media" } }

fn Media.folder_of(self, id: ShowId) -> Path { "{@folder}/{id}" }

fn Media.file(self, id: ShowId, checksum: Checksum) -> Path {
  "{@folder}/{id}/{codec.hex(checksum)}"
}

// Any pieces that the show already has count as lost if this makes their folder anew.
pub fn Media.make_folder(self, id: ShowId) { io.make_folders(@folder_of(id)) }

// Returns once the piece is safely on disk.
pub fn Media.save(self, id: ShowId, bytes: [u8]) -> Checksum {
  // So a file that's saved again, as when it's restored, gets the same bytes.
  claim before io.save(file, saved, _) { file == @file(id, sha256.sha256(saved)) }

  checksum = sha256.sha256(bytes)
  _hold = Hold([:file(checksum)])
  io.save(@file(id, checksum), bytes) catch io.Error { reason: :missing, .. } {
    fail Away { folder: @folder_of(id) }
  }

  io.sync_parent(@folder_of(id))  // An operator may have just made the folder.
  checksum
}

pub fn Media.load(self, id: ShowId, checksum: Checksum) -> Piece {
  claim if succeeds { result.matches(checksum) }

  file = @file(id, checksum)
  bytes = io.read(file) catch io.Error { reason: :missing, .. } {
    (@open_in_folder(id, checksum) else fail Lost { file }).read_all()
  }

  piece.verify(bytes, checksum) catch e {
    if e is :damaged { fail Lost { file } }
    fail error.new(500, "a saved piece is malformed")
  }
}

// Returns false if the file is lost, and fails if it can't tell. Other clients are served as it
// reads, however slow the disk is.
pub fn Media.is_sound(self, id: ShowId, checksum: Checksum) -> Bool {
  // A failure to find the file isn't enough. It has other bytes, or an open folder lacks its name.
  claim if succeeds and not result {
    any checksum_of(_) returned found { found != checksum }
      or io.Folder.open failed io.Error { reason: :missing, .. }
  }

  claim before io.open(opened) { opened == @file(id, checksum) }
  claim before io.Folder.open_to_read(opened) { opened == @folder_of(id) }
  claim before io.Folder.open(_, name) { name == codec.hex(checksum) }

  path = @file(id, checksum)
  cores.without_blocking(() => {
    file = io.open(path) catch io.Error { reason: :missing, .. } {
      @open_in_folder(id, checksum) else return false
    }

    checksum_of(file) == checksum
  }) catch cores.Interrupted(_) {
    fail io.error(path, :canceled)
  }
}

// A published show's piece is lost even if its whole folder is missing, since nothing is dropped.
pub fn Media.needs_restoring(self, id: ShowId, checksum: Checksum) -> Bool {
  not (@is_sound(id, checksum) catch Away(_) { false })
}

// Looks again for a file that wasn't found, and returns none if the show's folder is there without
// it. One open folder answers both, since the disk may have just come back.
fn Media.open_in_folder(self, id: ShowId, checksum: Checksum) -> io.File? {
  folder = io.Folder.open_to_read(@folder_of(id)) catch io.Error { reason: :missing, .. } {
    fail Away { folder: @folder_of(id) }
  }

  folder.open(codec.hex(checksum)) catch io.Error { reason: :missing, .. } { return none }
}

fn checksum_of(file: io.File) -> Checksum {
  // A short read means the end, so a small file needs one byte to spare.
  var chunk = List.filled(min(file.size() + 1, max_chunk_size), u8(0))
  var hash = sha256.Sha256.new()
  loop {
    size = file.read_at(hash.size(), edit chunk)
    hash.add(chunk[..size])
    if size < chunk.size { return hash.digest() }
  }
}

pub fn Media.remove(self, id: ShowId) { io.remove_tree(@folder_of(id)) }

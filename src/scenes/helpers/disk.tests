// Does to a show's files what a bad disk or an operator might.
import io
import server/scenarios {
  main_host, read_file_bytes, remove_file, set_disk_fault, stored_rows, write_file,
}
import ./pieces { TestPiece }
import ./server { exchange, receive }

fn only_show_id() -> Text {
  [row] = stored_rows("shows") else panic("there isn't just one show")
  row.value.split('"').first_where(word => word.size == 32) else panic("the show has no id")
}

// Returns the folder that has the pieces of the only show.
pub fn media_folder() -> Text { "data/media/{only_show_id()}" }

pub fn file_of(saved: TestPiece) -> Text { "{media_folder()}/{saved.checksum()}" }

pub fn is_on_disk(path: Str) -> Bool { main_host().edit_disk(disk => disk.is_folder(path)) }

// ## One piece

// The ways to lose a piece. To spoil it is to change the last byte of its file.
pub type Loss = spoiled | removed | cut_short | grown

pub fn lose(saved: TestPiece, loss: Loss = :spoiled) {
  var bytes = saved.bytes()
  match loss {
    :spoiled => bytes[bytes.size - 1] ^= 1
    :removed => return remove_file(file_of(saved))
    :cut_short => _ = bytes.pop()
    :grown => bytes.push(0)
  }

  write_file(file_of(saved), bytes)
}

pub fn mend(saved: TestPiece) { write_file(file_of(saved), saved.bytes()) }

// Puts a folder in a file's place while `steps` run, so that it can't be read.
pub fn while_unreadable(saved: TestPiece, steps: fn()) {
  file = file_of(saved)
  bytes = read_file_bytes(file) else panic("there's no such file")
  remove_file(file)
  main_host().edit_disk(disk => disk.folders[file] = true)
  steps()
  main_host().edit_disk(disk => { _ = disk.folders.swap_remove(file) })
  write_file(file, bytes)
}

// Sends a request, and holds up its check at this piece's file while `steps` run. Returns the
// reply.
pub fn during_check(client: Str, request: [u8], saved: TestPiece, steps: fn()) -> Text {
  set_disk_fault(:stalled(file_of(saved)))
  expect exchange(client, request) == ""
  steps()
  set_disk_fault(:ok)
  receive(client)
}

// ## Whole folders

// Renames media/ while `steps` run, as if its disk weren't mounted. An empty one may stand in.
pub fn while_media_is_away(has_stand_in: Bool, steps: fn()) {
  main_host().run_function(() => {
    io.rename("data/media", "data/away")
    if has_stand_in { io.make_folders("data/media") }
  })

  steps()
  main_host().run_function(() => {
    io.remove_tree("data/media")
    io.rename("data/away", "data/media")
  })
}

pub fn remove_media_folder() {
  id = only_show_id()
  main_host().run_function(() => io.remove_tree("data/media/{id}"))
}

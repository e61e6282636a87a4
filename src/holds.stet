// Keeps a file from being saved while its piece is being dropped. Otherwise an upload could mend
// the file just after it was found lost, and a sound piece would be dropped.
import error
import tasks
import ./piece { Checksum }

const released = tasks.Notify.new()

shared port Held = HeldFiles { add_all, remove_all }

default Held = HeldFiles {}

type HeldFiles { checksums: Set<Checksum> = Set() }

// Adds none of them if any is there already, so two requests never wait for each other.
fn HeldFiles.add_all(edit self, checksums: [Checksum]) -> Bool {
  if checksums.any(checksum => @checksums.has(checksum)) { return false }
  @checksums.extend(checksums)
  true
}

fn HeldFiles.remove_all(edit self, checksums: [Checksum]) {
  for checksum in checksums { @checksums.swap_remove(checksum) }
}

// Nobody else can hold these files until this is dropped.
pub unique type Hold { checksums: List<Checksum> } cleanup release(checksums)

// Waits until nobody holds any of the files.
pub fn Hold.new(take checksums: List<Checksum>) -> Hold {
  if not released.wait_until(forever, () => Held.add_all(checksums)) {
    fail error.new(503, "the server is stopping")
  }

  Hold { checksums }
}

fn release(checksums: [Checksum]) {
  Held.remove_all(checksums)
  released.wake_all()
}

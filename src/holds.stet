// Has requests take turns at a file or a folder, from what they do on disk until the store says so.
import error
import tasks
import ./piece { Checksum }
import ./show { ShowId }

pub type Target =
  // It can't be saved while its piece's loss is being noted. Otherwise an upload could mend the
  // file just after it was found lost, and a sound piece would be dropped or asked for.
  | file(Checksum)
  // It can't be made while the show's first piece is being saved. Otherwise it could be made anew
  // while the disk with that piece is away.
  | folder(ShowId)

const released = tasks.Notify.new()

shared port Held = HeldTargets { add_all, remove_all }

default Held = HeldTargets {}

type HeldTargets { targets: Set<Target> = Set() }

// Adds none of them if any is there already, so two requests never wait for each other.
fn HeldTargets.add_all(edit self, targets: [Target]) -> Bool {
  if targets.any(target => @targets.has(target)) { return false }
  @targets.extend(targets)
  true
}

fn HeldTargets.remove_all(edit self, targets: [Target]) {
  for target in targets { @targets.swap_remove(target) }
}

// Nobody else can hold these until this is dropped.
pub unique type Hold { targets: List<Target> } cleanup release(targets)

// Waits until nobody holds any of them.
pub fn Hold.new(take targets: List<Target>) -> Hold {
  if not released.wait_until(forever, () => Held.add_all(targets)) {
    fail error.new(503, "the server is stopping")
  }

  Hold { targets }
}

fn release(targets: [Target]) {
  Held.remove_all(targets)
  released.wake_all()
}

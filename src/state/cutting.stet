// Changes which of a show's frames are left out.
part of state

pub fn State.cuts(self, id: ShowId) -> Cuts {
  claim result == @cuts_of(id)

  @cut_lists.get(id)?.cuts else Cuts {}
}

// Cuts some ranges or keeps them again, together with any publication that this allows.
pub fn State.change_cuts(
  edit self,
  name: Name,
  action: Action,
  ranges: [Span],
  sound: Set<Checksum>,
) {
  // Just the frames that it names are cut, or kept again.
  claim if succeeds {
    (old @shows).row(name) is some(found) and every frame in 0..found.frame_count {
      @cuts_of(found.id).has(frame)
        == if covers(ranges, frame) {
          action is :cut
        } else {
          (old self).cuts_of(found.id).has(frame)
        }
    }
  }

  // A repairing show's encoders will be asked afresh exactly if its cuts have changed.
  claim if succeeds and (old @shows).row(name) is some(found) and found.stage is :repairing {
    if @cuts_of(found.id) == (old self).cuts_of(found.id) {
      identical(self, old self)
    } else {
      @repair_changes > old @repair_changes
        and @cut_lists.row(found.id) is some(list)
        and list.change > old @repair_changes
    }
  }

  claim if succeeds and (old self).is_valid() { @is_valid() and @plays_only_from(name, sound) }

  found = @show(name)
  if found.stage is :published { fail Rejection.published }
  earlier = @cuts(found.id)
  cuts = earlier.after(action, ranges, found.span())
  if cuts != earlier { @set_cuts(name, cuts, sound) }
}

fn State.set_cuts(edit self, name: Name, take cuts: Cuts, sound: Set<Checksum>) {
  found = @show(name)
  if found.stage is :repairing { @repair_changes += 1 }
  @cut_lists.put(found.id, CutList { cuts, change: @repair_changes })
  if found.stage is :repairing { @assemble(name, sound) }
}

// Returns whether a show has had its cuts changed since `repair_changes` had this value.
pub fn State.was_recut_since(self, id: ShowId, changes: Int) -> Bool {
  @cut_lists.read(id, list => list.change > changes) else false
}

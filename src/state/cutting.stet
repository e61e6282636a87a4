// Changes which of a show's frames are left out.
part of state

pub fn State.cuts(self, id: ShowId) -> Cuts {
  claim result == @cuts_of(id)

  @cut_lists.get(id)?.cuts else Cuts {}
}

// Cuts some ranges or keeps them again, together with any publication that this allows.
pub fn State.change_cuts(
  edit self,
  name: Name,
  action: Action,
  ranges: [Span],
  sound: Set<Checksum>,
) {
  // Just the frames that it names are cut, or kept again.
  claim if succeeds {
    (old @shows).row(name) is some(found) and every frame in 0..found.frame_count {
      @cuts_of(found.id).has(frame)
        == if covers(ranges, frame) {
          action is :cut
        } else {
          (old self).cuts_of(found.id).has(frame)
        }
    }
  }

  claim if succeeds and (old self).is_valid() { @is_valid() and @plays_only_from(name, sound) }

  found = @show(name)
  if found.stage is :published { fail Rejection.published }
  earlier = @cuts(found.id)
  cuts = earlier.after(action, ranges, found.span())
  if cuts != earlier { @set_cuts(name, cuts, sound) }
}

fn State.set_cuts(edit self, name: Name, take cuts: Cuts, sound: Set<Checksum>) {
  found = @show(name)
  @cut_lists.put(found.id, CutList { cuts })
  if found.stage is :repairing { @assemble(name, sound) }
}

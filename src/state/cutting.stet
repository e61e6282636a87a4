// Changes which of a show's frames are left out.
part of state

// A refusal isn't a failure, which would undo the drops that are made in the same change.
pub type Salvage = cut(List<Span>) | refused(Rejection)

pub fn State.cuts(self, id: ShowId) -> Cuts {
  claim result == @cuts_of(id)

  @cut_lists.get(id)?.cuts else Cuts {}
}

// Cuts some ranges or keeps them again, together with any publication that this allows.
pub fn State.change_cuts(
  edit self,
  name: Name,
  action: Action,
  ranges: [Span],
  sound: Set<Checksum>,
) {
  // Just the frames that it names are cut, or kept again.
  claim if succeeds {
    (old @shows).row(name) is some(found) and every frame in 0..found.frame_count {
      @cuts_of(found.id).has(frame)
        == if covers(ranges, frame) {
          action is :cut
        } else {
          (old self).cuts_of(found.id).has(frame)
        }
    }
  }

  // A repairing show's encoders will be asked afresh exactly if its cuts have changed.
  claim if succeeds and (old @shows).row(name) is some(found) and found.stage is :repairing {
    if @cuts_of(found.id) == (old self).cuts_of(found.id) {
      identical(self, old self)
    } else {
      @repair_changes > old @repair_changes
        and @cut_lists.row(found.id) is some(list)
        and list.change > old @repair_changes
    }
  }

  claim if succeeds and (old self).is_valid() { @is_valid() and @plays_only_from(name, sound) }

  found = @show(name)
  if found.stage is :published { fail Rejection.published }
  earlier = @cuts(found.id)
  cuts = earlier.after(action, ranges, found.span())
  if cuts != earlier { @set_cuts(name, cuts, sound) }
}

// Cuts a repairing show's breaks and publishes it, if they total at most `most` frames.
pub fn State.salvage(edit self, name: Name, most: Int, sound: Set<Checksum>) -> Salvage {
  // It cuts just the frames that it lists, which no feed could play, and at most `most` of them.
  claim if succeeds and result is :cut(spans) {
    (old @shows).row(name) is some(found)
      and spans.sum(span => span.end - span.first) <= most
      and every frame in 0..found.frame_count {
        was = (old self).cuts_of(found.id)
        @cuts_of(found.id).has(frame) == (was.has(frame) or covers(spans, frame))
          and covers(spans, frame) == is_break(@pieces, found, was, frame)
      }
  }

  claim if succeeds and result is :cut(_) { @shows.row(name)?.stage == :published }
  claim if succeeds and result is :refused(_) { identical(self, old self) }
  claim if succeeds and (old self).is_valid() { @is_valid() and @plays_only_from(name, sound) }

  found = @show(name)
  match found.stage {
    :recording(_) => fail Rejection.pending
    :published => fail Rejection.published
    :repairing => {}
  }

  breaks = @breaks(found)
  if breaks.sum(span => span.size()) > most { return :refused(:broken) }
  cuts = @cuts(found.id).after(:cut, breaks, found.span()) catch reason {
    // No break is past the end, so `bad` means that no frame would be kept.
    return :refused(if reason is :bad { :broken } else { reason })
  }

  proof leaves_no_break(@pieces, found, @cuts_of(found.id), cuts)
  @set_cuts(name, cuts, sound)
  :cut(breaks)
}

fn State.set_cuts(edit self, name: Name, take cuts: Cuts, sound: Set<Checksum>) {
  found = @show(name)
  if found.stage is :repairing { @repair_changes += 1 }
  @cut_lists.put(found.id, CutList { cuts, change: @repair_changes })
  if found.stage is :repairing { @assemble(name, sound) }
}

// Returns whether a show has had its cuts changed since `repair_changes` had this value.
pub fn State.was_recut_since(self, id: ShowId, changes: Int) -> Bool {
  @cut_lists.read(id, list => list.change > changes) else false
}

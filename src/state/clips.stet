// Turns a show's splice list into the parts of saved pieces that have its frames.
part of state

// Some frames of one stored piece.
pub data Clip { file: PieceFile, file_size: Size, span: Span }

pub data Playlist { id: ShowId, frame_count: Int, clips: List<Clip> }

pub fn State.playlist(self, name: Name) -> Playlist {
  // A show can be played exactly if it's published.
  claim if @is_valid() { succeeds == (@shows.row(name)?.stage == :published) }

  // The clips have each kept frame once and in order, from the feed that the splice list names for
  // it.
  claim if succeeds and @is_valid() {
    @shows.row(name) is some(found)
      and @splice_lists.row(found.id) is some(saved)
      and result.id == found.id
      and result.frame_count == frames_in(result.clips).size
      and frames_in(result.clips)
        == range_list(0, found.frame_count).filter(frame => not @cuts_of(found.id).has(frame))
      and every clip in result.clips {
        any splice in saved.splices { is_clip_of(clip, splice, @pieces, found.id) }
      }
  }

  found = @show(name)
  clips = @clips(found.id, @splices(found.id))
  Playlist { id: found.id, frame_count: clips.sum(clip => clip.span.size()), clips }
}

fn State.clips(self, id: ShowId, splices: [Splice]) -> List<Clip> {
  // Looking a piece up copies its label, which may have millions of fresh points, and cuts may put
  // it in thousands of splices. So a splice that's all in its feed's latest piece needs no lookup.
  var clips = List<Clip>(), latest = Map<Size, Clip>()
  for splice in splices {
    if latest.get(splice.feed) is some(clip) and clip.file.span.has_all(splice.span) {
      clips.push(Clip { ..clip, span: splice.span })
    } else {
      found = @clips_of(id, splice)
      if found.last() is some(last) { latest[splice.feed] = last }
      clips.append(found)
    }
  }

  clips
}

fn State.clips_of(self, id: ShowId, splice: Splice) -> List<Clip> {
  claim if are_well_filed(@pieces) {
    every clip in result { is_clip_of(clip, splice, @pieces, id) }
  }

  claim if are_well_filed(@pieces) and every frame in splice.span.first..splice.span.end {
    has_frame(@pieces, id, splice.feed, frame)
  } {
    follow_on(result, splice.span.first, splice.span.end)
  }

  found = @pieces_in(id, splice.feed, splice.span)
  proof leave_no_gap(found, @pieces, id, splice.feed, splice.span)
  found.map(stored => {
    span = stored.label.span.overlap(splice.span) else panic("pieces_in finds only overlaps")
    Clip { file: stored.file(splice.feed), file_size: stored.size, span }
  })
}

// The numbers of the frames that the clips play, in turn.
spec fn frames_in(clips: [Clip]) -> [Int] {
  clips.flat_map(clip => range_list(clip.span.first, clip.span.end))
}

// Each clip begins where the one before it ends, and together they go from `first` to `end`.
spec fn follow_on(clips: [Clip], first: Int, end: Int) -> Bool {
  if clips.size == 0 { return first == end }
  clips[0].span.first == first
    and clips[clips.size - 1].span.end == end
    and every i in 1..clips.size { clips[i - 1].span.end == clips[i].span.first }
}

// The clip's piece is saved in the splice's feed, and its frames are in both.
spec fn is_clip_of(clip: Clip, splice: Splice, pieces: Pieces, id: ShowId) -> Bool {
  whole = clip.file.span
  pieces.row((id, splice.feed, whole.first)) is some(stored)
    and stored.label.span == whole
    and stored.checksum == clip.file.checksum
    and max(whole.first, splice.span.first) <= clip.span.first
    and clip.span.end <= min(whole.end, splice.span.end)
}

// Turns a show's splice list into the parts of saved pieces that have its frames.
part of state

// Some frames of one stored piece.
pub data Clip { file: PieceFile, file_size: Size, span: Span }

pub data Playlist { id: ShowId, frame_count: Int, clips: List<Clip> }

pub fn State.playlist(self, name: Name) -> Playlist {
  // A show can be played exactly if it's published.
  claim if @is_valid() { succeeds == (@shows.row(name)?.stage == :published) }

  // The clips have each kept frame once and in order, from the feed that the splice list names for
  // it.
  claim if succeeds and @is_valid() {
    @shows.row(name) is some(found)
      and @splice_lists.row(found.id) is some(saved)
      and result.id == found.id
      and result.frame_count == frames_in(result.clips).size
      and frames_in(result.clips) == @cuts_of(found.id).kept_frames(0, found.frame_count)
      and every clip in result.clips {
        any splice in saved.splices { is_clip_of(clip, splice, @pieces, found.id) }
      }
  }

  found = @show(name)
  splices = @splices(found.id)
  prove if @is_valid() { is_saved_path(splices, @pieces, found, @cuts_of(found.id)) }
  prove if @is_valid() {
    path.frames_of(splices) == @cuts_of(found.id).kept_frames(0, found.frame_count)
  } by {
    path.plays_each_frame_once(splices, found.frame_count, @cuts_of(found.id))
  }

  clips = @clips(found.id, splices)
  proof count_frames(clips)
  Playlist { id: found.id, frame_count: clips.sum(clip => clip.span.size()), clips }
}

fn State.clips(self, id: ShowId, splices: [Splice]) -> List<Clip> {
  claim if are_well_filed(@pieces) { are_clips_of(result, splices, @pieces, id) }

  var clips = List<Clip>(), latest = Map<Size, Clip>()
  for done, splice in splices {
    // The clips make up the splices so far, and each feed's latest is of one of its saved pieces.
    invariant if are_well_filed(@pieces) { are_clips_of(clips, splices[..done], @pieces, id) }
    invariant if are_well_filed(@pieces) {
      every feed, clip in latest { is_saved(clip.file, @pieces, id, feed) }
    }

    found = @clips_of(id, splice, latest.get(splice.feed))
    if found.last() is some(last) { latest[splice.feed] = last }
    proof adds_clips(clips, found, splices, done, @pieces, id)
    clips.append(found)
  }

  clips
}

fn State.clips_of(self, id: ShowId, splice: Splice, latest: Clip?) -> List<Clip> {
  proved require if are_well_filed(@pieces) and latest is some(clip) {
    is_saved(clip.file, @pieces, id, splice.feed)
  }

  claim if are_well_filed(@pieces) { make_up(result, splice, @pieces, id) }

  // Looking a piece up copies its label, which may have millions of fresh points, and cuts may put
  // it in thousands of splices. So a splice that's all in its feed's latest piece needs no lookup.
  if latest is some(clip) and clip.file.span.has_all(splice.span) {
    return [Clip { ..clip, span: splice.span }]
  }

  found = @pieces_in(id, splice.feed, splice.span)
  proof leave_no_gap(found, @pieces, id, splice.feed, splice.span)
  found.map(stored => {
    span = stored.label.span.overlap(splice.span) else panic("pieces_in finds only overlaps")
    Clip { file: stored.file(splice.feed), file_size: stored.size, span }
  })
}

// The numbers of the frames that the clips play, in turn.
spec fn frames_in(clips: [Clip]) -> [Int] {
  clips.flat_map(clip => range_list(clip.span.first, clip.span.end))
}

// Each clip begins where the one before it ends, and together they go from `first` to `end`.
spec fn follow_on(clips: [Clip], first: Int, end: Int) -> Bool {
  if clips.size == 0 { return first == end }
  clips[0].span.first == first
    and clips[clips.size - 1].span.end == end
    and every i in 1..clips.size { clips[i - 1].span.end == clips[i].span.first }
}

spec fn is_saved(file: PieceFile, pieces: Pieces, id: ShowId, feed: Int) -> Bool {
  pieces.row((id, feed, file.span.first)) is some(stored)
    and stored.label.span == file.span
    and stored.checksum == file.checksum
}

// The clip's piece is saved in the splice's feed, and its frames are in both.
spec fn is_clip_of(clip: Clip, splice: Splice, pieces: Pieces, id: ShowId) -> Bool {
  is_saved(clip.file, pieces, id, splice.feed)
    and max(clip.file.span.first, splice.span.first) <= clip.span.first
    and clip.span.end <= min(clip.file.span.end, splice.span.end)
}

// Each piece that has any of the splice's frames has a clip from its file.
spec fn miss_no_file(clips: [Clip], splice: Splice, pieces: Pieces, id: ShowId) -> Bool {
  every first: Int {
    if pieces.row((id, splice.feed, first)) is some(stored) and overlaps(stored, splice.span) {
      any clip in clips { clip.file.checksum == stored.checksum }
    }
  }
}

spec fn has_frames(splice: Splice, pieces: Pieces, id: ShowId) -> Bool {
  every frame in splice.span.first..splice.span.end { has_frame(pieces, id, splice.feed, frame) }
}

// The clips are of just the splice's pieces, and have its frames in turn if those are all saved.
spec fn make_up(clips: [Clip], splice: Splice, pieces: Pieces, id: ShowId) -> Bool {
  every clip in clips { is_clip_of(clip, splice, pieces, id) }
    and miss_no_file(clips, splice, pieces, id)
    and if has_frames(splice, pieces, id) { follow_on(clips, splice.span.first, splice.span.end) }
}

// The same, for a list of splices.
spec fn are_clips_of(clips: [Clip], splices: [Splice], pieces: Pieces, id: ShowId) -> Bool {
  every clip in clips {
    any splice in splices { is_clip_of(clip, splice, pieces, id) }
  }
    and every splice in splices { miss_no_file(clips, splice, pieces, id) }
    and if every splice in splices { has_frames(splice, pieces, id) } {
      frames_in(clips) == path.frames_of(splices)
    }
}

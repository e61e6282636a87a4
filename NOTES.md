# Notes

## Open questions
None.

## Rules that must always hold
1. A published show has every kept frame exactly once and in order, and no cut frame.
2. A show begins, switches to a feed, and resumes after a cut only at one of that feed's fresh points.
3. No complete path through the verified pieces that remain has fewer switches than the published one. Resuming on the same feed isn't a switch.
4. A damaged piece never gets into a show, whether the damage is to its frames or to its label. A show is never published with a piece that was already lost when the request that publishes it arrived.
5. A show that can be completed isn't left waiting. It's published if there's a path, and otherwise the encoders are asked for frames that would make one, in as many rounds as that takes. An encoder that only answers each `NEED`, with one piece of just those frames, never gets `ERR full`.
6. A feed is asked for every frame of a break that it lacks, however long the break is. It's never asked for a frame that it has or that's cut, except that a published show's lost piece is asked for whole.
7. Until a producer deletes its show, a piece that was confirmed is kept as it is, unless it's lost and the show is unpublished. So a piece is never dropped because its show's folder was missing, or if its file is sound, even if it's uploaded again while the show is being checked.
8. A published show's cuts, splice list and frames never change. Restoring a file brings back the same bytes.
9. `SALVAGE` never cuts a frame that some feed could play, or more than `most` frames.
10. Only a feed's own encoder adds to it or restores its files, and only a producer opens, cuts, closes, plays or deletes a show. No token is in both roles' lists.

## Other rules
These add to README.md and the two pages that it links to in docs/.

### Publishing
- A second `DONE` or `CLOSE` does nothing.
- A broken show is published by the first piece that completes a path, though a repair that's still on its way might have given fewer switches. If no encoder can bridge a break, it stays unpublished until a producer cuts the break.
- Where feeds would carry the show equally far, the one that's listed first in `OPEN` is used.
- A switch is made at the first fresh point of the unbroken stretch that it enters, which may be well before the hole that it avoids. That stretch carries on across a cut if the feed can resume there, whatever it has of the cut frames.

### Uploading
- An encoder may go on uploading until the show is published, even after its `DONE`, or while the show is being checked.
- A piece counts against its feed's quota once for each hole that it fills, so one that adds nothing doesn't count. An encoder that sends one frame at a time, at 30 a second, gets `ERR full` after 55 minutes of recording.

### Asks
- An encoder is asked about a repairing show once on each connection, apart from follow-ups, drops and changes of cuts. If its feed lacks nothing that would help, it gets no `NEED`, but still gets `ENOUGH`.
- An encoder gets a follow-up only once its feed has a break's first frame and all that it was asked for on the way there, and still can't play it. Each of its connections then hears what a new one would, less the frames that it has already been asked for.
- A lead-in may go back further than the encoder needs. One that has a later fresh point can read `BREAKS`, and send less.
- A request's drops, its own piece or cuts, and any publication take effect together, so encoders are asked afresh at most once for it, and not at all if it publishes the show.

### Lost files
- A request that meets a file that can't be read changes nothing. A `CLOSE` or the last `DONE` leaves the show recording, a repair isn't kept, and any lost pieces that it had found stay until the next request finds them. If `PLAY` meets one, no encoder is asked for it.
- A link in a show's folder that leads nowhere is a file that can't be read, and isn't lost, since its disk may be away.
- A request that reads no file and saves none works while its show's folder is missing, as a `CLOSE` that finds no path does. A show with no saved pieces gets its folder from its next piece.
- A lost piece that no splice list would use, and no upload overlaps, isn't looked for. That includes one whose frames are all cut. It still counts for `HOLES` and `BREAKS`.
- An upload that gets `ERR conflict` or `ERR full` still drops the lost pieces that it overlaps. One that gets `ERR bad` or `ERR damaged` doesn't.
- One upload restores every lost piece of its feed that it has whole, whether or not the splice list uses it, and whatever its other frames hold.
- Feeds that have the very same piece share its file, so it's lost or mended for all of them. `PLAY` asks only the one that it was about to play, and an upload from any of them ends that ask.

### Cuts
- A malformed range or `most` gets `ERR bad` whatever the show's stage, but a range past the end of a published show gets `ERR published`. `most` has no upper limit.
- `SALVAGE` reads no files if the breaks that are already known rule it out. It gets `ERR full` only if it wouldn't get `ERR broken`, and its drops stand then too.
- If another request publishes the show during their check, `CUT`, `UNCUT` and `SALVAGE` get `ERR published`, and change no cuts.

### Deleting
- `DELETE` hides a show at once, but replies only when its files are erased, which takes minutes for a million pieces. If they can't be, it still replies `OK`, and they're erased at the next start.
- An upload or a check that's overtaken by its show's deletion gets `ERR missing`, even if another show has taken the name. So does an upload whose `PIECE` line was read before its show was opened.

### Connections
- Every producer may use every show. An encoder is told that a show it doesn't record is missing.
- A producer is disconnected after five minutes of silence, and an encoder that has signed in isn't. A request may pause for a minute, and has ten to arrive. A producer may stop reading what it's sent for a minute, and an encoder for ten.

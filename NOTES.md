# Notes

## Open questions
None.

## Rules that must always hold
1. A published show has every kept frame exactly once and in order, and no cut frame. A *cut* is a range of frames that a producer has left out, and the other frames are *kept*.
2. A show begins, switches to a feed, and resumes after a cut only at one of that feed's fresh starting points.
3. No complete path through the verified pieces that remain has fewer switches than the published one. Resuming on the same feed isn't a switch.
4. A damaged piece never gets into a show, whether the damage is to its frames or to its label. A show is never published with a piece that was already lost when the request that publishes it arrived. A saved piece is *lost* if its file is missing from its folder, or doesn't match its checksum.
5. A show that can be completed isn't left waiting: it's published if there's a path, and otherwise the encoders are asked for frames that would make one, in as many rounds as that takes.
6. Until a producer deletes its show, a piece that was confirmed is kept as it is, unless it's lost and the show is unpublished. A piece whose file is sound is never dropped, even if it's uploaded again while the show is being checked.
7. A published show's cuts, splice list and frames never change. Restoring a file brings back the same bytes.
8. Only a feed's own encoder adds to it or restores its files, and only a producer opens, cuts, closes, plays or deletes a show. No token is in both roles' lists.
9. `SALVAGE` never cuts a frame that some feed could play, or more than `most` frames.
10. A feed is asked for every frame of a break that it lacks, however long the break is.
11. No feed is asked for a frame that it has, or for a cut frame, except that a published show's lost piece is asked for whole.
12. No piece is dropped because its show's folder was missing.
13. An encoder that only answers each `NEED`, with one piece of just those frames, never gets `ERR full`.

## Other rules
- The producer says in advance how long a show is. All of its encoders number its frames alike, from 0.
- A show is assembled once every encoder has said that it's done, or a producer has closed it, and not at the first complete path.
- A broken show is published by the first piece that completes a path, though a repair that's still on its way might have given fewer switches. If no encoder can bridge a break, it stays unpublished until a producer cuts the break.
- A deleted show's name may be used again. A piece or a `DONE` that's sent after the new `OPEN` counts for the new show.
- Where feeds would carry the show equally far, the one that's listed first in `OPEN` is used.
- A switch is made at the first fresh point of the unbroken stretch that it enters, which may be well before the hole that it avoids. That stretch carries on across a cut if the feed can resume there, whatever it has of the cut frames.
- A feed's frames are taken to be one stream, so playback runs on from one of its pieces into the next without a fresh point.
- A piece that differs from its feed's earlier ones, in a shared frame or in whether that's fresh, is refused whole.
- An encoder may go on uploading after its `DONE`, until the show is published. A second `DONE` or `CLOSE` does nothing.
- An ask's lead-in may go back further than the encoder needs. One that has a later fresh point can read `BREAKS`, and send less.
- An encoder gets a follow-up only once its feed has a break's first frame and all that it was asked for on the way there, and still can't play it. Each of its connections then hears what a new one would, less the frames that it has already been asked for.
- Otherwise an encoder is asked about a repairing show once on each connection, unless the show has pieces dropped or its cuts changed. If its feed lacks nothing that would help, it gets no `NEED`, but still gets `ENOUGH`.
- A piece that fills several holes counts once for each against its feed's quota, and one that adds nothing doesn't count. An encoder that sends one frame at a time, at 30 a second, gets `ERR full` after 55 minutes of recording.
- An upload that's overtaken by its show's deletion gets `ERR missing`, even if another show has taken the name. So does one whose `PIECE` line was read before its show was opened.
- Every producer may use every show. An encoder is told that a show it doesn't record is missing.
- A producer is disconnected after five minutes of silence, and an encoder that has signed in isn't. A request may pause for a minute, and has ten to arrive. A producer may stop reading what it's sent for a minute, and an encoder for ten.
- `DELETE` hides a show at once, but replies only when its files are erased, which takes minutes for a million pieces. If they can't be, it still replies `OK`, and they're erased at the next start.
- A request that meets a file that can't be read changes nothing. A `CLOSE` or the last `DONE` leaves the show recording, a repair isn't kept, the cuts stay as they were, and any lost pieces that it had found stay until the next request finds them.
- A request that reads no file and saves none works while its show's folder is missing, as a `CLOSE` that finds no path does. A show with no saved pieces gets its folder from its next piece.
- A link in a show's folder that leads nowhere is a file that can't be read, and isn't lost, since its disk may be away.
- A lost piece that no splice list would use, and no upload overlaps, isn't looked for. That includes one whose frames are all cut. It still counts for `HOLES` and `BREAKS`.
- An upload that gets `ERR conflict` or `ERR full` still drops the lost pieces that it overlaps. One that gets `ERR bad` or `ERR damaged` doesn't.
- A request's drops, its own piece or cuts, and any publication take effect together, so encoders are asked afresh at most once for it, and not at all if it publishes the show.
- Uploads are taken while their show is being checked, and count for it. A request whose show is deleted during its check gets `ERR missing`.
- Feeds that have the very same piece share its file, so it's lost or mended for all of them. `PLAY` asks only the one that it was about to play, and an upload from any of them ends that ask.
- `PLAY` asks for just the piece that stops it, and not for a file that can't be read. Every restart forgets these asks, with no `ENOUGH`.
- One upload restores every lost piece of its feed that it has whole, whether or not the splice list uses it, and whatever its other frames hold.
- A malformed range or `most` gets `ERR bad` whatever the show's stage, but a range past the end of a published show gets `ERR published`. `most` has no upper limit.
- Cuts that touch count as one toward the 10,000.
- `SALVAGE` reads no files if the breaks that are already known rule it out. It gets `ERR full` only if it wouldn't get `ERR broken`, and its drops stand then too.
- If another request publishes the show during their check, `CUT`, `UNCUT` and `SALVAGE` get `ERR published`, and change no cuts.

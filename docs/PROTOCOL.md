# The protocol
This page is for whoever writes an encoder or a producer's client. [README.md](../README.md) explains the terms and has a sample session, and [NOTES.md](../NOTES.md) has the rarer cases.

## Requests
A request is a line of words, and its reply is `OK …` or `ERR word`. A listing is `OK n`, followed by n lines. Frames are numbered from 0, and a range such as `60-119` includes both ends. A name is 1 to 64 letters, digits, `-`, `_` or `.`.

A connection begins with `PRODUCER token` or `ENCODER token`. An encoder's token decides which feed it writes to.

| A producer sends | To |
|-|-|
| `OPEN show frames encoder encoder …` | Begin a show of that many frames |
| `CLOSE show` | End the recording without waiting for each encoder's `DONE` |
| `CUT show range range …` | Leave those frames out |
| `UNCUT show range range …` | Keep those frames again |
| `CUTS show` | List the cuts in order, with those that touch joined |
| `SALVAGE show most` | Cut a repairing show's breaks and publish it, if they total at most `most` frames, and list what it cut |
| `STATUS show` | Get `recording` and the encoders that aren't done, or `repairing`, or `published` |
| `SHOWS` | List each show's name, the length that it was opened with, and its status |
| `BREAKS show` | List the kept ranges that no feed can play |
| `SPLICES show` | List a published show's ranges, each with the encoder that it's taken from |
| `PLAY show` | Get `OK frames`, and then the published show's kept frames, encoded as in a piece |
| `DELETE show` | Remove a show and its pieces |

| An encoder sends | To |
|-|-|
| `PIECE size sha256` | Upload the piece that follows, which has that many bytes and that checksum, in hex |
| `DONE show` | Say that it has uploaded what it recorded |
| `HOLES show` | List the ranges that its own feed lacks, whether or not they're cut |
| `BREAKS show` | List the kept ranges that no feed can play |

## Pieces
A piece begins with its *label*, the line `show first-last fresh fresh …`, which lists in rising order any of its frames where playback can begin afresh. Each frame follows, as its size in four bytes, big-endian, and then its contents. The checksum covers all of that. `OK` means that the piece is on disk. Pieces may come in any order, and may repeat or overlap.

## Repairs
If a recording ends with no complete path, each encoder is sent `NEED show first-last` for the stretches that its feed lacks in and just before the breaks. It should upload what it has of those. `ENOUGH show` says that its asks about the show are over, here because it has been published or deleted. These lines can come before or after any reply, but never inside one. An encoder needn't read them while it sends a piece, but should before it sends the next. One that signs in later is asked then.
- For each break, a feed is asked for all that it lacks of the break, and for **the last 300 frames that it lacks before it**. If it has more than 300 frames in a row just before the break, it's asked for **as many as it has there**. That *lead-in* may go back past earlier breaks, but no further than the feed's last known fresh point, or the start of the kept stretch. Frames that the feed has don't use it up.
- Ranges that touch or overlap are joined, and the lines come in order. An encoder may upload more than it's asked for.
- If an encoder sends a lead-in and the break's first frame, and none of them is a fresh point, it's sent `NEED` lines for its new lead-in, and so on. Each round doubles the frames that it has before the break, so 15 go back a day. These follow-ups add to its earlier asks, and repeat none of their frames.

## Cuts
A cut is a range of frames that's left out. The other frames are *kept*, and they are the show that's published. Frames keep their numbers everywhere, and cut ones are still uploaded and stored.
- A request's ranges may be in any order, and may overlap each other or earlier cuts. They take effect together, or not at all. No range, a malformed one, one past the end, or leaving no frame kept gets `ERR bad`. A published show's cuts can't change.
- Playback can't run through a cut, so **end a cut just before a fresh point.** Each kept stretch has to begin at a fresh point of the feed that plays it, even if that feed played the stretch before. Any frames before the first such point are a break.
- Resuming on the same feed isn't a switch. No line of `SPLICES` spans a cut, and no ask goes back past one.
- When its cuts change, a recording show stays recording. A repairing one is published if it now has a path, and otherwise its encoders are sent their `NEED` lines afresh, with no `ENOUGH` between.
- `SALVAGE` goes by the breaks that are left after its check, counting the lost pieces that it finds and the repairs that arrive meanwhile. If those total more than `most`, or no frame would be kept, it gets `ERR broken` and cuts nothing, though its drops stand. A recording show gets `ERR pending`.

## Lost pieces
A saved piece is lost if its file is missing from its show's folder, or doesn't match its checksum.
- Before `CLOSE`, the last `DONE`, a repair, `CUT`, `UNCUT` or `SALVAGE` publishes a show, the server reads back every piece that the splice list would use, which is that request's *check*. It drops those that are lost, and checks its next choice likewise. The reply waits for this.
- In an unpublished show, an upload drops any lost piece of its feed that it overlaps.
- A dropped piece is as if it had never been uploaded, and the log names its show, encoder and frames. If the show stays repairing, its encoders are sent their `NEED` lines afresh, with no `ENOUGH` between.
- A file that can't be read for another reason isn't lost. The request gets `ERR down`, and drops, cuts and publishes nothing.
- If an unpublished show has saved pieces and its folder is missing, they aren't lost either. A request that would read or save any of its files gets `ERR down`, changes nothing, and doesn't make the folder. Such a show can still be deleted.

A published show drops nothing. Its lost pieces are restored instead.
- `PLAY` ends the connection at a lost piece. If that feed's encoder uploads a piece that has all of its frames and fresh points, exactly as they were, the file is restored and the reply is `OK`.
- The saved piece that stopped `PLAY` is *wanted*. Its encoder hears `NEED` with its whole range, once on each of its connections, including those that sign in later. This ask alone may have cut frames, or ones that `HOLES` doesn't list. It stands until the file is restored, an upload or a `PLAY` finds it sound, or the show is deleted. `ENOUGH` follows once the show has no such ask left for that encoder. A restart forgets these asks, with no `ENOUGH`, until the next `PLAY`.
- A published show's pieces count as lost if its folder is missing, and restoring one makes the folder.

## Names
A deleted show's name can be used again, but a request names its show only by name. So a late piece or `DONE`, sent after the new `OPEN`, counts for the new show. Give each airing a name of its own, such as `news-2027-01-09`.

## Errors
| `ERR` | Means |
|-|-|
| `unknown` | This client has no such command, or not with those words. |
| `denied` | The token is wrong. |
| `busy` | The server lacks room or memory. |
| `long` | A line or a piece is over its limit. |
| `bad` | An argument or a piece is malformed or out of range, or would cut every frame. |
| `encoder` | No encoder has that name. |
| `exists` | A show already has that name. |
| `missing` | There's no such show, or this encoder doesn't record it. |
| `damaged` | The piece doesn't match its checksum. |
| `conflict` | The piece differs from an earlier one of its feed, in a shared frame or in whether that's fresh. None of it is kept. |
| `published` | The show is published, so it can't be cut, and the piece restores no file. |
| `pending` | The show isn't published yet, or is to be salvaged while it's recording. |
| `broken` | Salvaging would cut more frames than the producer allows, or all of them. |
| `full` | There would be too many shows, or pieces in a feed, or cuts in a show. |
| `down` | The server has a fault of its own, such as a full disk. |

The server closes the connection after the first four. After `down` or no reply, a write may or may not have happened, and it's safe to send again. A request that publishes a show reads it back first, so allow for that in a client's timeout, as [OPERATING.md](OPERATING.md#speed) describes.

## Limits
There may be 100,000 shows. A show has up to 10,000,000 frames, 10,000 cuts (those that touch count as one) and 2 to 16 feeds, a piece has up to 64 MiB, and a line has up to 4,096 bytes. A feed takes 100,000 pieces while its show is recording, and once it's repairing, one for each of the show's frames, which is up to 10,000,000. So a repair never gets `ERR full`. No smaller quota would leave room for every ask, since an encoder that keeps reconnecting may be asked for a frame at a time.

# Reviews

## 2027-01-09, again, of what the review below didn't try
**One bug was found,** at the very edge of a feed's quota. Everything here was tried on the built server.

### Bug: a feed is asked for more pieces than its quota has room for, and its show is left waiting
**Input.** `OPEN s 3600000 a b`. Below, i goes from 0 to 3,399, and n is 1000 × i. b's own copy is whole. Its fresh points are each n, and each even frame from 3,400,000 on.
1. For each i, a sends the 990 frames from n, with n fresh. b sends each even frame from 3,400,000 on as a piece of its own, which is 100,000 pieces.
2. After `CLOSE`, b hears 103,400 `NEED` lines: `690-999`, `1690-1999` and so on, and then each odd frame from 3,400,001.
3. a sends `3400000-3599999 3400000`, and nothing more.
4. On the same connection, b answers every `NEED`, follow-ups included, in the order that it heard them, with one piece of just those frames. To save an hour, I sent one piece for the 100,000 odd frames, which counts the same against the quota. This step takes about 11 minutes.

**The right answer.** Every piece gets `OK`, and the show is published. README.md says that the quota "leaves room for one for each ask", and NOTES.md's rule 5 says that a show that can be completed isn't left waiting. b sent no more than a piece for each ask.

**What it did.** b was sent 110,200 asks, with room for 110,001. Its last 199 pieces, from `3201000-3201389` on, got `ERR full`, and the show stayed `repairing` with 199 breaks. On a new connection b was asked for the same 199, and the first got `ERR full` again. So b can't complete the show, though it has every frame.

Without step 3, the show is published, so a's repair does harm. With step 3, the server from before the shorter asks (6b0b776) publishes it too.

### Also tried, with no bug
- A full disk, imitated by refusing writes past 8 MiB, with and without a restart. Writes got `ERR down`, `PLAY` and `DELETE` worked, and uploads then went on with nothing lost.
- A disk error at each of 119 calls on files in turn, through uploads, a `CLOSE` and a repair. Each request that failed could be sent again, and nothing was dropped.
- Data saved by five earlier versions, back to the first, with shows at each stage. They got the shorter asks and follow-ups, and played correctly.
- 245 drawn shows in which encoders answered asks on several connections, as files were spoiled and producers cut and closed the show. Each was published, restored and played correctly.
- Real waits: an encoder that was silent for 11 minutes, a 64 MiB piece sent at 1 Mbit/s, an 11-minute `PLAY`, and a player that paused for 55 s at a time.
- A show of 14 GB, a piece with 5,600,000 fresh points, 32 pieces of 64 MiB at once, 1,500 `CLOSE`s at once, 16 feeds with 60% of their files lost, and odd paths for `--data`.

Not tried: a real power loss, and restoring from the store's backup tool.

### For the owner to decide
The six gaps below still stand, and there's one more.

7. **When memory is short, `PLAY` can reply `OK` and then end the connection, though no piece is lost.** The server library does this, and README.md gives a lost piece as the only cause. Should it say how much memory to allow?
   - With `STET_MEMORY=512M`, 3 of 8 players that read 64 MiB pieces at 8 Mbit/s got no frames. With `2G`, 5 of 16 players that had closed their sending side were cut off.
   - With `256M`, the labels of about 120 shows, each with 200,000 fresh points, filled the store. Writes got `ERR down`, and published shows that were each one piece couldn't be played, even after a restart, until others were deleted.

## 2027-01-09, of the shorter asks and all before them
**No bug was found.** Everything here was tried on the built server.

- About 3,000 drawn shows on two to four feeds, against a model written for this review: asks, holes, breaks, cuts, reconnecting, salvaging, the fewest switches and playback. Fresh points were 30 to 5,000 frames apart, including 299 to 302. Encoders answered in parts and out of order. No follow-up repeated a frame, and no show that could be completed was left waiting.
- 40 kills and shutdowns while 12 connections uploaded overlapping pieces across a `CLOSE`. No confirmed frame was lost, and each show then played correctly.
- Files that were cut short, emptied, lengthened, swapped, linked or replaced by a folder. Deleting a show as it played, a second server on the same data, and a data folder that's a link.
- Strangers, the other role's token, pipelined and half-closed connections, an ask in the middle of a line, odd names and ranges, and README.md's sessions.
- 16 feeds of 10,000,000 frames, all of them fresh points, through a repair, a restart, `SALVAGE` and `PLAY`.

Not tried: a full disk, a real power loss, and a feed near its quota.

### For the owner to decide
These gaps could hurt a user, worst first. README.md or NOTES.md names each of the first five.

1. **If media/ is away for a moment, a show's pieces are dropped for good.** Both feeds had all of a show. With media/ renamed, as if its disk weren't mounted, `CLOSE` replied `OK` and dropped both. Once it was back, the show was `repairing` and both feeds had nothing. Should a missing folder get `ERR down`?
2. **A late piece for a deleted show can air in a new one of the same name.** After `DELETE r` and `OPEN r`, a's old piece was accepted, and its new one got `ERR conflict`. The show was published with the old frames, though b had all of the new ones.
3. **One bad file can keep a show off the air though another feed has all of it.**
   - Before publishing, if a's file can't be read (here it was a folder), `CLOSE` gets `ERR down`, and so does sending the piece again. It lasts until someone mends or removes the file that the log names.
   - After publishing, if a's file is spoiled, `PLAY` replies `OK` and then ends the connection. `STATUS` still says `published`, a's `HOLES` is empty, and a gets no `NEED`, so its encoder can't tell what to send.
4. **Follow-ups are slow for a feed whose fresh points are very far apart.** a sent one-second pieces and lost one near the end. b sent `0-99 0`, has no other fresh point, and sent just what it was asked for. An hour's show took 359 rounds and 2 s. A day's took 8,639 rounds and over 6 minutes, where one piece with the same frames took 1 s. This bears on NOTES.md's first question: a lead-in that doubled each round would need about 14.
5. **A search's time goes by fresh points too, and a `CUT` causes one for each connected encoder.** README.md counts only pieces. With 16 feeds of 10,000,000 fresh points in just 1,600 pieces, a search took 0.5 s, and the `STATUS` after a `CUT` waited 9 s.
6. **media/ can't be a link to another disk.** The server starts, and then every upload gets `ERR down`, with the reason in the log. README.md doesn't say so. Linking the whole data folder works.

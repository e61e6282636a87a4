# Reviews

## 2027-01-09, of the shorter asks and all before them
**No bug was found.** Everything here was tried on the built server.

- About 3,000 drawn shows on two to four feeds, against a model written for this review: asks, holes, breaks, cuts, reconnecting, salvaging, the fewest switches and playback. Fresh points were 30 to 5,000 frames apart, including 299 to 302. Encoders answered in parts and out of order. No follow-up repeated a frame, and no show that could be completed was left waiting.
- 40 kills and shutdowns while 12 connections uploaded overlapping pieces across a `CLOSE`. No confirmed frame was lost, and each show then played correctly.
- Files that were cut short, emptied, lengthened, swapped, linked or replaced by a folder. Deleting a show as it played, a second server on the same data, and a data folder that's a link.
- Strangers, the other role's token, pipelined and half-closed connections, an ask in the middle of a line, odd names and ranges, and README.md's sessions.
- 16 feeds of 10,000,000 frames, all of them fresh points, through a repair, a restart, `SALVAGE` and `PLAY`.

Not tried: a full disk, a real power loss, and a feed near its quota.

### For the owner to decide
These gaps could hurt a user, worst first. README.md or NOTES.md names each of the first five.

1. **If media/ is away for a moment, a show's pieces are dropped for good.** Both feeds had all of a show. With media/ renamed, as if its disk weren't mounted, `CLOSE` replied `OK` and dropped both. Once it was back, the show was `repairing` and both feeds had nothing. Should a missing folder get `ERR down`?
2. **A late piece for a deleted show can air in a new one of the same name.** After `DELETE r` and `OPEN r`, a's old piece was accepted, and its new one got `ERR conflict`. The show was published with the old frames, though b had all of the new ones.
3. **One bad file can keep a show off the air though another feed has all of it.**
   - Before publishing, if a's file can't be read (here it was a folder), `CLOSE` gets `ERR down`, and so does sending the piece again. It lasts until someone mends or removes the file that the log names.
   - After publishing, if a's file is spoiled, `PLAY` replies `OK` and then ends the connection. `STATUS` still says `published`, a's `HOLES` is empty, and a gets no `NEED`, so its encoder can't tell what to send.
4. **Follow-ups are slow for a feed whose fresh points are very far apart.** a sent one-second pieces and lost one near the end. b sent `0-99 0`, has no other fresh point, and sent just what it was asked for. An hour's show took 359 rounds and 2 s. A day's took 8,639 rounds and over 6 minutes, where one piece with the same frames took 1 s. This bears on NOTES.md's first question: a lead-in that doubled each round would need about 14.
5. **A search's time goes by fresh points too, and a `CUT` causes one for each connected encoder.** README.md counts only pieces. With 16 feeds of 10,000,000 fresh points in just 1,600 pieces, a search took 0.5 s, and the `STATUS` after a `CUT` waited 9 s.
6. **media/ can't be a link to another disk.** The server starts, and then every upload gets `ERR down`, with the reason in the log. README.md doesn't say so. Linking the whole data folder works.

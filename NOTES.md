# Notes

## Open questions
SPEC.md is a brief, so these were decided here. The owner may want them otherwise.

- **When is a show assembled?** Once every encoder has said that it's done, or a producer has closed the show. Publishing at the first complete path would be sooner, but the next piece might have saved a switch.
- **Does a repair wait for the other encoders?** No. A broken show is published by the first piece that completes a path, though a repair that's still on its way might have given fewer switches. Pieces that come later are refused.
- **Does the show's first frame have to be a fresh point?** Yes, in the feed that it's taken from, since nobody could play it otherwise.
- **What if no encoder can bridge a break?** The show stays unpublished. It's never published with a hole.
- **Who says how long a show is?** The producer, in advance. All of its encoders number its frames alike, from 0.
- **Should a deleted show's name be usable again?** It is. A piece that the server had begun to read never goes to the new show. But a request names its show only by name, so a piece that's sent or sent again after the new `OPEN` does, if the same encoder records that and the frames fit, and a late `DONE` counts for it too. A producer can avoid that by not reusing a name. Ruling it out would take an id in each request, or never freeing a name.
- **Should the server mend or avoid a piece that's damaged on its own disk?** It does neither, and the file has to be restored from a backup. The show can be published with that piece though another feed is whole, and `PLAY` then stops there. The encoder's good copy gets `ERR down`, or `ERR published`. It could be allowed to replace the file, or each file could be read again before publishing.
- **Is the quota of pieces high enough?** An encoder that sends one frame at a time, at 30 a second, gets `ERR full` after 55 minutes. It can send the rest as repairs if the show is broken, but has room for only 100,001 more pieces. A higher quota would cost memory, and slow each repair.
- **May one token be both a producer's and an encoder's?** Yes, if it's put in both lists. The server could refuse to start instead.

## Rules that must always hold
1. Every frame of a published show appears exactly once, and in order.
2. A show begins, and each switch enters a feed, only at one of that feed's fresh starting points.
3. No complete path through the verified pieces has fewer switches than the published one.
4. A damaged piece never gets into a show, whether the damage is to its frames or to its label.
5. A show that can be completed isn't left waiting: it's published if there's a path, and otherwise the encoders are asked for frames that would make one.
6. A piece that was confirmed isn't lost or replaced, and a published show doesn't change, until a producer deletes the show.
7. Only a feed's own encoder adds to it, and only a producer opens, closes, plays or deletes a show.

## Other rules
- Where feeds would carry the show equally far, the one that's listed first in `OPEN` is used.
- A switch is made at the first fresh point of the unbroken stretch that it enters, which may be well before the hole that it avoids.
- A feed's frames are taken to be one stream, so playback runs on from one of its pieces into the next without a fresh point.
- A piece that differs from its feed's earlier ones, in a shared frame or in whether that's fresh, is refused whole.
- An encoder may go on uploading after its `DONE`, until the show is published. A second `DONE` or `CLOSE` does nothing.
- An ask goes back to the feed's last known fresh point, or to frame 0. An encoder that has a later fresh point can read `BREAKS`, and send less.
- An encoder is asked about a show once on each connection. If its feed lacks nothing that would help, it gets no `NEED`, but still gets `ENOUGH`.
- A piece that fills several holes counts once for each against its feed's quota, and one that adds nothing doesn't count.
- An upload that's overtaken by its show's deletion gets `ERR missing`, even if another show has taken the name. So does one whose `PIECE` line was read before its show was opened.
- Every producer may use every show. An encoder is told that a show it doesn't record is missing.
- A producer is disconnected after five minutes of silence, and an encoder that has signed in isn't. A request may pause for a minute, and has ten to arrive. A producer may stop reading what it's sent for a minute, and an encoder for ten.
- `DELETE` hides a show at once, but replies only when its files are erased, which takes minutes for a million pieces. If they can't be, it still replies `OK`, and they're erased at the next start.

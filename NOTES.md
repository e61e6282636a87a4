# Notes

## Open questions
SPEC.md is a brief, so these were decided here. The owner may want them otherwise.

- **When is a show assembled?** Once every encoder has said that it's done, or a producer has closed the show. Publishing at the first complete path would be sooner, but the next piece might have saved a switch.
- **Does a repair wait for the other encoders?** No. A broken show is published by the first piece that completes a path, though a repair that's still on its way might have given fewer switches. Pieces that come later are refused.
- **Does the show's first frame have to be a fresh point?** Yes, in the feed that it's taken from, since nobody could play it otherwise.
- **What if no encoder can bridge a break?** The show stays unpublished. It's never published with a hole.
- **Who says how long a show is?** The producer, in advance. All of its encoders number its frames alike, from 0.

## Rules that must always hold
1. Every frame of a published show appears exactly once, and in order.
2. A show begins, and each switch enters a feed, only at one of that feed's fresh starting points.
3. No complete path through the verified pieces has fewer switches than the published one.
4. A damaged piece never gets into a show, whether the damage is to its frames or to its label.
5. A show that can be completed isn't left waiting: it's published if there's a path, and otherwise the encoders are asked for frames that would make one.
6. A piece that was confirmed isn't lost or replaced, and a published show doesn't change, until a producer deletes the show.
7. Only a feed's own encoder adds to it, and only a producer opens, closes, plays or deletes a show.

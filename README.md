# splicer

A TCP server that assembles one complete show from the damaged uploads of two or more encoders. It switches feeds only at fresh starting points, and as seldom as it can. If the uploads have no complete path, it asks the encoders for the stretches that would bridge each break. Then it publishes the show with a splice list. A producer can cut frames out of a show, including any breaks that are left at air time.

## Running it
Build it with `stet build`, and then, in bash:

```bash
export PRODUCER_TOKENS=pat:producer-secret-0001
export ENCODER_TOKENS=east:encoder-secret-0001,west:encoder-secret-0002
tmp/main --listen 127.0.0.1:9000 --data data &
sleep 1
```

Make real tokens from 16 random bytes. The server exits with 2 if a token is in both lists. The connection isn't encrypted, so keep it on a private network or in a tunnel.

This session plays a producer on descriptor 3, and the two encoders on 4 and 5. The show has eight frames.

```bash
exec 3<>/dev/tcp/127.0.0.1/9000 4<>/dev/tcp/127.0.0.1/9000 5<>/dev/tcp/127.0.0.1/9000
hear() { read -r line <&"$1"; echo "$line"; }
say() { echo "$2" >&"$1"; hear "$1"; }
bytes() { echo "$1"; shift; printf '\0\0\0\2%s' "$@"; }  # a label, and frames of two bytes
piece() {
  to=$1; shift
  echo "PIECE $(bytes "$@" | wc -c) $(bytes "$@" | sha256sum | cut -c1-64)" >&"$to"
  bytes "$@" >&"$to"; hear "$to"
}

say 3 'PRODUCER producer-secret-0001'  # OK
say 4 'ENCODER encoder-secret-0001'    # OK
say 5 'ENCODER encoder-secret-0002'    # OK
say 3 'OPEN news 8 east west'          # OK
piece 4 'news 0-3 0' e0 e1 e2 e3       # OK
piece 5 'news 2-3 2' w2 w3             # OK
piece 5 'news 5-7' w5 w6 w7            # OK
say 4 'DONE news'                      # OK
say 5 'DONE news'                      # OK
hear 4                                 # NEED news 4-7
hear 5                                 # NEED news 4-4
piece 5 'news 4-4' w4                  # OK
hear 4                                 # ENOUGH news
say 3 'SPLICES news'                   # OK 2
hear 3                                 # 0-1 east
hear 3                                 # 2-7 west
say 3 'PLAY news'                      # OK 8
head -c 48 <&3 | tr -d '\0\2'          # e0e1w2w3w4w5w6w7
```

**A live show's** length isn't known in advance. Open it too long, and cut its tail once it ends. This one runs for four frames:

```bash
say 3 'OPEN match 1000000 east west'   # OK
piece 4 'match 0-3 0' e0 e1 e2 e3      # OK
say 3 'CUT match 4-999999'             # OK
say 3 'CLOSE match'                    # OK
say 3 'PLAY match'                     # OK 4
head -c 24 <&3 | tr -d '\0\2'          # e0e1e2e3
```

Cutting the tail after the recording has ended works too, but until then the show is `repairing`, and its encoders are asked for the tail.

## Where to read more
- [docs/PROTOCOL.md](docs/PROTOCOL.md) is for whoever writes an encoder or a producer's client. It has every request, error and limit, and the rules for repairs, cuts and lost pieces.
- [docs/OPERATING.md](docs/OPERATING.md) is for whoever runs the server. It covers the settings, the data folder, backups, speed and memory.

## What's proved
**Saved shows.** These are true of a new store, and every change that the server can make keeps them true (`State.rules` in src/state.stet, in the terms of src/state/terms.stet):
- A published show's splice list has every kept frame exactly once and in order, and no cut frame. It takes each from a feed whose saved pieces have it.
- The show begins, switches to a feed, and resumes after a cut only at one of that feed's saved fresh points.
- No complete path through that show's saved pieces has fewer switches.
- A show that's `repairing` has no complete path through its saved pieces. A `CLOSE` or a last `DONE` that succeeds leaves a show either repairing or published.
- Until a show is deleted, its length, its encoders and its splice list aren't altered or removed. Nor are its saved pieces, except by a drop while it's unpublished. Once it's published, it stays so, gets no more pieces, and its cuts don't change.
- A feed's saved pieces never overlap.

Here a saved piece is its label and checksum in the store. That the piece's file has the frames and the label that were uploaded is only tested. The proofs take the store's own code on trust, and if the store is damaged or edited by hand, nothing checks that the first four rules still hold.

**Uploads.**
- A piece is accepted, or loaded to be played or compared, only if it matches its checksum. That's checked each time.
- Of an upload's frames, exactly those that its feed lacks are picked to be saved.
- A repairing show's feed is found to have room for any piece.
- An upload notes the newest show, and its piece is never added to a show that was opened after that one.

Only tested: that it notes this as the piece begins to arrive, reading the `PIECE` line and the label, refusing a piece that contradicts its feed, saying `ERR full` only of one that has no room, and replying `OK` only once it's saved.

**Lost pieces.**
- A request publishes a show only if each piece that the splice list uses is on that request's list of sound files. Reading a file back puts it on the list only if it was found sound.
- A piece is dropped only if its file has just been found lost, or the same request has saved it anew.
- A file is found lost for a drop only if it has been read and has another checksum, or its name has been looked for in its show's open folder and isn't there. So a missing folder drops nothing.
- An upload makes a show's folder only if it has just found that the show has no pieces, or to restore a file.
- A file is always saved under the checksum of its bytes, so restoring can't give a piece other bytes.

**That a file which is found sound really is sound is only tested,** including the comparison with its checksum before a show is published. So are these: that a file's checksum is worked out from all of its bytes, that only a published show is restored, that each request starts with an empty list and goes by that one, that no upload mends a file between its last reading and the drop, that a piece saved anew is put back, which uploads drop or restore a piece, and when a published show's lost piece is asked for.

**Cutting.** A `CUT` or an `UNCUT` that succeeds changes just the frames of its show that it names, keeps at least one, and leaves at most 10,000 cuts. A `SALVAGE` that succeeds publishes the show. It cuts exactly the frames that it lists, which are the kept ones that no feed's saved pieces could play once its lost pieces were dropped, and they total at most `most`. One that's refused for its breaks changes nothing but those drops. Reading the ranges and `most`, wording the listings, and which error a request gets are only tested.

**Playing.** `PLAY` picks parts of saved pieces that have each kept frame once and in order, and no other, each from the feed that the splice list names for it. It sends the number of those frames, and then those parts in turn, each from the file with that piece's checksum, and split between frames. It leaves none out unless it ends the connection. It says `OK` only once it has tried to load the first piece. That a lack of memory before then gets `ERR busy` is only tested.

**Breaks and asks.** These hold in src/repair.stet and src/feed.stet, for any feeds and any cuts:
- The holes are exactly the frames that a feed lacks, and the breaks are exactly the kept frames that no feed can play from a fresh point in the same kept stretch.
- The search finds a path exactly if there's no break.
- The *needed* frames are exactly those that a feed lacks on the way to a broken frame. That way begins at the feed's last fresh point, or at the start of the kept stretch if it has none there.
- If the encoders' own copies have a path, so do the feeds once each encoder has sent what it has of the needed frames. This assumes that each encoder's uploads match its copy.
- An ask is exactly the needed frames that are in a break or its lead-in, including the longer lead-in of a feed that has many frames in a row there. The other needed frames are *withheld*, for follow-ups.
- An ask has every frame of a break that the feed lacks, and no frame that the feed has or that's cut.
- If an encoder's own copy can play a break's first frame, it has the last frame that its feed lacks on the way there. An ask includes that frame, and a follow-up never leaves it withheld. A follow-up takes only withheld frames that a new ask would take, and takes none unless a break is waiting for one.

Of the asks that the server works out from its store for a repairing show, all that's proved is that they have every frame of a break that the feed lacks, and none that it has or that's cut. So **how short the server's asks are is only tested:** that it shortens them, and that the least lead-in is 300 frames. These are only tested too: that a connection remembers what was withheld, that it gets a follow-up whenever an upload calls for one, and that the rounds are few and end in a path.

The feeds that are read from the store have just a show's saved frames and fresh points, and the list of an encoder's broken shows misses none. Encoders' connections watch a counter for news. It goes up whenever a show begins or ceases to be repairing, has pieces dropped, or has its cuts changed while it's repairing. Choosing the show and the feed for `HOLES`, `BREAKS` and `NEED`, wording those lines and `SPLICES`, and sending `NEED` and `ENOUGH` at the right times are only tested.

**Deleting.** Removing a show by its name removes no other. A show's folder is erased only once that show has been marked as deleted, which is checked each time. Erasing succeeds only once the store has none of the show's pieces. Naming that folder, and that `DELETE` passes on the name that it was given, are only tested.

**Who may do what.** A show is opened, cut, salvaged, closed, played or deleted only on a connection that has given a producer's token. A piece is added only on one that has given an encoder's, and only to the feed of that token's owner. Adding a piece, dropping one and `DONE` change no cuts. Checking a token is the library's work, and reading the two lists of tokens from the settings is only tested.

None of the proofs says that a valid request is accepted, that a command never panics, or what a crash leaves on disk.

**Also checked at run time.** A change to the store is refused if it would break either of the last two rules about saved shows, or if a show would begin or cease to be repairing without that counter going up.

**Only tested.** Drawn recordings on four feeds, with damaged pieces, lost files, repairs, cuts, salvaging, power losses and reused names, compare the server's replies, asks and playback with a frame-by-frame model. Some have feeds that drop out, and are asked in rounds, and some lose files once they're published, or have their folder taken away. Simulations cover clients that race, and crashes, power losses and disk faults during an upload, a drop, a publication, a salvage and a deletion. Other tests hold a check up at one file, while pieces arrive or are mended, or the show is cut, published or deleted. Signing in, parsing and what each command calls have ordinary tests. test/longest_show.py runs the built server with the largest piece and the longest show, test/repair_after_kill.py through a kill, test/lost_files.py with real files that are lost or can't be read, test/short_memory.py with more players than fit in memory, test/most_cuts.py with 10,000 cuts in the largest pieces, test/long_dropouts.py with a feed that's asked about 31,250 breaks in the longest show, test/distant_fresh_point.py with one that has to go back a day, test/quotas.py until it says `ERR full` of shows and of pieces, and test/many_asks.py with an encoder that has 99,000 broken shows. In slow/, most_pieces.py fills the feeds to their quota, large_salvage.py cuts and salvages such a show, most_asks.py has a full feed answer 110,200 asks, large_asks.py times other clients while an encoder is asked about large shows, large_check.py while a show of 3 GiB is read back, slow_players.py plays to slow readers when memory is short, and slow_link.py uploads slowly while asks are waiting.

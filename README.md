# splicer

A television network records each show through two or more encoders, and any of them may lose parts of it. splicer is a TCP server that takes their uploads and assembles one complete show, switching between them only where that's safe, and as seldom as it can. If they have all lost the same part, it asks them to send it again.

## How it works
A **show** is a run of frames, which all of its encoders number alike, from 0. A **producer** is a client who opens a show, says how long it is, and fetches it once it's finished.

An encoder uploads its recording in **pieces**, each of which has a range of frames and a checksum. All that one encoder has uploaded of a show is its **feed**, and the frames that a feed lacks are its **holes**.

Most frames of video depend on the ones before them. A **fresh point** is a frame that doesn't, and each piece lists its own. Playback can enter a feed only at a fresh point, and then runs on from piece to piece until it meets a hole. A **break** is a stretch of frames that no feed can play in this way.

A show is `recording` until every encoder has said that it's done, or a producer closes it. If it has no break, it's then `published` with a **splice list**, which says which feed each stretch is taken from. Otherwise it's `repairing`, and the server asks each encoder for the frames that would bridge the breaks.

Until a show is published, a producer can **cut** frames out of it, and the others are **kept**. To **salvage** a show is to cut whatever breaks are left at air time.

## Assembling your first show
Run these commands in bash, from the top of this project. They build the server and start it, with one producer and two encoders. It keeps its shows in the folder `data`.

```bash
stet build
export PRODUCER_TOKENS=pat:producer-secret-0001
export ENCODER_TOKENS=east:encoder-secret-0001,west:encoder-secret-0002
tmp/main --listen 127.0.0.1:9000 --data data &
server=$!
sleep 1
```

Next, connect the producer on descriptor 3, and the encoders east and west on 4 and 5. `say` sends a request and prints its reply, `hear` prints the next line, and `piece` uploads a piece.

```bash
exec 3<>/dev/tcp/127.0.0.1/9000 4<>/dev/tcp/127.0.0.1/9000 5<>/dev/tcp/127.0.0.1/9000
hear() { read -r line <&"$1"; echo "$line"; }
say() { echo "$2" >&"$1"; hear "$1"; }
bytes() { echo "$1"; shift; printf '\0\0\0\2%s' "$@"; }  # a label, and frames of two bytes
piece() {
  to=$1; shift
  echo "PIECE $(bytes "$@" | wc -c) $(bytes "$@" | sha256sum | cut -c1-64)" >&"$to"
  bytes "$@" >&"$to"; hear "$to"
}
```

The show has eight frames. A piece's label, such as `news 2-3 2`, gives its show, its range of frames and any fresh points. Neither encoder sends frame 4 at first, so frames 4 to 7 are a break, and both are asked for what they lack of it. Each comment shows what its line prints.

```bash
say 3 'PRODUCER producer-secret-0001'  # OK
say 4 'ENCODER encoder-secret-0001'    # OK
say 5 'ENCODER encoder-secret-0002'    # OK
say 3 'OPEN news 8 east west'          # OK
piece 4 'news 0-3 0' e0 e1 e2 e3       # OK
piece 5 'news 2-3 2' w2 w3             # OK
piece 5 'news 5-7' w5 w6 w7            # OK
say 4 'DONE news'                      # OK
say 5 'DONE news'                      # OK
hear 4                                 # NEED news 4-7
hear 5                                 # NEED news 4-4
```

West sends the missing frame, and the show is published. It begins on east's feed, and switches to west's at the fresh point on frame 2.

```bash
piece 5 'news 4-4' w4                  # OK
hear 4                                 # ENOUGH news
say 3 'SPLICES news'                   # OK 2
hear 3                                 # 0-1 east
hear 3                                 # 2-7 west
say 3 'PLAY news'                      # OK 8
head -c 48 <&3 | tr -d '\0\2'; echo    # e0e1w2w3w4w5w6w7
```

A live show's length isn't known in advance, so open it too long, and cut its tail once it ends. If you close it before you cut, its encoders are asked for the tail until you do. This one runs for four frames, and the last line stops the server.

```bash
say 3 'OPEN match 1000000 east west'   # OK
piece 4 'match 0-3 0' e0 e1 e2 e3      # OK
say 3 'CUT match 4-999999'             # OK
say 3 'CLOSE match'                    # OK
say 3 'PLAY match'                     # OK 4
head -c 24 <&3 | tr -d '\0\2'; echo    # e0e1e2e3
kill $server
```

To try it all again, remove the folder `data` first.

## Before you use it for real
- Make each token from 16 random bytes. The connection isn't encrypted, so keep it on a private network or in a tunnel.
- The pieces' files are in media/, inside the data folder. It can't be a link to a place outside that folder, or every upload gets `ERR down`. The whole data folder can be a link.
- Other clients wait while the server searches a show for its breaks. A search's time goes by fresh points as well as pieces, and a change of a repairing show's cuts causes a search for each of its connected encoders.

Two pages have the rest:
- [docs/PROTOCOL.md](docs/PROTOCOL.md) is for whoever writes an encoder or a producer's client. It has every request, error and limit, and the rules for repairs, cuts and lost pieces.
- [docs/OPERATING.md](docs/OPERATING.md) is for whoever runs the server. It covers the settings, backups, speed and memory.

## What's proved, and what's only tested
`stet prove` checks the proofs, which hold for every input. None of them says that a valid request is accepted, that a command never panics, or what a crash leaves on disk. They take the library that stores the data on trust, and assume that the store isn't damaged or edited by hand.

### The published show
These are proved of the pieces' saved labels, after every change that the server can make:
- The splice list has every kept frame exactly once and in order, and no cut frame. It takes each from a feed that has it.
- The show begins, switches to a feed, and resumes after a cut only at one of that feed's fresh points.
- No complete path through the show's pieces has fewer switches.
- A recording that ends is published if there's a path, and is `repairing` only while there's none.
- Until a show is deleted, its length and encoders stay as they are, and a published show's pieces, cuts and splice list do too. A feed's pieces never overlap, and are removed sooner only by a drop, as described below. The rules in this last point are also checked at run time.

`PLAY` is proved to send the number of kept frames, and then those frames in order, each from the file that the splice list calls for. It leaves none out unless it ends the connection, and says `OK` only once it has tried to load the first piece. That a file has the frames and the label that were uploaded is only tested, and so is `ERR busy` when memory is short.

### Uploads
A piece is compared with its checksum each time that it's accepted or loaded. It's proved that exactly the frames that its feed lacks are picked to be saved, that a repairing show's feed has room for them, and that they never go to a show that was opened after the upload noted the newest one.

It's only tested that the upload notes this as it begins, that its label is read correctly, that it's refused if it contradicts its feed, that it gets `ERR full` only if there's no room, and that `OK` comes only once it's saved.

### Breaks and asks
A frame is *needed* if a feed lacks it, and would have to play through it to bridge a break. For any feeds and cuts, it's proved that:
- Holes and breaks are worked out exactly, and a path is found exactly if there's no break.
- An ask for repairs has every frame that the feed lacks of a break, and no frame that it has or that's cut.
- An ask is just the needed frames that are in a break or shortly before it, and the others are withheld for follow-ups. A follow-up comes only if a break is waiting for a withheld frame, and never leaves that frame out.
- If the encoders' own copies have a path, so do the feeds once each has sent what it has of the needed frames. This assumes that its uploads match its copy.

It's also proved that no encoder's list of broken shows misses one, and that the counter which its connections watch rises whenever a show begins or ceases to be repairing, has pieces dropped, or has its cuts changed during repairs.

How short the server's own asks are is only tested. So is everything that a connection does with them: remembering what was withheld, sending `NEED` and `ENOUGH` at the right times, and getting to a path in a few rounds.

### Lost pieces
A piece is *lost* if its file has gone or is damaged. An unpublished show *drops* it, and a published one has its encoder *restore* it. It's proved that:
- A request publishes a show only from the files on its list of sound ones, and reading a file puts it there only if it's found sound.
- A piece is dropped only if the same request has saved it anew, or has just found that its file has another checksum or isn't in the show's open folder. So a missing folder drops nothing.
- An upload makes a show's folder only if it has just found that the show has no pieces, or to restore a file.
- A file is always saved under the checksum of its bytes, so restoring can't give a piece other bytes.

**That a file which is found sound really is sound is only tested,** and so is working out its checksum. It's also only tested that each request starts with an empty list and goes by that one, that no upload mends a file just before its drop, that a piece saved anew is put back, which uploads drop or restore a piece, and when a published show's lost piece is asked for.

### Cutting and deleting
It's proved that `CUT` and `UNCUT` change just the frames that they name, keep at least one, and leave at most 10,000 cuts. A `SALVAGE` that succeeds publishes the show, and cuts exactly the frames that it lists, which no feed could play and are no more than the producer allowed. One that's refused for its breaks changes nothing but its drops.

It's proved that removing a show removes no other, and that erasing it succeeds only once the store has none of its pieces. That a folder is erased only once its show is marked as deleted is checked each time. Naming that folder is only tested.

### Who may do what
It's proved that only a connection with a producer's token opens, cuts, salvages, closes, plays or deletes a show. An encoder adds only to its own feed, and changes no cuts. Checking a token is the library's work, and reading the lists of tokens is only tested.

### The tests
For every command, reading the request, choosing its show and feed, picking an error and wording the reply are only tested.
- `stet test` runs the real server on a simulated network and disk, in src/scenes/. Those tests have clients race, and crash the server, cut its power and fail its disk. They also compare randomly drawn recordings with a frame-by-frame model.
- `stet test --scripts` also runs the built server, from test/, with real files, short memory and the largest pieces and shows.
- The scripts in slow/ take minutes, and are run by hand. The top of each says what it checks and how to run it.

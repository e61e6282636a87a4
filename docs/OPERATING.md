# Running the server
This page is for whoever runs the server. [README.md](../README.md) explains the terms, and [PROTOCOL.md](PROTOCOL.md#limits) has the limits.

## Settings
| Setting | Gives |
|-|-|
| `--listen HOST:PORT` | The address where encoders and producers connect |
| `--data DIR` | The data folder, which is `data` by default |
| `PRODUCER_TOKENS`, `ENCODER_TOKENS` | Who may sign in, as `name:token,name:token` |
| `STET_MEMORY` | The most memory that the server may use |

Make each token from 16 random bytes. The connection isn't encrypted, so keep it on a private network or in a tunnel.

The server exits with 2 for a bad setting, such as a token that's in both lists. It exits with 3 if the data is in use, 4 if it's damaged, and 1 for any other failure.

## The data folder
The data folder has a store, which keeps the shows and the pieces' labels. It also has media/, with a folder for each show and a file for each piece, named by its SHA-256. To keep them on another disk, link the whole data folder. If media/ alone is a link to a place outside it, every upload gets `ERR down`.

A backup of the store doesn't include media/, so copy that too, after the store. **When you restore a backup, put media/ back in place before you start the server.** A show whose folder is missing just waits for it. But if a folder is only partly copied, its other pieces count as lost, and an unpublished show's are dropped for good as they're checked or overlapped.

If an unpublished show has saved pieces and **its folder in media/ is missing,** requests that need its files get `ERR down`, and the log names the folder. Put it back, or **make it again, empty, to give the pieces up.**

If `PLAY` meets a lost piece, the log names its file, and its encoder is asked for it. If the encoder no longer has it, copy the file from a backup.

## Speed
Each piece or change of cuts for a repairing show searches all of that show's pieces again, as `BREAKS` does, and other clients wait meanwhile. That takes about 0.05 s for 200,000 pieces, and 0.5 s for 1,600,000, so send a long repair in large pieces. A piece that leaves over 300 frames in a row with no fresh point may be searched again, for a follow-up, on each of its encoder's connections.

A search's time goes by fresh points too, and a change of a repairing show's cuts causes another search for each of its connected encoders. With 16 feeds of 10,000,000 fresh points in just 1,600 pieces, a search took 0.5 s, and the request after a `CUT` waited 9 s.

The check before publishing reads and hashes each piece that would be played, so allow for that in a client's timeout. On a fast disk it took about 0.9 s a gigabyte, plus 40 to 80 µs a piece: 9 s for 200,000 small pieces, and about two minutes for 1,600,000. Each round that finds a lost piece adds a search, a read of the pieces that take its place, and another read of the lost ones. Other clients are served during the reads, but their writes wait for each search, which takes a second or two at 1,600,000 pieces. `SALVAGE` searches twice in each round.

## Memory
`STET_MEMORY`, as in `STET_MEMORY=2G`, sets the server's limit, which is otherwise the container's or the machine's. A player that the server hasn't the memory to start gets `ERR busy` in place of `OK`, which may be after a wait of up to a minute. **A shortage later on can still cut a player off,** which looks like a lost piece, though no encoder is asked for one. While memory is short, so can a pause of a few seconds in its reading. Add these up, and set the limit to twice the total:
- **For each player,** the size of the show's largest piece, 16 bytes for each of that piece's frames and for each of its fresh points, and 300 bytes for each piece or splice that the show plays. That's about 70 MB for 64 MiB of video. `PLAY` reads each piece once, so where cuts have it go back and forth between feeds, it may hold a piece of each: 1.7 GB for 16 pieces of 64 MiB with millions of frames.
- **For the shows' labels,** which stay in memory until their show is deleted, 500 bytes for each saved piece and 16 for each fresh point. A day of one-second pieces on two feeds takes about 90 MB.
- For each upload that's arriving, three times its size.

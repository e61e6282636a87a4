// The connections that have asked to play a published show, and haven't had the reply. They've been
// sent every earlier reply, so if one is stopped for lack of memory, it can be told "ERR busy".
//
// A connection is removed when it's about to get "OK", or else when it ends.
import net

pub shared port Starting = StartingPlayers { add, remove }

default Starting = StartingPlayers {}

type StartingPlayers { sockets: Set<net.ConnId> = Set() }

fn StartingPlayers.add(edit self, socket: net.ConnId) { @sockets.add(socket) }

// Returns whether it was there.
fn StartingPlayers.remove(edit self, socket: net.ConnId) -> Bool { @sockets.swap_remove(socket) }

// The token that a collector last echoed for each peer, which State.rules asks for when one comes
// alive. It's only needed in the change that notes it, so it isn't saved.
import server/store
import ./liveness { Token }

pub type Echoes { latest: store.Table<Text, Token, store.Unsaved> = store.Table() }

pub Echoes is store.Tables

pub fn Echoes.new() -> Echoes { Echoes {} }

// main.stet proves that only POST /echoes calls this.
pub fn Echoes.note(edit self, peer: Str, token: Token) { @latest.put(peer, token) }

pub fn Echoes.forget(edit self, peer: Str) { @latest.remove(peer) }

pub fn Echoes.has(self, peer: Str, token: Token) -> Bool { @latest.get(peer) == token }

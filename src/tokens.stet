// Challenge tokens.
import codec
import siphash
import ./liveness { Token }

// Each run of the server makes its own, and never saves it. So a counter that a restored backup has
// set back doesn't give the same tokens again. An open challenge outlasts a restart all the same,
// because its token is in the peer's row.
pub type Secret { key: [u8; 16] }

pub fn Secret.random() -> Secret {
  var key = [u8(0); 16]
  for at, byte in Random.bytes(16) { key[at] = byte }
  Secret { key }
}

// The counter has a fixed width, so no two pairs of a peer and a counter are the same message.
pub fn Secret.token(self, peer: Str, counter: u64) -> Token {
  siphash.siphash(@key, concat([counter.be_bytes(), peer]))
}

pub fn to_text(token: Token) -> Text { codec.hex(token.be_bytes()) }

// Returns none unless the text is 16 hex digits.
pub fn from_text(text: Str) -> Token? {
  if text.size != 16 { return none }
  (try codec.from_hex(text)).be64(0)
}

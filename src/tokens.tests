test "a token depends on the secret, the peer and the counter" {
  var seen = Set<Token>()
  for secret in [Secret.random(), Secret.random()] {
    for peer in ["a", "a1", "1a", "b"] {
      for counter in 0..20 { seen.add(secret.token(peer, u64(counter))) }
    }
  }

  expect seen.size == 2 * 4 * 20
}

// This is the SipHash-2-4 paper's example, whose key and message count up from 0.
test "a token is the SipHash of the counter and then the peer" {
  secret = Secret { key: [0, 1, 2, 3, 4, 5, 6, 7, 8, 9, 10, 11, 12, 13, 14, 15] }
  peer = "\u{8}\u{9}\u{a}\u{b}\u{c}\u{d}\u{e}"
  expect secret.token(peer, 0x0001_0203_0405_0607) == 0xa129_ca61_49be_45e5
}

test "a token reads back from its text" (token: Token) { expect from_text(to_text(token)) == token }

test "only 16 hex digits are a token" {
  expect from_text("00000000000000ff") == 255
  expect from_text(each("", "ff", "00000000000000ff00", "00000000000000fg", "+00000000000000f"))
    is none
}

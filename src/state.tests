test "a peer's name is short and plain" {
  expect PeerName.of(each("a", "7", "oslo-1.eu_west", "fd00::1", "a".repeat(64))) is not none
  expect PeerName.of(each("", "..", "-a", "a b", "a/b", "a\r\nb", "å", "a".repeat(65))) is none
}

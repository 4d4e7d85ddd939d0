import ./decoding { adler32 }

expect adler32("Wikipedia") == 0x11e6_0398

test "joined CRCs are that of the whole" (a: List<u8>, b: List<u8>, zeros: u16) {
  c = List.filled(zeros, u8(0))
  expect Crc.of(a).then(Crc.of(b).then(Crc.of(c))) == Crc.of(a + b + c)
}

test "joined Adlers are that of the whole" (bytes: List<u8>, times: u8) {
  var one_copy = Adler.empty(), whole = Adler.empty()
  for byte in bytes { one_copy = one_copy.then(Adler.of_sums(1, byte, byte)) }
  for _ in 0..times { whole = whole.then(one_copy) }
  expect whole.value() == adler32(bytes.repeat(times))
}

import ./decoding { inflate }

test "every byte and every length of run reads back, from blocks with different codes" {
  var output = copy opening, expected = List<u8>()
  for favorite in [0, 270] {
    var counts = [0; symbol_count], bits = Bits { at: output.size }
    counts[favorite] = 1_000_000
    alphabet = Alphabet(counts)
    output.grow_by(2000, 0)
    alphabet.open_block(edit bits, edit output)
    for byte in 0..256 {
      bits.put_code(edit output, alphabet.literal(u8(byte)))
      bits.put_code(edit output, alphabet.run(min_run + byte))
      expected.grow_by(1 + min_run + byte, u8(byte))
    }

    alphabet.close_block(edit bits, edit output)
    output.truncate(bits.at)
  }

  expect inflate(output + closing(Adler.empty())) == expected
}

expect opening + closing(Adler.empty()) == [0x78, 0x01, 0x03, 0x00, 0, 0, 0, 1]

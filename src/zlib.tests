import ./decoding { inflate }

expect adler32("Wikipedia") == 0x11e6_0398
expect compress([]) == [0x78, 0x01, 0x03, 0x00, 0, 0, 0, 1]
expect compress("a") == [0x78, 0x01, 0x4b, 0x04, 0x00, 0, 0x62, 0, 0x62]

test "every byte and every length of run reads back" {
  for length in 0..600 {
    bytes = List.filled(length, u8(length % 256)) + [7]
    expect inflate(compress(bytes)) == bytes
  }
}

test "any bytes read back" (bytes: List<u8>) { expect inflate(compress(bytes)) == bytes }

test "a long run is small" { expect compress(List.filled(100_000, u8(0))).size < 700 }

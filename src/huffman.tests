expect codes_for([5, 50, 20, 5]).map(code => code.size) == [3, 1, 2, 3]

// The example in section 3.2.2 of RFC 1951, with each code's bits reversed.
expect canonical([3, 3, 3, 3, 3, 2, 4, 4]).map(code => code.bits) == [2, 6, 1, 5, 3, 0, 7, 15]

test "the codes are short enough, and leave no gap, however uneven the counts" (powers: List<u8>) {
  counts = [0, 0] + powers.first_items(284).map(power => 1 << (Int(power) % 30))
  codes = codes_for(counts)
  expect codes.sum(code => 1 << (max_code_size - Int(code.size))) == 1 << max_code_size
}

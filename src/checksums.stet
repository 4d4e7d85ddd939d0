// Checksums of separate pieces, which can be joined to give that of the whole.
import crc

// A CRC-32 is a remainder of polynomials, so later bytes multiply it by a power of x. scale is that
// power for these bytes. The highest bit is x^0.
pub type Crc { pub readonly value: u32 = 0, scale: u32 = one }

const one = u32(1) << 31
const polynomial = u32(0xedb8_8320)

// The scale of 2^k bytes.
const scales: List<u32> = List.filled_by(57, k => {
  var scale = one >> 8
  for _ in 0..k { scale = times(scale, scale) }
  scale
})

pub fn Crc.of(bytes: [u8]) -> Crc {
  var scale = one
  for k in 0..u64(bytes.size).bit_width() {
    if (bytes.size >> k) & 1 == 1 { scale = times(scale, scales[k]) }
  }

  Crc { value: crc.crc32(0, bytes), scale }
}

pub fn Crc.empty() -> Crc { Crc {} }

pub fn Crc.then(self, later: Crc) -> Crc {
  Crc { value: times(@value, later.scale) ^ later.value, scale: times(@scale, later.scale) }
}

fn times(a: u32, b: u32) -> u32 {
  var product = u32(0), term = b
  for bit in reverse 0..32 {
    product ^= term * ((a >> bit) & 1)
    term = (term >> 1) ^ (polynomial * (term & 1))
  }

  product
}

// Adler-32 needs the sum of the bytes, and their sum when each is counted once for every byte from
// it to the end.
pub type Adler { size: Remainder = 0, sum: Remainder = 0, weighted: Remainder = 0 }

const modulus = 65_521
type Remainder = Int where 0 <= it < modulus

pub fn Adler.empty() -> Adler { Adler {} }

pub fn Adler.of_sums(size: Size, sum: Size, weighted: Size) -> Adler {
  Adler { size: size % modulus, sum: sum % modulus, weighted: weighted % modulus }
}

pub fn Adler.then(self, later: Adler) -> Adler {
  Adler.of_sums(
    @size + later.size,
    @sum + later.sum,
    @weighted + @sum * later.size + later.weighted,
  )
}

pub fn Adler.value(self) -> u32 {
  u32((@size + @weighted) % modulus * 65_536 + (1 + @sum) % modulus)
}

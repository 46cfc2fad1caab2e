// Takes the CRC-32C of samples, without allocating, and of many ranges of the same bytes.
import crc
import ./frame_format { bytes_of }

// The CRC reads bytes, so samples are copied to the stack this many at a time.
const batch_size = 1024

// Continues a checksum, which starts at 0, over each sample's two bytes, low byte first.
pub simd fn of_samples(earlier: u32, samples: [u16]) -> u32 {
  claim result == crc.crc32c_of(earlier, bytes_of(samples))
  claim never allocates
  claim never panics
  claim terminates

  var checksum = earlier, bytes = [u8(0); 2 * batch_size]
  for start in 0..samples.size by batch_size {
    invariant checksum == crc.crc32c_of(earlier, bytes_of(samples[..min(start, samples.size)]))

    batch = samples[start..min(start + batch_size, samples.size)]
    for i, sample in batch { bytes.store_le16(2 * i, sample) }
    prove bytes[..2 * batch.size] == bytes_of(batch)
    checksum = crc.crc32c(checksum, bytes[..2 * batch.size])
    proof continues_over_samples(earlier, samples[..start], batch)
  }

  checksum
}

// Gives the checksum of any range of some bytes, in the same time however long the range is.
pub type Ranges {
  // For each n, the checksum of the first n bytes, and x^(8n) modulo the CRC's polynomial.
  pub readonly prefixes: List<u32>,
  powers: List<u32>,
} where powers.size == prefixes.size

// The register holds a polynomial, with x^0 in its top bit.
const one: u32 = 0x8000_0000
const polynomial: u32 = 0x82f6_3b78

pub fn Ranges.of(bytes: [u8]) -> Ranges {
  claim result.prefixes.size == bytes.size + 1

  var prefixes = List.filled(bytes.size + 1, u32(0)), powers = List.filled(bytes.size + 1, one)
  for n in 0..bytes.size {
    prefixes[n + 1] = crc.crc32c(prefixes[n], bytes[n..n + 1])
    powers[n + 1] = ~crc.crc32c(~powers[n], [0])
  }

  Ranges { prefixes, powers }
}

// This is `crc32c(earlier, bytes[from..to])`. Two checksums that are continued over the same n
// bytes end up differing by what they differed by at first, times x^(8n).
pub fn Ranges.checksum(self, earlier: u32, from: Size, to: Size) -> u32 {
  require from <= to < @prefixes.size

  @prefixes[to] ^ product(earlier ^ @prefixes[from], @powers[to - from])
}

fn product(a: u32, b: u32) -> u32 {
  var sum = u32(0), term = b
  for bit in reverse 0..32 {
    sum ^= term *% ((a >> bit) & 1)
    term = (term >> 1) ^ (polynomial *% (term & 1))
  }

  sum
}

pub proof fn continues(seed: u32, first: [u8], second: [u8]) {
  claim crc.crc32c_of(crc.crc32c_of(seed, first), second) == crc.crc32c_of(seed, first + second)

  // The register after `first` is where `second` starts from.
  crc.register_after_split(~seed, 0x82f6_3b78, first + second, first.size, second.size)
}

pub proof fn continues_over_samples(seed: u32, first: [u16], second: [u16]) {
  claim crc.crc32c_of(crc.crc32c_of(seed, bytes_of(first)), bytes_of(second))
    == crc.crc32c_of(seed, bytes_of(first + second))
}

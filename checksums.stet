// Takes the CRC-32C of samples, without allocating.
import crc
import ./frame_format { bytes_of }

// The CRC reads bytes, so samples are copied to the stack this many at a time.
const batch_size = 1024

// Continues a checksum, which starts at 0, over each sample's two bytes, low byte first.
pub simd fn of_samples(earlier: u32, samples: [u16]) -> u32 {
  claim result == crc.crc32c_of(earlier, bytes_of(samples))
  claim never allocates
  claim never panics
  claim terminates

  var checksum = earlier, bytes = [u8(0); 2 * batch_size]
  for start in 0..samples.size by batch_size {
    invariant checksum == crc.crc32c_of(earlier, bytes_of(samples[..min(start, samples.size)]))

    batch = samples[start..min(start + batch_size, samples.size)]
    for i, sample in batch { bytes.store_le16(2 * i, sample) }
    prove bytes[..2 * batch.size] == bytes_of(batch)
    checksum = crc.crc32c(checksum, bytes[..2 * batch.size])
    proof continues_over_samples(earlier, samples[..start], batch)
  }

  checksum
}

pub proof fn continues(seed: u32, first: [u8], second: [u8]) {
  claim crc.crc32c_of(crc.crc32c_of(seed, first), second) == crc.crc32c_of(seed, first + second)

  // The register after `first` is where `second` starts from.
  crc.register_after_split(~seed, 0x82f6_3b78, first + second, first.size, second.size)
}

pub proof fn continues_over_samples(seed: u32, first: [u16], second: [u16]) {
  claim crc.crc32c_of(crc.crc32c_of(seed, bytes_of(first)), bytes_of(second))
    == crc.crc32c_of(seed, bytes_of(first + second))
}

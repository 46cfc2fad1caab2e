test "samples have the checksum of their bytes, at the edges of a batch" (earlier: u32) {
  size = each(0, 1, batch_size - 1, batch_size, batch_size + 1, 2 * batch_size + 7)
  samples = List.filled_by(size, i => u16.wrap(i * i * 40_503 + 0x1234))
  bytes = samples.flat_map(sample => sample.le_bytes().list())
  expect of_samples(earlier, samples) == crc.crc32c(earlier, bytes)
}

test "any range of some bytes has its own checksum" (
  earlier: u32,
  bytes: List<u8>,
  ends: (Size, Size),
) {
  long = bytes.repeat(each(1, 100))
  to = ends.0 % (long.size + 1)
  from = ends.1 % (to + 1)
  expect Ranges.of(long).checksum(earlier, from, to) == crc.crc32c(earlier, long[from..to])
}

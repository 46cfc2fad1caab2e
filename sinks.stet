// Where a plan's bytes can go as they're laid out: into a list, or just into a checksum.
import crc
import ./checksums
import ./frame_format { bytes_of }

pub trait Sink {
  put_bytes(edit self, more: [u8])

  // Puts each word's two bytes, low byte first.
  put_words(edit self, words: [u16])

  // For proofs alone: all the bytes that have been put.
  given(self) -> ProofOnly<List<u8>>
}

pub data Kept { bytes: List<u8> = [] }

pub Kept is Sink {
  fn put_bytes(edit self, more: [u8]) { @bytes.extend(more) }

  fn put_words(edit self, words: [u16]) {
    claim @bytes == old @bytes + bytes_of(words)

    for word in words { @bytes.put_le16(word) }
  }

  fn given(self) -> ProofOnly<List<u8>> { proof_only(@bytes) }
}

// This never allocates.
pub type Summed { pub readonly checksum: u32 = 0, bytes: ProofOnly<List<u8>> = proof_only([]) }
  claim @checksum == crc.crc32c_of(0, @bytes)

pub fn Summed.new() -> Summed { Summed {} }

pub Summed is Sink {
  fn put_bytes(edit self, more: [u8]) {
    (@checksum, @bytes) = (crc.crc32c(@checksum, more), proof_only(@bytes + more))
  }

  fn put_words(edit self, words: [u16]) {
    proof checksums.continues(0, @bytes, bytes_of(words))
    @checksum = checksums.of_samples(@checksum, words)
    @bytes = proof_only(@bytes + bytes_of(words))
  }

  fn given(self) -> ProofOnly<List<u8>> { @bytes }
}

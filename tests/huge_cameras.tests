// A following plan is small however large its camera is, and a few bytes mustn't cost its memory.
import bandpack { Camera, Format, Plan, Receiver, Salvaged }
import ./chains { chained_plan }

test "a camera of 200 bands by 4,294,967,295 columns needs no memory for a few bytes" {
  saved = chained_plan(Camera { bands: 200, columns: 4_294_967_295 }, :following).to_bytes()
  (plan, zeros) = (Plan.from_bytes(saved, 2), List.filled(1000, u8(0)))
  expect saved.size == 816
  expect bandpack.unpack(plan, []).is_empty()
  expect bandpack.salvage(plan, []) == Salvaged { frames: [], unused_bytes: 0 }
  expect bandpack.unpack(plan, zeros) fails :damaged
  expect bandpack.salvage(plan, zeros) == Salvaged { frames: [], unused_bytes: 1000 }
}

type Bands = Int where 200 <= it <= 1000
type Columns = Int where 1 << 31 <= it < 1 << 32
type Piece = header | zero_block | plain_block | byte(u8)

test "bytes that are too few for a huge camera's frame are refused as a receiver would refuse them" (
  bands: Bands,
  columns: Columns,
  pieces: List<Piece>,
) {
  header: List<u8> = [0xb9, 0x50, 0x4b, 0xe6, each(u8(0), 1), 0, 0, 0]
  bytes = each(header, header[..3].list(), [u8(17)].list()) + pieces.flat_map(piece => {
    match piece {
      :header => header
      :zero_block => [17]
      :plain_block => [0] + List.filled(8, u8(0xff))
      :byte(byte) => [byte]
    }
  })

  // This camera is small enough for a receiver, but the bytes still can't hold its first line.
  smaller = chained_plan(Camera { bands: 1, columns: 64 * bytes.size }, :following)
  var receiver = Receiver.new(smaller), frame = List.filled(smaller.camera.frame_size(), u16(0))
  plan = chained_plan(Camera { bands, columns }, :following)
  expect bandpack.salvage(plan, bytes) == Salvaged { frames: [], unused_bytes: bytes.size }
  _ = receiver.receive(bytes, edit frame) catch refusal {
    expect bandpack.unpack(plan, bytes) fails refusal
    return
  }

  panic("those bytes are too few for a frame")
}

test "the fewest bytes that can hold a frame are restored" {
  camera = Camera { bands: each(1, 3), columns: each(1, 64, 65, 1000) }
  (plan, zeros) = (chained_plan(camera, each(Format.all)), List.filled(camera.frame_size(), u16(0)))
  packed = bandpack.pack(plan, zeros)
  expect bandpack.unpack(plan, packed) == zeros
  expect bandpack.salvage(plan, packed).frames.map(frame => frame.samples) == [zeros]
  expect bandpack.unpack(plan, packed[..packed.size - 1]) fails :truncated
}

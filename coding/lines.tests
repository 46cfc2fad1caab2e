import random
import ./plain

const unit_gain = 4096

fn written(line: [u16], parent: [u16], gain: i16, biases: [u16]) -> List<u8> {
  var out = List.filled(buffer_size(line.size), u8(0xff))
  out.truncate(write(line, parent, gain, biases, edit out))
  out
}

fn expect_round_trip(line: [u16], parent: [u16], gain: i16, biases: [u16]) {
  bytes = written(line, parent, gain, biases)
  expect bytes.size <= max_size(line.size)
  expect plain.read_line(bytes, parent, gain, biases) == (copy line, bytes.size)

  var restored = List.filled(line.size, u16(7))
  expect read(bytes, parent, gain, biases, edit restored) == bytes.size
  expect restored == line
}

type Width = Int where 1 <= it <= 1200
type Texture = flat | noise | drift | spikes | extremes

fn textured(texture: Texture, size: Size, edit rng: random.Rng) -> List<u16> {
  spread = 1 << rng.below(17)
  var level = rng.below(0x1_0000)
  List.filled_by(size, _ => {
    if texture is :drift { level += rng.below(spread) }
    u16.wrap(match texture {
      :flat | :drift => level
      :noise => rng.below(spread)
      :spikes => if rng.chance(0.05) { level } else { rng.below(4) }
      :extremes => [0, 0x7fff, 0x8000, 0xffff][rng.below(4)]
    })
  })
}

test "a line, worked by hand" {
  // The predictions are 55, 107 and 150, so the errors are 1, -1 and 0, and the numbers 2, 1 and 0.
  expect written([56, 106, 150], [100, 201, 300], unit_gain / 2, [5, 7, 0]) == [0, 0b1_10_100]

  // The errors are 1, 2 and 3, so their differences are all 1, and the numbers all 2.
  expect written([1, 2, 3], [0, 0, 0], 0, [0, 0, 0]) == [32 + 1, 0b000, 0b10_10_10]
}

test "any line is restored, from any parent, gain and biases" (
  textures: [Texture; 3],
  size: Width,
  gain: i16,
  seed: u32,
) {
  var rng = random.new(seed)
  made = textures.map(texture => textured(texture, size, edit rng))
  expect_round_trip(made[0], made[1], gain, made[2])
}

test "every texture is restored, at the edges of blocks and groups" {
  var rng = random.new(1)
  for size in [1, 2, 63, 64, 65, 511, 512, 513, 1024, 1025] {
    zeros = List.filled(size, u16(0))
    for texture in Texture.all {
      expect_round_trip(textured(texture, size, edit rng), zeros, 0, zeros)
    }
  }
}

test "an empty parent or biases are read as zeros" (size: Width, gain: i16, seed: u32) {
  var rng = random.new(seed), restored = List.filled(size, u16(7))
  (line, other) = (textured(:noise, size, edit rng), textured(:drift, size, edit rng))
  nothing = List.filled(size, u16(0))
  _ = read(written(line, nothing, gain, other), [], gain, other, edit restored)
  expect restored == line
  _ = read(written(other, line, gain, nothing), line, gain, [], edit restored)
  expect restored == other
}

test "the largest gains are restored, on saturated samples" {
  saturated = List.filled(70, u16(0xffff))
  for gain in [i16.min_value(), -1, i16.max_value()] {
    expect_round_trip(saturated, saturated, gain, saturated)
    expect_round_trip(List.filled(70, u16(0)), saturated, gain, saturated)
  }
}

test "a line that's predicted exactly takes a byte for each block" {
  parent = List.filled_by(128, x => u16(x * x))
  biases = List.filled_by(128, x => u16(x % 7))
  line = List.filled_by(128, x => 2 * parent[x] + biases[x])
  expect written(line, parent, 2 * unit_gain, biases) == [17, 17]
}

test "a line that's cut short anywhere is refused as truncated" {
  var rng = random.new(3), restored = List.filled(200, u16(0))
  zeros = List.filled(200, u16(0))
  bytes = written(textured(each(Texture.all), 200, edit rng), zeros, 0, zeros)
  for size in 0..bytes.size {
    expect read(bytes[..size], zeros, 0, zeros, edit restored) fails :truncated
  }
}

test "a header that means nothing is refused" {
  var line = [u16(0)]
  expect read([each(u8(18), 31, 50, 64, 128), 1, 1], [0], 0, [0], edit line) fails :malformed
}

test "a line whose codes never end is refused" {
  var line = [u16(0)]
  expect read([u8(0); 200], [0], 0, [0], edit line) fails :malformed
}

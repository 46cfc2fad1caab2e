// Plans and frames as each format's first version packed them. A satellite keeps its encoder for
// years, so every later version has to read these same bytes. Never record them again.
import bandpack { Camera, Plan }
import codec

const columns = 67
const camera = Camera { bands: 6, columns }

// Bands 0, 1 and 2 wait for the root, which is band 3. The order is 3, 0, 2, 1, 4, 5.
fn recorded_plan() -> Plan {
  parents: List<Size?> = [3, 2, 3, none, 3, 0]
  gains: List<i16> = [4096, -1500, 0, 77, 9000, 0]
  Plan.new(camera, parents, gains, List.filled_by(camera.frame_size(), i => u16(i % 3)), 6, :v1)
}

// The lines have differences, escapes, a long shift, planes alone and blocks of zeros among them.
fn sample(band: Int, x: Int) -> u16 {
  ramp = 1000 + 37 * x
  u16.wrap(match band {
    0 => ramp + if x % 29 == 7 { 5000 } else { x % 4 }
    1 => x * x * 31 % 1500
    2 => (2 * columns + x) % 3
    3 => ramp
    4 => x * x * 40_503
    else => if x == 5 { 0xffff } else { 0 }
  })
}

const recorded_hex: List<Text> = [
  "26000000000000000048922449922449924892244992244992feffffffffffffff01000000000000000000000000",
  "00000000a0aaaaaaaaaaaaaaaaaaaaaaaaaaaaaa0a1f00260004040700002a00072a040091e4810a21923c502144",
  "9200e0408510491ea81022c903010e2710270b01000602000000000202026111112a80647d09a9dd21d21240349b",
  "8d94b3f6b8ea9e31273e195c522bb5acd44a532baa1a55795c3df4717a6595065dc2f18d0400e801f4ffd1ffd431",
  "a85ca8aaa4aa18fd64903066386360859ce8481ec0137f5655e5e7f95455f5fcf3aa2a0900000107030204030368",
  "101b1d82a5b34b27f6956cd6d02fa88d14d8afa6ec607b3b39e5f725d979e81a2c5881e4640f29a64aebfba9fdff",
  "ce9510f692ead9ad3a20d310976f9b0c1af7c58fa20a965549f1aaec7337ee5a95b48116061476032a367bd47d3c",
  "f51507ae39af152d28567fb1e8c845621bd54d421cfe25b7da01b38bfa2e29223c447888600e0004030302070206",
  "0001050202011c00588c582c168bc562b1582c168bc562b1582c160100457553c350",
]

test "the first version's plan has the same fingerprint" {
  expect recorded_plan().fingerprint == 0x0939_6062
}

test "the first version's frame is restored" {
  packed = from_hex(recorded_hex.join(""))
  expected = List.filled_by(camera.frame_size(), i => sample(i / columns, i % columns))
  expect bandpack.unpack(recorded_plan(), packed) == expected
}

fn from_hex(hex: Str) -> List<u8> { codec.from_hex(hex) else panic("a recording is hex") }

const small_plan_hex = "42504b31020002000000ffff0000000000100000000000000000d964bf16"

test "the first version's plan is saved as the same bytes, whether it's loaded or made again" {
  saved = from_hex(small_plan_hex)
  made = Plan.new(Camera { bands: 2, columns: 2 }, [none, 0], [0, 4096], [0, 0, 0, 0], 2, :v1)
  expect Plan.from_bytes(saved, 2).to_bytes() == saved and made.to_bytes() == saved
}

test "the first version's plan packs the same bytes, within the same limits" {
  plan = Plan.from_bytes(from_hex(small_plan_hex), 2)
  a = from_hex("230002010c21000c5f7257de")
  b = from_hex("24000200010c21000ca2752835")
  c = from_hex("24000201011821000c759e5e48")
  expect bandpack.pack(plan, [10, 11, 12, 13, 20, 21, 22, 23, 30, 31, 32, 33]) == a + b + c
  expect bandpack.max_frame_bytes(plan) == 262

  // Its frames have no numbers, so a lost one isn't noticed.
  expect bandpack.unpack(plan, a + c) == [10, 11, 12, 13, 30, 31, 32, 33]
  var frame = [u16(0); 4]
  expect bandpack.unpack_numbered_frame(plan, c, edit frame).number is none
}

// These are the v1 lines above, with trailers that were worked out apart from the package.
test "the first v2 plan packs the same bytes, and they're restored" {
  saved = from_hex("42504b32020002000000ffff00000000001000000000000000009174cb88")
  a = from_hex("230002010c21000cddf78b45000000004ec6f91f")
  b = from_hex("24000200010c21000c88ce03dc01000000879ea723")
  c = from_hex("24000201011821000cb57c4f6402000000230dd00d")
  plan = Plan.from_bytes(saved, 2)
  strip: List<u16> = [10, 11, 12, 13, 20, 21, 22, 23, 30, 31, 32, 33]
  expect plan.to_bytes() == saved and bandpack.max_frame_bytes(plan) == 262 + 8
  expect bandpack.pack(plan, strip) == a + b + c and bandpack.unpack(plan, a + b + c) == strip
}

test "a v1 plan refuses v2 frames, and a v2 plan refuses v1 frames" {
  older = Plan.from_bytes(from_hex(small_plan_hex), 2)
  newer = Plan.new(older.camera, older.schedule.parents, older.gains, older.biases, 2)
  frame = each([u16(10), 11, 12, 13], [20, 21, 22, 23], [30, 31, 32, 33])
  expect bandpack.unpack(older, bandpack.pack(newer, frame)) fails :damaged
  expect bandpack.unpack(newer, bandpack.pack(older, frame)) fails :truncated
}

// Frame 0 leaves biases of 10, 11, 2 and 2. Frame 1's errors are 5, -5, 3 and -3, which leave 12,
// 9, 3 and 1. Those predict frame 2 exactly, so each of its lines is the one byte 0x11.
test "the first following plan packs the same bytes, and they're restored" {
  saved = from_hex("42504b46020002000000ffff00000000001003003259e8fb")
  packed = concat([
    from_hex("b9504be600000000230002010c21000cddf78b458c176f55"),
    from_hex("b9504be601000000030201000a0202010a855d5d9268bf77b1"),
    from_hex("b9504be6020000001111416f2d3512b0763d"),
    from_hex("b9504be6030000002500020000010c21000c8d6aaf81dc596ce1"),
  ])
  plan = Plan.from_bytes(saved, 2)
  strip: List<u16> = [10, 11, 12, 13, 15, 6, 20, 5, 12, 9, 15, 10, 40, 41, 42, 43]
  expect Plan.from_bytes(from_hex(small_plan_hex), 2).following(3).to_bytes() == saved
  expect bandpack.pack(plan, strip) == packed and bandpack.unpack(plan, packed) == strip
}

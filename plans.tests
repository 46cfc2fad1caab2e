import ./tests/chains { chained_plan }

fn three_band_plan(format: Format) -> Plan {
  plan = Plan.new(Camera { bands: 3, columns: 1 }, [none, 2, 0], [0, 4096, -1], [1, 2, 0x304], 3)
  in_format(plan, format)
}

fn with_checksum(bytes: [u8]) -> List<u8> { concat([bytes, crc.crc32c(0, bytes).le_bytes()]) }

test "a plan's bytes, worked by hand" {
  (format, magic) = each((Format.v1, "BPK1"), (Format.v2, "BPK2"))
  header = concat([magic, [3, 0], [1, 0, 0, 0]])
  bands = concat([[0xff, 0xff, 0, 0], [2, 0, 0, 0x10], [0, 0, 0xff, 0xff]])
  expect three_band_plan(format).to_bytes() == with_checksum(header + bands + [1, 0, 2, 0, 4, 3])
}

test "a plan reads back the same" (
  format: Format,
  gains: [i16; 3],
  biases: [u16; 6],
  key_interval: KeyInterval,
) {
  parts = Plan.new(Camera { bands: 3, columns: 2 }, [1, none, 1], gains.list(), biases.list(), 2)
  plan = in_format(parts, format, key_interval)
  expect Plan.from_bytes(plan.to_bytes(), 2) == plan
  expect plan.parent(0) == 1 and plan.parent(1) is none and plan.lines() == 2
}

test "a plan reads back the same, at the edges of the pieces that its bands are laid out in" {
  bands = each(bands_per_piece - 1, bands_per_piece, bands_per_piece + 1, 2 * bands_per_piece + 7)
  plan = chained_plan(Camera { bands, columns: 3 }, each(Format.all), bias: 0x102)
  expect Plan.from_bytes(plan.to_bytes(), 2) == plan
}

test "a plan for a larger computer is refused" {
  expect Plan.from_bytes(three_band_plan(each(Format.all)).to_bytes(), 2) fails :too_many_lines
}

test "a plan that's cut short, too long or changed in any bit is refused" {
  bytes = three_band_plan(each(Format.all)).to_bytes()
  expect Plan.from_bytes(bytes + [0], 3) fails :damaged
  for at in 0..bytes.size {
    expected = if at < 4 { BadPlan.not_a_plan } else { :damaged }
    expect Plan.from_bytes(bytes[..at], 3) fails expected
    for bit in 0..8 {
      var changed = copy bytes
      changed[at] ^= u8(1) << bit
      expect Plan.from_bytes(changed, 3) fails expected
    }
  }
}

test "a plan whose checksum is right is still refused if it has no tree" {
  var bytes = three_band_plan(each(Format.all)).to_bytes()
  bytes.store_le16(header_size + 4 * 2, each(u16(1), 2, 3, no_parent))
  expect Plan.from_bytes(with_checksum(bytes[..bytes.size - 4]), 3) fails :not_a_tree
}

test "a huge camera in a short plan is refused before anything is allocated" {
  expect Plan.from_bytes(with_checksum(concat([each("BPK1", "BPK2"), [0xff; 6]])), 3) fails :damaged
}

test "a plan with no bands or no columns is refused" {
  counts = each([u8(0), 0, 1, 0, 0, 0], [1, 0, 0, 0, 0, 0])
  expect Plan.from_bytes(with_checksum(concat([each("BPK1", "BPK2"), counts])), 3) fails :damaged
}

test "a plan of a format that this version doesn't know is refused" {
  var bytes = three_band_plan(:v2).to_bytes()
  bytes[3] = each(u8('0'), '3')
  expect Plan.from_bytes(with_checksum(bytes[..bytes.size - 4]), 3) fails :not_a_plan
}

test "a following plan's bytes, worked by hand" {
  header = concat(["BPKF", [3, 0], [1, 0, 0, 0]])
  bands = concat([[0xff, 0xff, 0, 0], [2, 0, 0, 0x10], [0, 0, 0xff, 0xff]])
  expect three_band_plan(:v2).following(0x102).to_bytes() == with_checksum(header + bands + [2, 1])
}

test "any plan makes a following plan, with its camera, tree, gains and lines but no biases" {
  (source, interval) = (three_band_plan(each(Format.all)), each(1, 32, 65_535))
  plan = source.following(interval)
  expect plan.format is :following and plan.key_interval == interval and plan.biases.is_empty()
  expect plan.camera == source.camera and plan.gains == source.gains
  expect plan.schedule.parents == source.schedule.parents and plan.lines() == source.lines()
  expect Plan.from_bytes(plan.to_bytes(), 3) == plan
  expect Plan.new(plan.camera, [none, 2, 0], plan.gains, [], 3, :following, interval) == plan
}

test "no plan has an interval of 0 or of 65,536" {
  expect KeyInterval.of(each(-1, 0, 65_536)) is none

  var bytes = three_band_plan(:following).to_bytes()
  bytes.store_le16(bytes.size - 6, 0)
  expect Plan.from_bytes(with_checksum(bytes[..bytes.size - 4]), 3) fails :damaged
}

test "every frame of a v1 or v2 plan is a key frame" (number: u32) {
  expect three_band_plan(each(Format.v1, :v2)).is_key_frame(number)
}

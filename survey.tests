import random

// Wider than a tile.
const camera = Camera { bands: 4, columns: 300 }

fn stripe(column: Int) -> Int { column * 37 % 101 - 50 }

// Band 1 is twice band 0 with stripes, band 2 falls as band 0 rises, and band 3 is unrelated.
fn related_bands(frames: Size) -> List<u16> {
  var rng = random.new(1), strip = List<u16>()
  for _ in 0..frames {
    ground = List.filled_by(camera.columns, _ => 100 + 2 * rng.below(1000))
    strip.append(ground.map(light => u16(light)))
    strip.append(List.filled_by(camera.columns, x => u16(2 * ground[x] + stripe(x))))
    strip.append(ground.map(light => u16(3000 - light / 2)))
    strip.append(List.filled_by(camera.columns, _ => u16(rng.below(2000))))
  }

  strip
}

test "it finds each pair's gain and each column's bias" {
  strips = [related_bands(8)]
  survey = Survey.of(camera, strips)
  expect survey.gain(0, 1) == 8192 and survey.gain(1, 0) == 2048 and survey.gain(0, 2) == -2048
  expect survey.gain(none, 1) == 0
  expect survey.biases(strips, 0, 1) == List.filled_by(camera.columns, x => u16.wrap(stripe(x)))
  expect survey.biases(strips, 0, 2) == List.filled(camera.columns, u16(3000))
}

test "a related band makes a cheap parent, and an unrelated one saves nothing" {
  costs = Survey.of(camera, [related_bands(8)]).costs
  expect costs.of(0, 2) < costs.of(none, 2) - 6000
  expect costs.of(none, 2) - 50 < costs.of(3, 2) <= costs.of(none, 2)
}

test "saturation and dead columns don't skew a gain or a bias" {
  var strip = related_bands(8)
  for frame in 0..8 {
    edit line = strip.chunk(4 * frame + 1, camera.columns)
    for edit sample in line { sample = min(sample, 3500) }
    line[5] = 0
    line[6] = 3500
  }

  survey = Survey.of(camera, [strip])
  expect survey.gain(0, 1) == 8192 and survey.gain(1, 0) == 2048
  biases = survey.biases([strip], 0, 1)
  for x in 7..camera.columns { expect biases[x] == u16.wrap(stripe(x)) }
}

test "the end of one strip isn't compared with the start of the next" {
  survey = Survey.of(Camera { bands: 1, columns: 2 }, [[5, 9999, 5, 9999], [900, 9999, 900, 9999]])
  expect survey.costs.of(none, 0) == 0
}

test "the largest changes and gains don't overflow" {
  (high, low) = (List.filled(tile_columns, i32(0xffff)), List.filled(tile_columns, i32(-0xffff)))
  expect total_error(high, high, i16.min_value()) == tile_columns * 9 * 0xffff
  expect total_error(low, low, i16.min_value()) == tile_columns * 9 * 0xffff
  expect total_error(high, low, i16.max_value()) == tile_columns * (9 * 0xffff - 16)
  expect moves_of(low, high)
    == Moves { parent: tile_columns * 0xffff, band: -tile_columns * 0xffff }
}

type Hit { frame: Int, band: Int, is_bright: Bool } where 0 <= frame < 8 and 0 <= band < 4

test "wild samples skew no gain and no bias, wherever they fall" (hits: List<Hit>, is_flat: Bool) {
  // This leaves room for a hit to fall on either side. Band 1 saturates, and band 3 may be stuck.
  var clean = related_bands(8).map(sample => sample + 30_000)
  for frame in 0..8 {
    for edit sample in clean.chunk(4 * frame + 1, camera.columns) { sample = min(sample, 33_500) }
    if is_flat { clean.chunk(4 * frame + 3, camera.columns).fill(30_000) }
  }

  var strip = copy clean
  for column, hit in hits.first_items(20) {
    strip.chunk(4 * hit.frame + hit.band, camera.columns)[column] = if hit.is_bright {
      65_000
    } else {
      9
    }
  }

  (survey, expected) = (Survey.of(camera, [strip]), Survey.of(camera, [clean]))
  for (parent, band) in [(0, 1), (1, 0), (0, 2), (2, 0)] {
    expect survey.gain(parent, band) == expected.gain(parent, band)
    expect survey.biases([strip], parent, band) == expected.biases([clean], parent, band)
  }

  if is_flat {
    expect survey.biases([strip], none, 3).all(bias => bias == 30_000)
  }
}

test "a column whose samples are all wild still gets a bias" {
  var strip = List.filled(4 * 100, u16(0))
  for frame, sample in [u16(0), 1000, 500, 2000] { strip[100 * frame] = sample }
  expect Survey.of(Camera { bands: 1, columns: 100 }, [strip]).biases([strip], none, 0)[0] == 875
}

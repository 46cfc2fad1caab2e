// Measures, from sample strips, how well each band predicts each other band, and each column's
// bias.
//
// Bands are compared by how they change from one frame to the next, since a column's bias drops out
// of that. Wild samples are set aside, and errors are summed and not squared, so that those which
// are missed count for less.
import ./coding/lines { gain_bits }
import ./planning/costs { Cost, Costs }
import ./plans { Camera }
import ./wild_samples { Margins }

// Every band's changes for this many columns stay in the cache, and their sums fit in 32 bits.
const tile_columns = 256

pub type Survey {
  camera: Camera,
  margins: Margins,
  // Each band's highest sample that isn't wild, which is taken to be where it saturates.
  ceilings: List<u16>,
  // There's a row for each parent.
  gains: List<i16>,
  pub readonly costs: Costs,
}
  claim @costs.bands == @camera.bands

// Each strip has to be whole frames, and one has to have at least two.
pub fn Survey.of(camera: Camera, strips: [List<u16>]) -> Survey {
  claim result.costs.bands == camera.bands

  bands = camera.bands
  margins = Margins.of(camera, strips)
  ceilings = ceilings_of(camera, strips, margins)
  var gains = fit_gains(camera, strips, margins, ceilings)

  // A band's gain from itself is 0, so the diagonal gets its errors with no parent.
  var errors = List.filled(bands * bands, 0), samples = 0
  each_tile(camera, strips, margins, ceilings, (changes, width) => {
    samples += width
    for pair, gain in gains {
      parent = changes.chunk(pair / bands, width)
      errors[pair] += total_error(parent, changes.chunk(pair % bands, width), gain)
    }
  })

  // A parent that would only do harm is ignored.
  for pair in 0..bands * bands {
    alone = errors[(pair % bands) * (bands + 1)]
    if errors[pair] >= alone { (gains[pair], errors[pair]) = (0, alone) }
  }

  costs = Costs.new(bands, (parent, band) => cost_of(errors[parent * bands + band], samples))
  Survey { camera, margins, ceilings, gains, costs }
}

// A Rice code grows by a bit each time that the mean error doubles.
fn cost_of(total_error: Int, samples: Int) -> Cost {
  bits = (1.0 + F64(total_error) / F64(samples)).log2()
  u16((1000.0 * bits).to_int() else panic("a survey has at least one change"))
}

fn ceilings_of(camera: Camera, strips: [List<u16>], margins: Margins) -> List<u16> {
  var ceilings = List.filled(camera.bands, u16(0))
  for strip in strips {
    for number in 0..strip.size / camera.columns {
      var highest = ceilings[number % camera.bands]
      line = margins.line(strip, number / camera.bands, number % camera.bands)
      for column, sample in line.samples {
        if sample > highest and not line.is_wild(column) { highest = sample }
      }

      ceilings[number % camera.bands] = highest
    }
  }

  ceilings
}

// Calls `visit` with how a few columns changed between two frames, in a row for each band, and with
// the rows' width. A change to or from a saturated or wild sample isn't known, and is given as 0.
fn each_tile(
  camera: Camera,
  strips: [List<u16>],
  margins: Margins,
  ceilings: [u16],
  visit: fn([i32], Size),
) {
  var changes = List.filled(camera.bands * tile_columns, i32(0))
  for strip in strips {
    for frame in 1..strip.size / camera.frame_size() {
      for first in 0..camera.columns by tile_columns {
        width = min(camera.columns - first, tile_columns)
        for band, ceiling in ceilings {
          (earlier, later) =
            (margins.line(strip, frame - 1, band), margins.line(strip, frame, band))
          for i in 0..width {
            column = first + i
            (before, after) = (earlier.samples[column], later.samples[column])
            is_known = max(before, after) < ceiling
              and not earlier.is_wild(column)
              and not later.is_wild(column)
            changes[band * width + i] = if is_known { i32(after) - i32(before) } else { 0 }
          }
        }

        visit(changes, width)
      }
    }
  }
}

// Finds how far each band moves for each step that another one takes.
fn fit_gains(camera: Camera, strips: [List<u16>], margins: Margins, ceilings: [u16]) -> List<i16> {
  bands = camera.bands
  var totals = List.filled(bands * bands, Moves {})
  each_tile(camera, strips, margins, ceilings, (changes, width) => {
    for pair in 0..bands * bands {
      (parent, band) = (pair / bands, pair % bands)
      if parent == band { continue }
      moves = moves_of(changes.chunk(parent, width), changes.chunk(band, width))
      totals[pair].parent += moves.parent
      totals[pair].band += moves.band
    }
  })

  // A larger gain than the format can hold is cut to the nearest that it can, and measured as that.
  totals.map(moves => {
    ratio = if moves.parent == 0 { 0.0 } else { F64(moves.band) / F64(moves.parent) }
    i16((ratio * F64(1 << gain_bits)).round().to_int_clamped(i16.min_value(), i16.max_value()))
  })
}

// How far a parent moved in all, and how far a band moved in the same direction.
data Moves { parent: Int = 0, band: Int = 0 }

// Leaves out the columns where either stayed still, as a dead or saturated one does.
simd fn moves_of(parent: [i32], band: [i32]) -> Moves {
  require band.size == parent.size, band.size <= tile_columns

  var parent_moved = i32(0), band_moved = i32(0)
  for i in 0..band.size {
    parent_moved +%= if band[i] == 0 { 0 } else { max(parent[i], 0 -% parent[i]) }
    band_moved +%= if parent[i] > 0 { band[i] } else if parent[i] < 0 { 0 -% band[i] } else { 0 }
  }

  Moves { parent: parent_moved, band: band_moved }
}

// A change has 17 bits and a gain 16, so nothing here wraps.
simd fn total_error(parent: [i32], band: [i32], gain: i16) -> Int {
  require band.size == parent.size, band.size <= tile_columns

  var total = i32(0)
  for i in 0..band.size {
    error = band[i] -% ((parent[i] *% i32(gain) +% (1 << (gain_bits - 1))) >> gain_bits)
    total +%= max(error, 0 -% error)
  }

  total
}

pub fn Survey.gain(self, parent: Size?, band: Size) -> i16 {
  @gains[(parent else band) * @camera.bands + band]
}

// Returns the mean, in each column, of what the parent leaves unexplained. Saturated samples would
// skew that, so they only count in a column that has no better, and wild ones if it has no others.
pub fn Survey.biases(self, strips: [List<u16>], parent: Size?, band: Size) -> List<u16> {
  gain = @gain(parent, band)

  // A parent that has no gain has no say in which samples count.
  source = if gain == 0 { band } else { parent else band }
  var good = List.filled(@camera.columns, Mean {}), saturated = copy good, wild = copy good
  for strip in strips {
    for frame in 0..strip.size / @camera.frame_size() {
      (line, parent_line) = (@margins.line(strip, frame, band), @margins.line(strip, frame, source))
      for column, sample in line.samples {
        parent_sample = parent_line.samples[column]
        rest = Int(sample) - lines.scaled(parent_sample, gain)
        if line.is_wild(column) or parent_line.is_wild(column) {
          wild[column].add(rest)
        } else if sample >= @ceilings[band] or parent_sample >= @ceilings[source] {
          saturated[column].add(rest)
        } else {
          good[column].add(rest)
        }
      }
    }
  }

  List.filled_by(@camera.columns, column => {
    mean = [good[column], saturated[column]].first_where(it => it.count > 0) else wild[column]
    u16.wrap(mean.rounded())  // Predictions are modulo 2^16, so a negative bias is stored that way.
  })
}

type Mean { total: Int = 0, count: Int = 0 }

fn Mean.add(edit self, value: Int) {
  @total += value
  @count += 1
}

fn Mean.rounded(self) -> Int { (2 * @total + @count).floor_div(2 * @count) }

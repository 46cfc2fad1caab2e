// Tells which samples of a sample strip are wild, as a cosmic-ray hit is.
//
// A sample is wild if it's above both of the samples that its band and column have in the two
// nearest frames, or below both, by more than 4 times its band's mean change between frames.
import ./plans { Camera }

// A smaller margin sets more real ground aside, and a larger one lets more hits in.
const margin_in_changes = 4

// How far each band's samples may stand out.
pub type Margins { camera: Camera, margins: List<Int> }

// Each strip has to be whole frames, and one has to have at least two.
pub fn Margins.of(camera: Camera, strips: [List<u16>]) -> Margins {
  var totals = List.filled(camera.bands, 0), changes = 0
  for strip in strips {
    for number in camera.bands..strip.size / camera.columns {
      before = strip.chunk(number - camera.bands, camera.columns)
      totals[number % camera.bands] += total_change(before, strip.chunk(number, camera.columns))
      if number % camera.bands == 0 { changes += camera.columns }
    }
  }

  Margins { camera, margins: totals.map(total => margin_in_changes * total / changes) }
}

simd fn total_change(before: [u16], after: [u16]) -> Int {
  require before.size == after.size

  var total = 0
  for column, sample in after {
    total += max(sample, before[column]) - min(sample, before[column])
  }

  total
}

// One line of a strip, with the same band's lines in the two nearest frames.
pub type Line { pub readonly samples: [u16], one: [u16], other: [u16], margin: Int }
  where one.size == samples.size and other.size == samples.size

pub fn Margins.line(self, strip: [u16], frame: Size, band: Size) -> Line {
  frames = strip.size / @camera.frame_size()
  (one, other) = if frames < 3 {
    (frame, frame)  // Of two samples that differ, there's no telling which is wild.
  } else if frame == 0 {
    (1, 2)
  } else if frame == frames - 1 {
    (frame - 1, frame - 2)
  } else {
    (frame - 1, frame + 1)
  }

  Line {
    samples: strip.chunk(frame * @camera.bands + band, @camera.columns),
    one: strip.chunk(one * @camera.bands + band, @camera.columns),
    other: strip.chunk(other * @camera.bands + band, @camera.columns),
    margin: @margins[band],
  }
}

pub inline fn Line.is_wild(self, column: Size) -> Bool {
  require column < @samples.size

  (sample, one, other) = (Int(@samples[column]), Int(@one[column]), Int(@other[column]))
  max(sample - max(one, other), min(one, other) - sample) > @margin
}

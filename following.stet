// How the biases follow the frames, under a following plan. It's part of the format.
//
// A key frame is coded with biases of 0, and each bias then becomes its sample's error. Any other
// frame is coded with the biases that the frame before it left, and each bias then gains half of
// its sample's error, rounded toward 0. For that, an error lies from -32,768 to 32,767. Biases are
// modulo 2^16.
import ./coding/line_format { error_of }
import ./coding/lines
import ./frame_format { line_of }
import ./plans { Plan }

// The memory for following a plan's biases, which is none unless it's a following plan.
pub fn new_biases(plan: Plan) -> List<u16> {
  List.filled(if plan.format is :following { plan.camera.frame_size() } else { 0 }, u16(0))
}

// Adjusts a band's biases for the next frame. After a key frame, what they held doesn't matter.
pub simd fn follow_line(line: [u16], parent: [u16], gain: i16, is_key: Bool, edit biases: [u16]) {
  require parent.size == line.size, biases.size == line.size
  claim every x in 0..line.size {
    before = if is_key { 0 } else { (old biases)[x] }
    biases[x] == frame_format.next_bias(before, error_of(line[x], parent[x], gain, before), is_key)
  }

  claim never panics

  for x in 0..line.size {
    bias = if is_key { 0 } else { biases[x] }
    error = line[x] -% lines.predicted(parent[x], gain, bias)
    biases[x] = if is_key { error } else { bias +% u16.wrap(i16.wrap(error) / 2) }
  }
}

// Does the same for every band of a frame that has been restored.
pub fn follow_frame(plan: Plan, number: u32, frame: [u16], edit biases: [u16]) {
  require plan.format is :following,
    frame.size == plan.camera.frame_size(),
    biases.size == frame.size
  spec was_key = frame_format.is_key_place(plan, number)
  spec used = if was_key { plan.biases[..] } else { old biases }
  claim biases == frame_format.biases_after(plan, used, frame, was_key)
  claim never panics

  (columns, is_key) = (plan.camera.columns, plan.is_key_frame(number))
  for band in 0..plan.camera.bands {
    invariant every done in 0..band {
      line_of(biases, done, columns)
        == frame_format.band_biases_after(plan, used, frame, is_key, done)
    }

    invariant every later in band..plan.camera.bands {
      line_of(biases, later, columns) == line_of(old biases, later, columns)
    }

    (source, gain) = plan.predictor(band)
    (line, source_line) = (frame.chunk(band, columns), frame.chunk(source, columns))
    follow_line(line, source_line, gain, is_key, edit biases.chunk(band, columns))
  }

  proof frame_format.follows_every_band(plan, used, frame, is_key, biases)
}

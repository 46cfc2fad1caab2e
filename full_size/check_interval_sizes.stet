// Measures the bits that a sample takes on five flights, as trained and at several key intervals.
// It fails if any flight is over its limit at an interval of 32.
import bandpack { Camera, Plan }
import /demo/scene { Conditions, View }

const camera = Camera { bands: 200, columns: 640 }

table Flight   | view: View   | gain_spread: F64 | drift: F64 | limit: F64 {
  demo         | :patchwork   | 0.0              | 0.0        | 5.90
  uneven_gains | :patchwork   | 0.02             | 0.0        | 6.35
  water        | :clear_water | 0.02             | 0.0        | 4.95
  night        | :night       | 0.02             | 0.0        | 4.80
  drifted      | :patchwork   | 0.02             | 15.0       | 6.35
}

fn main() -> u8 {
  for flight in Flight.all {
    at_launch = Conditions { gain_spread: flight.gain_spread }
    plan = bandpack.train(camera, [1, 2].map(seed => scene.strip(camera, 64, seed, at_launch)), 4)
    in_flight = Conditions { ..at_launch, view: flight.view, drift: flight.drift }
    strip = scene.strip(camera, 128, 3, in_flight)
    Console.print("{flight.name}: {bits_per_sample(plan, strip).to_fixed(2)} bits as trained")
    for interval in [1, 4, 8, 16, 32, 128] {
      bits = bits_per_sample(plan.following(interval), strip)
      Console.print("  {bits.to_fixed(2)} with an interval of {interval}")
      if interval == 32 and bits > flight.limit { return 1 }
    }
  }

  0
}

fn bits_per_sample(plan: Plan, strip: [u16]) -> F64 {
  packed = bandpack.pack(plan, strip)
  if bandpack.unpack(plan, packed) != strip { panic("what arrived isn't what the camera saw") }
  F64(8 * packed.size) / F64(strip.size)
}

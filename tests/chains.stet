// A plan in which each band is predicted by the one before, for tests and full-size checks.
import bandpack { Camera, Format, Plan }

// A following plan has an interval of 32, and takes no memory for biases.
pub fn chained_plan(camera: Camera, format: Format, gain: i16 = 4096, bias: u16 = 0) -> Plan {
  parents = List<Size?>.filled_by(camera.bands, band => Size.of(band - 1))
  gains = List.filled(camera.bands, gain)
  if format is :following { return Plan.new(camera, parents, gains, [], 2, format, 32) }
  Plan.new(camera, parents, gains, List.filled(camera.frame_size(), bias), 2, format)
}

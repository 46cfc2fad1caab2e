// A following plan is small however large its camera is, and a few bytes mustn't cost its memory.
import bandpack { Camera, Plan, Salvaged }

// Each band is predicted by the one before.
fn chained_plan(camera: Camera) -> Plan {
  parents = List<Size?>.filled_by(camera.bands, band => Size.of(band - 1))
  Plan.new(camera, parents, List.filled(camera.bands, i16(4096)), [], 2, :following, 32)
}

test "a camera of 200 bands by 4,294,967,295 columns needs no memory for a few bytes" {
  saved = chained_plan(Camera { bands: 200, columns: 4_294_967_295 }).to_bytes()
  (plan, zeros) = (Plan.from_bytes(saved, 2), List.filled(1000, u8(0)))
  expect saved.size == 816
  expect bandpack.unpack(plan, []).is_empty()
  expect bandpack.salvage(plan, []) == Salvaged { frames: [], unused_bytes: 0 }
  expect bandpack.unpack(plan, zeros) fails :damaged
  expect bandpack.salvage(plan, zeros) == Salvaged { frames: [], unused_bytes: 1000 }
}

// Returns the places of a strip's wild samples.
fn wild_places(camera: Camera, strip: List<u16>) -> List<Int> {
  margins = Margins.of(camera, [strip])
  List.filled_by(strip.size, at => at).filter(at => {
    line = margins.line(strip, at / camera.frame_size(), at / camera.columns % camera.bands)
    line.is_wild(at % camera.columns)
  })
}

// One detector element, which sees this in its first frames and then 100 until it has 21.
fn wild_frames(start: List<u16>) -> List<Int> {
  wild_places(Camera { bands: 1, columns: 1 }, start + List.filled(21 - start.size, u16(100)))
}

test wild_frames {
  [900]                                         => [0]
  [100, 900]                                    => [1]
  [100, 100, 0]                                 => [2]
  // A step in the ground isn't wild, and nor are two hits in a row.
  [900, 900, 900]                               => []
  [100, 100, 900, 900]                          => []
  // These change by 200 in all, so by 10 in the mean, and may stand out by 40.
  [160, 160, 200, 160, 160, 130, 130, 160, 160] => []
  [158, 158, 199, 158, 158, 128, 128, 158, 158] => [2]
}

test "each band has its own margin, and the last frame is judged too" {
  busy = List.filled_by(20, frame => u16(1000 * (frame % 2)))
  strip = busy.flat_map(sample => [sample, 5].list()) + [2000, 2000]
  expect wild_places(Camera { bands: 2, columns: 1 }, strip) == [41]
}

test "nothing is wild in a strip of two frames" {
  strip = List.filled(99, u16(5)) + [60_000]
  expect wild_places(Camera { bands: 1, columns: 50 }, strip).is_empty()
}

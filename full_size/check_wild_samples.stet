// Trains the demo's camera at full size, with and without cosmic-ray hits in its sample strips.
// It fails if the hits cost more than 5% on clean ground.
import bandpack { Camera }
import random
import /demo/scene

const camera = Camera { bands: 200, columns: 640 }

fn main() -> u8 {
  clean = [scene.strip(camera, 64, 1), scene.strip(camera, 64, 2)]
  flight = scene.strip(camera, 64, 3)
  clean_size = bandpack.pack(bandpack.train(camera, clean, 4), flight).size
  for seed in 1..=3 {
    var rng = random.new(seed)
    hit = clean.map(strip => scene.with_hits(strip, 0.001, edit rng))
    size = bandpack.pack(bandpack.train(camera, hit, 4), flight).size
    Console.print(
      "Hits take the flight from {clean_size.with_commas()} to {size.with_commas()} bytes."
    )
    if 100 * size > 105 * clean_size { return 1 }
  }

  0
}

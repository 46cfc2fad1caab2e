// A made-up camera and the ground that it flies over, for the demo and the tests.
//
// The ground is a patchwork of plants, soil and water, with clouds that saturate the detector. The
// camera covers 400 to 2,500 nm in 14 bits, and has noise, stripes, dead columns and dead elements.
import random
import ../bandpack { Camera }

pub const saturated = 0x3fff

pub type View = patchwork | clear_water | night

pub data Conditions {
  view: View = :patchwork,
  // The spread of the elements' gains around 1, and of how far their biases have moved.
  gain_spread: F64 = 0.0,
  drift: F64 = 0.0,
}

// Returns a strip of frames. The seed chooses the ground, and has no say in the camera's flaws.
pub fn strip(
  camera: Camera,
  frames: Size,
  seed: Int,
  conditions: Conditions = Conditions {},
) -> List<u16> {
  elements = detector(camera, conditions)
  var rng = random.new(seed), samples = List<u16>()
  var fields = List.filled_by(4, _ => rough_line(camera.columns, edit rng))
  for _ in 0..frames {
    for edit field in fields {
      for x, step in rough_line(camera.columns, edit rng) {
        field[x] = 0.95 * field[x] + 0.31 * step
      }
    }

    ground = List.filled_by(camera.columns, x => {
      match conditions.view {
        :patchwork => cover(fields[0][x], fields[1][x], fields[2][x], fields[3][x])
        :clear_water => Mix { water: sunlight(fields[2][x]) }
        :night => Mix {}
      }
    })

    for band in 0..camera.bands {
      pure = brightness(400.0 + 2100.0 * F64(band) / F64(camera.bands))
      for x, element in elements.chunk(band, camera.columns) {
        light = pure.plants * ground[x].plants
          + pure.soil * ground[x].soil
          + pure.water * ground[x].water
          + pure.cloud * ground[x].cloud
        samples.push(element.sample(light, edit rng))
      }
    }
  }

  samples
}

// Replaces each sample, at this chance, by any value that the detector can give.
pub fn with_hits(samples: [u16], chance: F64, edit rng: random.Rng) -> List<u16> {
  samples.map(sample => if rng.chance(chance) { u16(rng.below(saturated + 1)) } else { sample })
}

type Element = working(Response) | stuck(u16)
data Response { bias: F64, gain: F64 }

fn Element.sample(self, light: F64, edit rng: random.Rng) -> u16 {
  match self {
    :stuck(value) => value
    :working(response) => {
      signal = response.gain * light
      noise = rng.normal() * (9.0 + signal / 100.0).sqrt()
      u16((response.bias + signal + noise).to_int_clamped(0, saturated))
    }
  }
}

fn detector(camera: Camera, conditions: Conditions) -> List<Element> {
  var rng = random.new(0), conditions_rng = random.new(100)
  stripes = List.filled_by(camera.columns, _ => 300.0 + 25.0 * rng.normal())
  List.filled_by(camera.frame_size(), i => {
    column = i % camera.columns
    if column % 250 == 17 { return Element.stuck(0) }
    if rng.chance(0.001) {
      return :stuck(if rng.chance(0.5) { 0 } else { saturated })
    }

    bias = stripes[column] + 15.0 * rng.normal() + conditions.drift * conditions_rng.normal()
    :working(Response { bias, gain: 1.0 + conditions.gain_spread * conditions_rng.normal() })
  })
}

// Numbers that wander across the columns, with a spread of about 1.
fn rough_line(columns: Size, edit rng: random.Rng) -> List<F64> {
  var level = rng.normal()
  List.filled_by(columns, _ => {
    level = 0.95 * level + 0.31 * rng.normal()
    level
  })
}

data Mix { plants: F64 = 0.0, soil: F64 = 0.0, water: F64 = 0.0, cloud: F64 = 0.0 }

fn sunlight(slope: F64) -> F64 { (0.15 * slope).exp() }

// How much sunlit ground of each kind a column sees.
fn cover(greenness: F64, wetness: F64, slope: F64, haze: F64) -> Mix {
  (plants, water, cloud) =
    (step(greenness, 0.0, 0.5), step(wetness, 1.2, 0.1), step(haze, 2.0, 0.1))
  lit = (1.0 - cloud) * sunlight(slope)
  land = lit * (1.0 - water)
  Mix { plants: land * plants, soil: land * (1.0 - plants), water: lit * water, cloud }
}

// How bright each kind is at a wavelength, after the air's water and oxygen have taken their share.
fn brightness(nm: F64) -> Mix {
  absorbed = 9.0 * bump(nm, 1390.0, 45.0)
    + 10.0 * bump(nm, 1880.0, 60.0)
    + bump(nm, 940.0, 22.0)
    + bump(nm, 1135.0, 25.0)
    + 0.8 * bump(nm, 762.0, 7.0)
  sun = 26_000.0 * (0.12 + 0.88 * bump(nm, 650.0, 600.0)) * (-absorbed).exp()
  leaf = 0.04
    + 0.06 * bump(nm, 550.0, 40.0)
    + 0.42 * step(nm, 715.0, 12.0) * (1.0 - 0.65 * step(nm, 1350.0, 90.0))

  Mix {
    plants: sun * leaf,
    soil: sun * (0.08 + 0.3 * step(nm, 850.0, 250.0) - 0.1 * bump(nm, 2200.0, 40.0)),
    water: sun * 0.07 * (1.0 - step(nm, 620.0, 60.0)),
    cloud: sun * (0.9 - 0.4 * step(nm, 1450.0, 100.0)),
  }
}

fn step(x: F64, middle: F64, width: F64) -> F64 { 1.0 / (1.0 + ((middle - x) / width).exp()) }

fn bump(x: F64, middle: F64, width: F64) -> F64 { (-((x - middle) / width).powi(2)).exp() }

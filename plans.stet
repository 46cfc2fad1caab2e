// What the encoder and the decoder have to agree on: the format of a frame, the tree, and how
// each band is predicted.
//
// As bytes, with each number's low byte first:
//
//   4 bytes         "BPK1" or "BPK2", for format v1 or v2, or "BPKF" for a following plan
//   2 and 4 bytes   the numbers of bands and of columns
//   for each band   2 bytes for its parent, or 0xffff for the root, and 2 for its signed gain
//   the ending      2 bytes for each column's bias, band by band. A following plan has no biases,
//                   and has 2 bytes for its key interval instead
//   4 bytes         the CRC-32C of all that, which is the plan's fingerprint
import crc
import ./planning/schedule { Parents, Schedule }
import ./sinks { Kept, Sink, Summed }

const header_size = 10
const no_parent = 0xffff

// A sink is quicker with a few long pieces than with one for each band.
const bands_per_piece = 32

// These limits are the format's.
pub type BandCount = Int where 1 <= it <= 0xffff
pub type ColumnCount = Int where 1 <= it <= 0xffff_ffff
pub type KeyInterval = Int where 1 <= it <= 0xffff

// A line is one band's samples, one for each column. A frame is a line of each band, in band order.
pub data Camera { bands: BandCount, columns: ColumnCount }

pub fn Camera.frame_size(self) -> Size { @bands * @columns }

// How a plan's frames are packed. v2 adds a number and a checksum of the samples to each, and v1 is
// for encoders that already fly with it. A following plan's frames also have a marker, and each
// one adjusts the biases for the next.
pub table Format | magic: Str {
  v1             | "BPK1"
  v2             | "BPK2"
  following      | "BPKF"
}

pub type BadPlan = not_a_plan | damaged | not_a_tree | too_many_lines

BadPlan is Shown {
  fn text(self) -> Text {
    match self {
      :not_a_plan => "these bytes aren't a plan"
      :damaged => "the plan is incomplete or damaged"
      :not_a_tree => "the plan's bands don't form one tree"
      :too_many_lines => "the plan needs more lines in memory than max_lines allows"
    }
  }
}

pub type Plan {
  pub readonly format: Format,
  pub readonly camera: Camera,
  pub readonly schedule: Schedule,
  pub readonly gains: List<i16>,
  // These are laid out as a frame is. A following plan has none, since its encoder holds them.
  pub readonly biases: List<u16>,
  // In v1 and v2 it's 1, since every frame can be restored alone. The comment above
  // `valid_key_interval` says why it isn't a KeyInterval.
  pub readonly key_interval: Int,
  // Each frame's checksum starts from this, so a frame is refused under any other plan.
  pub readonly fingerprint: u32,
}
  claim @schedule.parents.size == @camera.bands and @gains.size == @camera.bands
  claim @biases.size == if @format is :following { 0 } else { @camera.bands * @camera.columns }
  claim 1 <= @key_interval <= 0xffff and (@format is :following or @key_interval == 1)
  claim @fingerprint == fingerprint_of(@format, @camera, @schedule, @gains, @biases, @key_interval)
  claim every bytes: List<u8> {
    if is_body(
      bytes,
      @format,
      @camera,
      @schedule.parents,
      @gains,
      ending_of(@format, @biases, @key_interval),
    ) {
      @fingerprint == crc.crc32c_of(0, bytes)
    }
  }

// Makes a plan from a tree and a calibration of your own. A band's sample is predicted as its
// parent's sample times its gain / 4096, plus its column's bias. The root's gain is ignored.
// To make a plan again from its parts, give the format and the key interval that it had.
pub fn Plan.new(
  camera: Camera,
  take parents: Parents,
  take gains: List<i16>,
  take biases: List<u16>,
  max_lines: Int,
  format: Format = :v2,
  key_interval: KeyInterval = 1,
) -> Plan fails BadPlan {
  require parents.size == camera.bands, gains.size == camera.bands
  require biases.size == if format is :following { 0 } else { camera.frame_size() }
  require format is :following or key_interval == 1
  claim if succeeds { result.lines() <= max_lines }
  claim if succeeds {
    is_made_of(result, format, camera, parents, gains, biases, key_interval)
  }

  // Any plan can be made again from its parts.
  claim every known: Plan {
    if is_made_of(known, format, camera, parents, gains, biases, key_interval)
        and known.lines() <= max_lines {
      succeeds and result == known
    }
  }

  schedule = Schedule.of(parents, max_lines) catch unfit {
    fail match unfit {
      :not_a_tree => BadPlan.not_a_tree
      :too_many_lines => BadPlan.too_many_lines
    }
  }

  Plan.of_schedule(format, camera, schedule, gains, biases, key_interval)
}

// Makes a plan with the same camera, tree, gains and lines, whose encoder follows the biases in
// flight.
pub fn Plan.following(self, key_interval: KeyInterval) -> Plan {
  claim result.format is :following and result.key_interval == key_interval
  claim result.camera == @camera and result.schedule == @schedule and result.gains == @gains
  claim never panics

  Plan.of_schedule(:following, @camera, @schedule, @gains, [], key_interval)
}

pub spec fn is_made_of(
  plan: Plan,
  format: Format,
  camera: Camera,
  parents: [Size?],
  gains: [i16],
  biases: [u16],
  key_interval: Int,
) -> Bool {
  plan.format == format
    and plan.camera == camera
    and plan.schedule.parents == parents
    and plan.gains == gains
    and plan.biases == biases
    and plan.key_interval == key_interval
}

internal fn Plan.of_schedule(
  format: Format,
  camera: Camera,
  take schedule: Schedule,
  take gains: List<i16>,
  take biases: List<u16>,
  key_interval: KeyInterval = 1,
) -> Plan {
  require schedule.parents.size == camera.bands, gains.size == camera.bands
  require biases.size == if format is :following { 0 } else { camera.frame_size() }
  require format is :following or key_interval == 1

  fingerprint = fingerprint_of(format, camera, schedule, gains, biases, key_interval)
  Plan { format, camera, schedule, gains, biases, key_interval, fingerprint }
}

// How many lines an encoder holds with this plan.
pub fn Plan.lines(self) -> Size { @schedule.lines }

// The band that predicts this one, or none for the root.
pub fn Plan.parent(self, band: Size) -> Size? {
  require band < @camera.bands

  @schedule.parents[band]
}

// The band whose line is scaled to predict this one, and its gain. The root has itself, times 0.
internal fn Plan.predictor(self, band: Size) -> (Size, i16) {
  require band < @camera.bands

  parent = @parent(band) else return (band, 0)
  (parent, @gains[band])
}

// Whether the frame of this number can be restored alone.
pub fn Plan.is_key_frame(self, number: u32) -> Bool { Int(number) % @usable_key_interval() == 0 }

// The number of the first key frame after this frame. When the numbers wrap, that's frame 0, even
// if the interval isn't over.
internal fn Plan.key_frame_after(self, number: u32) -> u32 {
  interval = @usable_key_interval()
  u32.of((Int(number) / interval + 1) * interval) else 0
}

// Any bit of the key interval can flip in flight, so an encoder only reads it through the next two
// functions. The field is a plain Int, so that they see whatever it has become.
//
// This is none if no plan of this format could have it. The fingerprint can't show that, since it
// covers just 16 bits of a following plan's interval, and none of another's.
fn Plan.valid_key_interval(self) -> KeyInterval? {
  if @format is :following or @key_interval == 1 { KeyInterval.of(@key_interval) } else { none }
}

// This is never 0, since an encoder has to keep going until it's asked about its plan.
fn Plan.usable_key_interval(self) -> Int { max(@key_interval, 1) }

pub fn Plan.to_bytes(self) -> List<u8> {
  claim spells(result, self)
  claim never panics

  var kept = Kept {}
  kept.bytes.reserve(body_size(@format, @camera) + 4)
  put_body(@format, @camera, @schedule, @gains, @biases, @key_interval, edit kept)
  kept.bytes.put_le32(@fingerprint)
  take kept.bytes
}

// It's only false if the plan has changed in memory.
internal fn Plan.matches_fingerprint(self) -> Bool {
  interval = @valid_key_interval() else return false
  fingerprint_of(@format, @camera, @schedule, @gains, @biases, interval) == @fingerprint
}

fn fingerprint_of(
  format: Format,
  camera: Camera,
  schedule: Schedule,
  gains: [i16],
  biases: [u16],
  key_interval: KeyInterval,
) -> u32 {
  proved require schedule.parents.size == camera.bands, gains.size == camera.bands
  spec ending = ending_of(format, biases, key_interval)
  claim every bytes: List<u8> {
    if is_body(bytes, format, camera, schedule.parents, gains, ending) {
      result == crc.crc32c_of(0, bytes)
    }
  }

  var summed = Summed.new()
  put_body(format, camera, schedule, gains, biases, key_interval, edit summed)
  spec body = summed.given()
  prove every other: List<u8> {
    if is_body(other, format, camera, schedule.parents, gains, ending) { other == body }
  } by {
    body_is_unique(other, body, format, camera, schedule.parents, gains, ending)
  }

  summed.checksum
}

// The bytes are this plan's, as the top of this file describes them.
pub spec fn spells(bytes: [u8], plan: Plan) -> Bool {
  end = bytes.size - 4
  end >= 0
    and is_body(
      bytes[..end],
      plan.format,
      plan.camera,
      plan.schedule.parents,
      plan.gains,
      ending_of(plan.format, plan.biases, plan.key_interval),
    )
    and bytes.load_le32(end) == crc.crc32c_of(0, bytes[..end])
}

spec fn ending_of(format: Format, biases: [u16], key_interval: KeyInterval) -> [u16] {
  if format is :following { [u16(key_interval)] } else { biases }
}

spec fn is_body(
  bytes: [u8],
  format: Format,
  camera: Camera,
  parents: [Size?],
  gains: [i16],
  ending: [u16],
) -> Bool {
  magic = match format {
    :v1 => "BPK1"
    :v2 => "BPK2"
    :following => "BPKF"
  }

  gains.size == parents.size
    and bytes.size == 10 + 4 * parents.size + 2 * ending.size
    and bytes[..4] == magic.bytes
    and bytes.load_le16(4) == camera.bands
    and bytes.load_le32(6) == camera.columns
    and (every band, parent in parents {
      bytes.load_le16(10 + 4 * band) == (parent else 0xffff)
        and i16.wrap(bytes.load_le16(12 + 4 * band)) == gains[band]
    })
    and every i, number in ending { bytes.load_le16(10 + 4 * parents.size + 2 * i) == number }
}

proof fn body_is_unique(
  a: [u8],
  b: [u8],
  format: Format,
  camera: Camera,
  parents: [Size?],
  gains: [i16],
  ending: [u16],
) {
  require is_body(a, format, camera, parents, gains, ending),
    is_body(b, format, camera, parents, gains, ending)
  claim a == b
}

fn body_size(format: Format, camera: Camera) -> Size {
  header_size + 4 * camera.bands + if format is :following { 2 } else { 2 * camera.frame_size() }
}

// Lays out all of a plan's bytes but its fingerprint.
fn put_body<S: Sink>(
  format: Format,
  camera: Camera,
  schedule: Schedule,
  gains: [i16],
  biases: [u16],
  key_interval: KeyInterval,
  edit sink: S,
) {
  proved require schedule.parents.size == camera.bands, gains.size == camera.bands
  proved require sink.given() == []
  spec ending = ending_of(format, biases, key_interval)
  claim is_body(sink.given(), format, camera, schedule.parents, gains, ending)
  claim never panics

  var header = [u8(0); header_size], piece = [u8(0); 4 * bands_per_piece]
  header[..4].copy_from(format.magic.bytes)
  header.store_le16(4, u16.wrap(camera.bands))
  header.store_le32(6, u32.wrap(camera.columns))
  sink.put_bytes(header)
  for start in 0..camera.bands by bands_per_piece {
    spec done = min(start, camera.bands)

    invariant is_body(sink.given(), format, camera, schedule.parents[..done], gains[..done], [])

    count = min(camera.bands - start, bands_per_piece)
    for i in 0..count {
      invariant every j in 0..i {
        piece.load_le16(4 * j) == (schedule.parents[start + j] else no_parent)
          and i16.wrap(piece.load_le16(4 * j + 2)) == gains[start + j]
      }

      piece.store_le16(4 * i, u16.wrap(schedule.parents[start + i] else no_parent))
      piece.store_le16(4 * i + 2, u16.wrap(gains[start + i]))
    }

    sink.put_bytes(piece[..4 * count])
  }

  if format is :following { sink.put_words([u16(key_interval)]) } else { sink.put_words(biases) }
}

// Reads a plan, and refuses one that was made for a computer with more lines than this one has.
pub fn Plan.from_bytes(bytes: [u8], max_lines: Int) -> Plan fails BadPlan {
  claim if succeeds { result.lines() <= max_lines }
  claim never panics
  claim terminates
  claim if succeeds { spells(bytes, result) }
  claim every known: Plan {
    if spells(bytes, known) and known.lines() <= max_lines { succeeds and result == known }
  }

  format = Format.all.first_where(it => bytes.starts_with(it.magic)) else fail BadPlan.not_a_plan
  if bytes.size < header_size { fail BadPlan.damaged }
  bands = BandCount.of(Int(bytes.load_le16(4))) else fail BadPlan.damaged
  columns = ColumnCount.of(Int(bytes.load_le32(6))) else fail BadPlan.damaged
  camera = Camera { bands, columns }

  ending_start = header_size + 4 * bands
  end = body_size(format, camera)
  if bytes.size != end + 4 { fail BadPlan.damaged }
  if bytes.load_le32(end) != crc.crc32c(0, bytes[..end]) { fail BadPlan.damaged }

  var parents = Parents(), gains = List<i16>()
  for band in 0..bands {
    parent = bytes.load_le16(header_size + 4 * band)
    parents.push(if parent == no_parent { none } else { parent })
    gains.push(i16.wrap(bytes.load_le16(header_size + 4 * band + 2)))
  }

  if format is :following {
    key_interval = KeyInterval.of(Int(bytes.load_le16(ending_start))) else fail BadPlan.damaged

    return Plan.new(camera, parents, gains, [], max_lines, format, key_interval)
  }

  biases = bytes[ending_start..end].load_le16s(bias => bias)

  // Only one plan has these bytes. Saying so makes the proof much quicker.
  prove every known: Plan {
    if spells(bytes, known) { is_made_of(known, format, camera, parents, gains, biases, 1) }
  }

  Plan.new(camera, parents, gains, biases, max_lines, format)
}

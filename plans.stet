// What the encoder and the decoder have to agree on: the tree, and how each band is predicted.
//
// As bytes, with each number's low byte first:
//
//   4 bytes         "BPK1"
//   2 and 4 bytes   the numbers of bands and of columns
//   for each band   2 bytes for its parent, or 0xffff for the root, and 2 for its signed gain
//   for each band   2 bytes for each column's bias
//   4 bytes         the CRC-32C of all that, which is the plan's fingerprint
import crc
import ./planning/schedule { Parents, Schedule }

const magic = "BPK1"
const header_size = 10
const no_parent = 0xffff

// These limits are the format's.
pub type BandCount = Int where 1 <= it <= 0xffff
pub type ColumnCount = Int where 1 <= it <= 0xffff_ffff

// A line is one band's samples, one for each column. A frame is a line of each band, in band order.
pub data Camera { bands: BandCount, columns: ColumnCount }

pub fn Camera.frame_size(self) -> Size { @bands * @columns }

pub type BadPlan = not_a_plan | damaged | not_a_tree | too_many_lines

BadPlan is Shown {
  fn text(self) -> Text {
    match self {
      :not_a_plan => "these bytes aren't a plan"
      :damaged => "the plan is incomplete or damaged"
      :not_a_tree => "the plan's bands don't form one tree"
      :too_many_lines => "the plan needs more lines in memory than max_lines allows"
    }
  }
}

pub type Plan {
  pub readonly camera: Camera,
  pub readonly schedule: Schedule,
  pub readonly gains: List<i16>,
  // These are laid out as a frame is.
  pub readonly biases: List<u16>,
  // Each frame's checksum starts from this, so a frame is refused under any other plan.
  pub readonly fingerprint: u32,
}
  claim @schedule.parents.size == @camera.bands and @gains.size == @camera.bands
  claim @biases.size == @camera.bands * @camera.columns

// Makes a plan from a tree and a calibration of your own. A band's sample is predicted as its
// parent's sample times its gain / 4096, plus its column's bias. The root's gain is ignored.
pub fn Plan.new(
  camera: Camera,
  take parents: Parents,
  take gains: List<i16>,
  take biases: List<u16>,
  max_lines: Int,
) -> Plan fails BadPlan {
  require parents.size == camera.bands, gains.size == camera.bands
  require biases.size == camera.frame_size()
  claim if succeeds { result.lines() <= max_lines }

  schedule = Schedule.of(parents, max_lines) catch unfit {
    fail match unfit {
      :not_a_tree => BadPlan.not_a_tree
      :too_many_lines => BadPlan.too_many_lines
    }
  }

  Plan.of_schedule(camera, schedule, gains, biases)
}

internal fn Plan.of_schedule(
  camera: Camera,
  take schedule: Schedule,
  take gains: List<i16>,
  take biases: List<u16>,
) -> Plan {
  require schedule.parents.size == camera.bands, gains.size == camera.bands
  require biases.size == camera.frame_size()

  fingerprint = crc.crc32c(0, body(camera, schedule.parents, gains, biases))
  Plan { camera, schedule, gains, biases, fingerprint }
}

// How many lines an encoder holds with this plan.
pub fn Plan.lines(self) -> Size { @schedule.lines }

// The band that predicts this one, or none for the root.
pub fn Plan.parent(self, band: Size) -> Size? {
  require band < @camera.bands

  @schedule.parents[band]
}

pub fn Plan.to_bytes(self) -> List<u8> {
  var bytes = body(@camera, @schedule.parents, @gains, @biases)
  bytes.put_le32(@fingerprint)
  bytes
}

fn body(camera: Camera, parents: [Size?], gains: [i16], biases: [u16]) -> List<u8> {
  var bytes = copy magic.bytes
  bytes.put_le16(u16(camera.bands))
  bytes.put_le32(u32(camera.columns))
  for band, parent in parents {
    bytes.put_le16(u16(parent else no_parent))
    bytes.put_le16(u16.wrap(gains[band]))
  }

  for bias in biases { bytes.put_le16(bias) }
  bytes
}

// Reads a plan, and refuses one that was made for a computer with more lines than this one has.
pub fn Plan.from_bytes(bytes: [u8], max_lines: Int) -> Plan fails BadPlan {
  claim if succeeds { result.lines() <= max_lines }
  claim never panics

  if not bytes.starts_with(magic) { fail BadPlan.not_a_plan }
  if bytes.size < header_size { fail BadPlan.damaged }
  bands = BandCount.of(Int(bytes.load_le16(4))) else fail BadPlan.damaged
  columns = ColumnCount.of(Int(bytes.load_le32(6))) else fail BadPlan.damaged
  camera = Camera { bands, columns }

  biases_start = header_size + 4 * bands
  end = biases_start + 2 * camera.frame_size()
  if bytes.size != end + 4 { fail BadPlan.damaged }
  if bytes.load_le32(end) != crc.crc32c(0, bytes[..end]) { fail BadPlan.damaged }

  var parents = Parents(), gains = List<i16>()
  for band in 0..bands {
    parent = bytes.load_le16(header_size + 4 * band)
    parents.push(if parent == no_parent { none } else { parent })
    gains.push(i16.wrap(bytes.load_le16(header_size + 4 * band + 2)))
  }

  Plan.new(camera, parents, gains, bytes[biases_start..end].load_le16s(bias => bias), max_lines)
}

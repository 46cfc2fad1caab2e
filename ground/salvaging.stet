// Restores what it can from bytes that have parts damaged, missing, added or out of order.
//
// One receiver goes through the bytes first. Each undamaged frame that it couldn't restore is then
// tried again, after the restored frames of the number before it.
import ../frame_format
import ../frames
import ../plans { Plan }
import ./decoding { Unpacked }
import ./finding { Finder }
import ./measuring
import ./receiving { Receiver }
import ./refusals { Stranded }
import ./tracking { Track }

// The frames in the order that they arrived, and how many bytes are in none of them.
pub data Salvaged { frames: List<SalvagedFrame>, unused_bytes: Size }

// The number is none in format v1, and the size is how many bytes the frame took.
pub data SalvagedFrame { number: u32?, size: Size, samples: List<u16> }

// A frame that's restored, and one that still needs the frame before it.
data Restored { start: Size, frame: SalvagedFrame }
data Waiting { start: Size, size: Size, number: u32 }

// The bytes start with a frame of this size and number, whose checksums fit it and these samples.
pub spec fn is_found_at(plan: Plan, bytes: [u8], frame: SalvagedFrame) -> Bool {
  frame_format.has_checksum(plan, bytes, frame.size)
    and frame_format.matches_samples(plan, bytes, frame.size, frame.samples)
    and frame.number == frame_format.number_of(plan, bytes, frame.size)
}

spec fn is_at(plan: Plan, packed: [u8], it: Restored) -> Bool {
  it.start < packed.size
    and is_found_at(plan, packed[it.start..], it.frame)
    and it.frame.samples.size == plan.camera.bands * plan.camera.columns
}

pub fn salvage(plan: Plan, packed: [u8]) -> Salvaged {
  claim never panics
  claim terminates
  claim result.frames.sum(frame => frame.size) + result.unused_bytes == packed.size
  claim every frame in result.frames {
    any start in 0..packed.size { is_found_at(plan, packed[start..], frame) }
  }

  // A following plan is small however large its camera is, so the bytes have to justify the memory.
  if packed.size < frames.min_frame_bytes(plan) {
    return Salvaged { frames: [], unused_bytes: packed.size }
  }

  var (restored, waiting) = receive_all(plan, packed)
  if plan.format is :following and not waiting.is_empty() {
    restored.append(restore_waiting(plan, packed, restored, waiting))
    restored.sort_by_int(it => it.start)
  }

  var found = List<SalvagedFrame>(), unused_bytes: Size = packed.size
  spec all = restored
  prove all.sum(it => it.frame.size) <= packed.size
  for done, it in take restored {
    invariant unused_bytes + all[..done].sum(other => other.frame.size) == packed.size
    invariant unused_bytes + found.sum(frame => frame.size) == packed.size

    unused_bytes -= it.frame.size
    found.push(take it.frame)
  }

  Salvaged { frames: found, unused_bytes }
}

// Tries one receiver at each byte in turn, and steps over each undamaged frame.
fn receive_all(plan: Plan, packed: [u8]) -> (List<Restored>, List<Waiting>) {
  claim every it in result.0 { is_at(plan, packed, it) }
  claim every it in result.1 { it.start + it.size <= packed.size }
  claim result.0.sum(it => it.frame.size) + result.1.sum(it => it.size) <= packed.size
  claim never panics
  claim terminates

  var receiver = Receiver.new(plan), samples = List.filled(plan.camera.frame_size(), u16(0))
  var restored = List<Restored>(), waiting = List<Waiting>(), finder = Finder.new(), at: Size = 0
  while at < packed.size {
    // Each frame so far is really in the bytes, and no byte is in two of them.
    invariant at <= packed.size and every it in restored { is_at(plan, packed, it) }
    invariant every it in waiting { it.start < at and it.start + it.size <= packed.size }
    invariant restored.sum(it => it.frame.size) + waiting.sum(it => it.size)
      <= max(at, if waiting.last() is some(last) { last.start + last.size } else { 0 })
    decreases packed.size - at

    unpacked = receiver.receive(packed[at..], edit samples) catch refusal {
      // A frame whose samples come out wrong may have followed another flight's, so it waits too.
      // But it may be damaged, so it isn't stepped over.
      stranded = match refusal {
        :needs_previous(frame) => frame
        else => dependent_frame(plan, packed[at..])
      }

      if stranded is some(frame) {
        drop_overlap(edit waiting, at)
        waiting.push(Waiting { start: at, size: frame.size, number: frame.number })
      }

      at = if refusal is :needs_previous(frame) {
        at + frame.size
      } else {
        finder.next_start(plan, packed, at + 1)
      }

      continue
    }

    drop_overlap(edit waiting, at)
    frame = SalvagedFrame { number: unpacked.number, size: unpacked.size, samples }
    restored.push(Restored { start: at, frame })
    at += unpacked.size
  }

  (restored, waiting)
}

// The frame that the bytes start with, if it isn't a key frame and its bytes are undamaged.
fn dependent_frame(plan: Plan, bytes: [u8]) -> Stranded? {
  claim if result is some(frame) { frame.size <= bytes.size }

  number = try frames.number_unless_key(plan, bytes)
  Stranded { number, size: try measuring.measure(plan, bytes).size }
}

// No byte is in two frames, so one that wasn't stepped over gives way to any that starts inside it.
fn drop_overlap(edit waiting: List<Waiting>, start: Size) {
  if waiting.last() is some(last) and last.start + last.size > start { _ = waiting.pop() }
}

// Where a restored frame starts, and what it leaves for the next.
data Lead { start: Size, track: Track }

// For each number that's waiting, the restored frames of the number before it.
type Leads = Map<u32, List<Lead>>

spec fn all_suit(leads: [Lead], plan: Plan) -> Bool {
  every lead in leads { lead.track.suits(plan) }
}

// Restores each waiting frame that follows a restored one, or one that this restores.
fn restore_waiting(
  plan: Plan,
  packed: [u8],
  received: [Restored],
  take waiting: List<Waiting>,
) -> List<Restored> {
  require plan.format is :following
  proved require every it in received { is_at(plan, packed, it) }
  proved require every it in waiting { it.start + it.size <= packed.size }
  claim every it in result { is_at(plan, packed, it) }
  claim result.sum(it => it.frame.size) <= (old waiting).sum(it => it.size)
  claim never panics
  claim terminates

  var leads = leads_among(plan, received, waiting)

  // A frame that isn't a key frame never has the number 0, so this takes each after its leads.
  waiting.sort_by_int(frame => frame.number)
  var restored = List<Restored>(), own_leads = List<Lead>()
  for done, frame in waiting {
    invariant every it in restored { is_at(plan, packed, it) }
    invariant restored.sum(it => it.frame.size) <= waiting[..done].sum(it => it.size)
    invariant all_suit(own_leads, plan) and every _, own in leads { all_suit(own, plan) }

    if leads.swap_remove(frame.number) is some(all) {
      own_leads = all
      own_leads.sort_by_int(lead => lead.start)
    }

    (it, lead) = restore_from_nearest(plan, packed, frame, own_leads) else continue
    if edit leads.get(frame.number +% 1) is some(next_leads) {
      var track = copy lead.track
      track.follow(plan, it.frame.number, it.frame.samples)
      next_leads.push(Lead { start: it.start, track })
    }

    restored.push(it)
  }

  restored
}

// Retraces the receiver's steps, and keeps a copy of its track wherever the next number is waiting.
fn leads_among(plan: Plan, received: [Restored], waiting: [Waiting]) -> Leads {
  proved require every it in received { it.frame.samples.size == plan.camera.frame_size() }
  claim every _, own in result { all_suit(own, plan) }

  var leads = Map.of(waiting, frame => (frame.number, List<Lead>())), track = Track.new(plan)
  for it in received {
    invariant track.suits(plan) and every _, own in leads { all_suit(own, plan) }

    track.follow(plan, it.frame.number, it.frame.samples)
    if edit leads.get(track.expected) is some(own) { own.push(Lead { start: it.start, track }) }
  }

  leads
}

// Tries the nearest lead on each side, and also returns the one that worked. In one flight any lead
// would do. Trying them all would take a time that grows with the square of the flights.
fn restore_from_nearest(
  plan: Plan,
  packed: [u8],
  frame: Waiting,
  leads: [Lead],
) -> (Restored, read Lead)? {
  proved require all_suit(leads, plan), frame.start + frame.size <= packed.size
  claim if result is some((it, lead)) {
    is_at(plan, packed, it) and it.frame.size <= frame.size and lead.track.suits(plan)
  }

  claim never panics

  after = leads.partition_point(lead => lead.start < frame.start)
  bytes = packed[frame.start..frame.start + frame.size]
  for lead in leads[max(after - 1, 0)..min(after + 1, leads.size)] {
    var samples = List.filled(plan.camera.frame_size(), u16(0))
    Unpacked { size, number } = lead.track.restore(plan, bytes, edit samples) catch _ { continue }
    return (Restored { start: frame.start, frame: SalvagedFrame { number, size, samples } }, lead)
  }

  none
}

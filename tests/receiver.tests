// What a receiver makes of frames that arrive one at a time, in any order and state.
import bandpack { BadFrame, Format, Receiver, Stranded, Unpacked }
import ./flights { flipped, fly, following_plan, seven_frames, small_plan }

// Gives the receiver one of the flight's frames, and checks what it says.
fn is_restored(edit receiver: Receiver, sent: [List<u8>], place: Int) -> Bool {
  (number, size) = (u32(place), sent[place].size)
  var frame = [u16(0); 4]
  unpacked = receiver.receive(sent[place], edit frame) catch refusal {
    expect refusal == BadFrame.needs_previous(Stranded { number, size })
    return false
  }

  expect unpacked == Unpacked { size, number } and frame == seven_frames[place]
  true
}

test "a receiver restores key frames and the frame after its last, and a good copy of a bad one" {
  sent = fly(following_plan(), seven_frames)
  var receiver = Receiver.new(following_plan()), frame = [u16(0); 4]
  expect is_restored(edit receiver, sent, 0)
  expect not is_restored(edit receiver, sent, 2)

  bad_copy = flipped(sent[1], each(0..8 * sent[1].size))
  expect receiver.receive(bad_copy, edit frame) fails :damaged | :truncated
  expect is_restored(edit receiver, sent, 1)
  expect not is_restored(edit receiver, sent, 1)
  expect is_restored(edit receiver, sent, 2)
  expect not is_restored(edit receiver, sent, 4)
  for place in [6, 3, 4] { expect is_restored(edit receiver, sent, place) }
}

type Place = Int where 0 <= it < 7
type Arrival = next | frame(Place) | damaged(Mishap) | cut_short(Mishap)
data Mishap { place: Place, at: Size }

test "whatever arrives, a receiver goes by the last frame that it restored" (
  arrivals: List<Arrival>,
) {
  interval = each(1, 2, 3, 7)
  sent = fly(small_plan().following(interval), seven_frames)
  var receiver = Receiver.new(small_plan().following(interval)), frame = [u16(0); 4]
  var last = -1
  for arrival in arrivals {
    place = match arrival {
      :next => (last + 1) % 7
      :frame(chosen) => chosen
      :damaged(mishap) => {
        bytes = flipped(sent[mishap.place], mishap.at % (8 * sent[mishap.place].size))
        expect receiver.receive(bytes, edit frame) fails :damaged | :truncated
        continue
      }
      :cut_short(mishap) => {
        bytes = sent[mishap.place][..mishap.at % sent[mishap.place].size]
        expect receiver.receive(bytes, edit frame) fails :truncated
        continue
      }
    }

    is_due = place % interval == 0 or place == last + 1
    expect is_restored(edit receiver, sent, place) == is_due
    if is_due { last = place }
  }
}

test "another flight's frame of the right number is refused, and does no harm" {
  (sent, other) = (fly(following_plan(), seven_frames), fly(following_plan(), seven_frames[2..]))
  var receiver = Receiver.new(following_plan()), frame = [u16(0); 4]
  expect is_restored(edit receiver, sent, 0)
  expect receiver.receive(other[1], edit frame) fails :damaged
  expect is_restored(edit receiver, sent, 1)
}

test "in v1 and v2, a receiver restores frames in any order" (order: List<Place>) {
  plan = small_plan(each(Format.v1, :v2))
  sent = fly(plan, seven_frames)
  var receiver = Receiver.new(plan), frame = [u16(0); 4]
  for place in order {
    number = if plan.format is :v1 { none } else { u32(place) }
    expect receiver.receive(sent[place], edit frame) == Unpacked { size: sent[place].size, number }
    expect frame == seven_frames[place]
  }
}

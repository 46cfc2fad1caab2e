import random
import ./plain

fn block_of(numbers: [u16]) -> Block {
  var block = [u16(0); block_size]
  block[..numbers.size].copy_from(numbers)
  block
}

fn best_shift(numbers: [u16]) -> Shift {
  shift_for(block_of(numbers), numbers.size, sum_of(block_of(numbers)))
}

// The buffers start full of 1 bits, to show that nothing depends on what was in them.
fn written(numbers: [u16], wanted: Shift) -> (Shift, List<u8>) {
  var out = [u8(0xff); reach]
  (shift, size) = write(block_of(numbers), numbers.size, wanted, edit out)
  (shift, copy out[..size])
}

fn expect_round_trip(numbers: [u16], wanted: Shift) {
  (shift, bytes) = written(numbers, wanted)
  expect bytes == plain.rice_block(numbers, shift) and bytes.size <= max_block_bytes

  for filler in [u8(0), 0xff, 0x20] {
    var input = [filler; reach], block = [u16(0xffff); block_size]
    input[..bytes.size].copy_from(bytes)
    expect read(input, numbers.size, shift, edit block) == bytes.size
    expect block[..numbers.size] == numbers
  }
}

test "a block, worked by hand" {
  // The low bits are 1, 0, 0, and the quotients are 2, 0 and 150, which is escaped.
  expect written([5, 0, 300], 1) == (1, [0b001, 0b1_100, 0, 0b10, 150, 0])
  expect written([0, 0], best_shift([0, 0])) == (all_zero, [])
}

test "every count and shift matches the plain version, and reads back" {
  var rng = random.new(1)
  for count in 1..=block_size {
    for shift in 0..=raw_shift {
      spread = min(1 << (shift + rng.below(5)), 0x1_0000)
      expect_round_trip(List.filled_by(count, _ => u16(rng.below(spread))), shift)
    }
  }
}

test "any numbers read back" (numbers: List<u16>, first: u16) {
  block = [first] + numbers.first_items(block_size - 1)
  expect_round_trip(block, best_shift(block))
}

test "the longest quotients read back" {
  for quotient in [u16(12), 13, 14] {
    for shift in [0, 1, 12] {
      expect_round_trip(List.filled(block_size, quotient << shift), shift)
    }
  }
}

test "a block that would grow is written as planes alone" {
  expect written(List.filled(block_size, u16(0xffff)), 3) == (raw_shift, List.filled(128, u8(0xff)))
}

test "a few wild numbers don't change the shift" {
  var numbers = List.filled(block_size, u16(11))
  expect best_shift(numbers) == 3
  numbers[7] = 9000
  numbers[8] = 9000
  expect best_shift(numbers) == 3
}

test "the chosen shift is within 2% of the best one" {
  var rng = random.new(2), chosen = 0, best = 0
  for _ in 0..200 {
    spread = F64(2).pow(rng.float() * 12.0)
    numbers = List.filled_by(block_size, _ => u16((rng.normal().abs() * spread).to_int() else 0))
    chosen += written(numbers, best_shift(numbers)).1.size
    best += List.filled_by(raw_shift, shift => written(numbers, shift).1.size).min() else 0
  }

  expect chosen * 100 <= best * 102
}

test "quotients that never end are refused" {
  var block = [u16(0); block_size]
  expect read([u8(0); reach], 1, 0, edit block) is none
}

test "no bytes make reading panic" (start: List<u8>, filler: u8, count: Count, shift: Shift) {
  var input = start + List.filled(reach, filler), block = [u16(0); block_size]
  expect (read(input, count, shift, edit block) else 0) <= reach
}

// The lemmas for writing and reading a line.
part of lines

// The block is ready to write under this header. `errors` starts one column before it.
spec fn is_chosen(block: Block, header: u8, errors: [u16], count: Int) -> Bool {
  header < 64
    and header % 32 <= rice.all_zero
    and count <= block_size
    and rice.can_write(block, count, header % 32)
    and every i in 0..count { block[i] == format.number_at(errors, i + 1, header >= 32) }
}

// The same, for the block that has this number in a whole line's errors.
spec fn is_block_of(block: Block, header: u8, errors: [u16], number: Int) -> Bool {
  opaque
  numbers = format.numbers_of(errors, number, header)
  header < 64
    and header % 32 <= rice.all_zero
    and rice.can_write(block, numbers.size, header % 32)
    and block[..numbers.size] == numbers
}

proof fn chosen_is_block(
  block: Block,
  header: u8,
  near: [u16],
  count: Count,
  errors: [u16],
  number: Int,
) {
  require is_chosen(block, header, near, count),
    count == min(errors.size - block_size * number, block_size)
  require count < near.size,
    every k in 0..count + 1 { near[k] == error_at(errors, block_size * number + k - 1) }
  claim is_block_of(block, header, errors, number)
}

spec fn is_block_at(input: [u8], at: Int, errors: [u16], block: Int, count: Int) -> Bool {
  header = input.get(at) else return false
  numbers = format.numbers_of(errors, block, header)
  header < 64
    and numbers.size == count
    and block_format.has_block(input[at + 1..], numbers, header % 32)
}

// Under this header, a block of errors is written as these numbers.
spec fn are_errors_of(numbers: Block, errors: Block, header: u8, left: u16) -> Bool {
  every i in 0..block_size {
    numbers[i] == format.folded(
      errors[i] -% if header < 32 { 0 } else if i == 0 { left } else { errors[i - 1] }
    )
  }
}

// No other errors would give the same numbers.
proof fn errors_are_restored(
  numbers: Block,
  errors: Block,
  header: u8,
  left: u16,
  sent: [u16],
  block: Int,
  count: Count,
) {
  require block >= 0, numbers[..count] == format.numbers_of(sent, block, header)
  require are_errors_of(numbers, errors, header, left),
    left == error_at(sent, block_size * block - 1)
  claim every i in 0..count { errors[i] == sent[block_size * block + i] }
}

// The sum of the first n values, modulo 2^16.
spec fn total(values: Block, n: Int) -> u16 {
  if n <= 0 { 0 } else { total(values, n - 1) +% (values.get(n - 1) else 0) }
}

// Each item of the block is the sum of the `width` values that end there.
spec fn are_totals(block: Block, values: Block, width: Int) -> Bool {
  every i in 0..block_size {
    block[i] == total(values, i + 1) -% total(values, i + 1 - width)
  }
}

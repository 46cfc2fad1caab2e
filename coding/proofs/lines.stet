// The lemmas for writing and reading a line.
part of lines

// The block is ready to write under this header. `errors` starts one column before it.
spec fn is_chosen(block: Block, header: u8, errors: [u16], count: Int) -> Bool {
  header < 64
    and header % 32 <= rice.all_zero
    and count <= block_size
    and rice.can_write(block, count, header % 32)
    and every i in 0..count { block[i] == format.number_at(errors, i + 1, header >= 32) }
}

// The same, for the block that has this number in a whole line's errors.
spec fn is_block_of(block: Block, header: u8, errors: [u16], number: Int) -> Bool {
  opaque
  numbers = format.numbers_of(errors, number, header)
  header < 64
    and header % 32 <= rice.all_zero
    and rice.can_write(block, numbers.size, header % 32)
    and block[..numbers.size] == numbers
}

proof fn chosen_is_block(
  block: Block,
  header: u8,
  near: [u16],
  count: Count,
  errors: [u16],
  number: Int,
) {
  require is_chosen(block, header, near, count),
    count == min(errors.size - block_size * number, block_size)
  require count < near.size,
    every k in 0..count + 1 { near[k] == error_at(errors, block_size * number + k - 1) }
  claim is_block_of(block, header, errors, number)
}

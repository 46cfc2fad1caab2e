// Slow and obvious versions of the format, written from its description. They call nothing of the
// package's, so that a mistake can't be in both.

// Appends bits, lowest first, and pads them to a whole byte.
fn put_bits(bits: [Bool], edit out: List<u8>) {
  for i, bit in bits {
    if i % 8 == 0 { out.push(0) }
    if bit { out[out.size - 1] += u8(1) << (i % 8) }
  }
}

pub fn rice_block(numbers: [u16], shift: Int) -> List<u8> {
  var out = List<u8>()
  if shift == 17 { return out }
  for plane in 0..shift {
    put_bits(numbers.map(n => (Int(n) >> plane) % 2 == 1), edit out)
  }

  if shift == 16 { return out }

  quotients = numbers.map(n => Int(n) >> shift)
  put_bits(quotients.flat_map(q => List.filled(min(q, 13), false) + [true]), edit out)
  for quotient in quotients {
    if quotient >= 13 { out.put_le16(u16(quotient)) }
  }

  out
}

type BitReader { bytes: [u8], position: Int }

fn BitReader.bit(edit self) -> Int {
  @position += 1
  (Int(@bytes[(@position - 1) / 8]) >> ((@position - 1) % 8)) % 2
}

fn BitReader.byte(edit self) -> Int {
  @position += 8
  Int(@bytes[@position / 8 - 1])
}

fn BitReader.align(edit self) { @position = @position.round_up(8) }

fn BitReader.rice_block(edit self, count: Int, shift: Int) -> List<Int> {
  var numbers = List.filled(count, 0), quotients = List.filled(count, 0)
  if shift == 17 { return numbers }
  for plane in 0..shift {
    for edit number in numbers { number += @bit() << plane }
    @align()
  }

  if shift == 16 { return numbers }
  for edit quotient in quotients {
    while @bit() == 0 { quotient += 1 }
  }

  @align()
  for i, quotient in quotients {
    numbers[i] += (if quotient == 13 { @byte() + 256 * @byte() } else { quotient }) << shift
  }

  numbers
}

// Returns the line at the start of `bytes`, and how many of them it took.
pub fn read_line(bytes: [u8], parent: [u16], gain: Int, biases: [u16]) -> (List<u16>, Int) {
  var reader = BitReader { bytes, position: 0 }, line = List<u16>(), error = 0
  while line.size < biases.size {
    header = reader.byte()
    for number in reader.rice_block(min(biases.size - line.size, 64), header % 32) {
      value = if number % 2 == 0 { number / 2 } else { -(number + 1) / 2 }
      error = if header >= 32 { error + value } else { value }
      prediction = (Int(parent[line.size]) * gain).floor_div(4096) + biases[line.size]
      line.push(u16((prediction + error).floor_mod(65_536)))
    }
  }

  (line, reader.position / 8)
}

// Adjusts the biases that a line was coded with, as a following plan does.
pub fn follow(line: [u16], parent: [u16], gain: Int, is_key: Bool, edit biases: [u16]) {
  for x, sample in line {
    prediction = (Int(parent[x]) * gain).floor_div(4096) + biases[x]
    error = (sample - prediction + 32_768).floor_mod(65_536) - 32_768
    biases[x] = u16((if is_key { error } else { biases[x] + error / 2 }).floor_mod(65_536))
  }
}

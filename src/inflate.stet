// Decompresses DEFLATE (RFC 1951), which is how office documents keep their text.
import cursor
import cursor/low_bits { Reader }

pub data Damaged {}

// A canonical Huffman code: how many symbols have each length, and the symbols in code order.
type Code { counts: [Int; 16], symbols: List<Int> }

const end_of_block = 256

// The order in which a block's header gives the lengths of its first code.
const header_order = [16, 17, 18, 0, 8, 7, 9, 6, 10, 5, 11, 4, 12, 3, 13, 2, 14, 1, 15]

// Fails unless `compressed` holds exactly `size` bytes.
pub fn inflate(compressed: [u8], size: Size) -> List<u8> {
  claim if succeeds { result.size == size }

  var bits = low_bits.reader(compressed), out = List<u8>(), is_last = false
  while not is_last {
    {
      is_last = bits.unsigned(1) == 1
      read_block(edit bits, edit out, size)
    } catch cursor.Error(_) {
      fail Damaged {}
    }
  }

  if out.size != size { fail Damaged {} }
  out
}

fn read_block(edit bits: Reader, edit out: List<u8>, size: Size) {
  (literals, distances) = match bits.unsigned(2) {
    0 => return read_stored(edit bits, edit out)
    1 => (Code(List.filled_by(288, fixed_length)), Code(List.filled(30, 5)))
    2 => read_codes(edit bits)
    else => fail Damaged {}
  }

  loop {
    if out.size > size { fail Damaged {} }
    symbol = literals.read(edit bits)
    if symbol == end_of_block { return }
    if symbol < end_of_block {
      out.push(u8(symbol))
      continue
    }

    length = read_length(symbol - 257, edit bits)
    distance = read_distance(distances.read(edit bits), edit bits)
    if distance > out.size { fail Damaged {} }
    for _ in 0..length { out.push(out[out.size - distance]) }
  }
}

fn read_stored(edit bits: Reader, edit out: List<u8>) {
  _ = bits.align()
  count = bits.unsigned(16)
  if count + bits.unsigned(16) != 0xffff { fail Damaged {} }
  for _ in 0..count { out.push(u8(bits.unsigned(8))) }
}

fn read_length(code: Int, edit bits: Reader) -> Int {
  match code {
    0..=7 => 3 + code
    8..=27 => 3 + ((4 + code % 4) << (code / 4 - 1)) + bits.unsigned(code / 4 - 1)
    28 => 258
    else => fail Damaged {}
  }
}

fn read_distance(code: Int, edit bits: Reader) -> Int {
  match code {
    0..=3 => 1 + code
    4..=29 => 1 + ((2 + code % 2) << (code / 2 - 1)) + bits.unsigned(code / 2 - 1)
    else => fail Damaged {}
  }
}

fn fixed_length(symbol: Int) -> Int {
  match symbol {
    144..=255 => 9
    256..=279 => 7
    else => 8
  }
}

fn read_codes(edit bits: Reader) -> (Code, Code) {
  literal_count = bits.unsigned(5) + 257
  total = literal_count + bits.unsigned(5) + 1
  var header_lengths = List.filled(header_order.size, 0)
  for at in 0..bits.unsigned(4) + 4 { header_lengths[header_order[at]] = bits.unsigned(3) }

  header_code = Code(header_lengths)
  var lengths = List<Int>()
  while lengths.size < total {
    match header_code.read(edit bits) {
      16 => {
        previous = lengths.last() else fail Damaged {}
        lengths.grow_by(3 + bits.unsigned(2), previous)
      }
      17 => lengths.grow_by(3 + bits.unsigned(3), 0)
      18 => lengths.grow_by(11 + bits.unsigned(7), 0)
      length => lengths.push(length)
    }
  }

  if lengths.size > total { fail Damaged {} }
  (Code(lengths[..literal_count]), Code(lengths[literal_count..]))
}

// A symbol whose length is 0 isn't used.
fn Code.new(lengths: [Int]) -> Code {
  var code = Code { counts: [0; 16], symbols: [] }
  for length in 1..16 {
    for symbol, its_length in lengths {
      if its_length != length { continue }
      code.counts[length] += 1
      code.symbols.push(symbol)
    }
  }

  code
}

fn Code.read(self, edit bits: Reader) -> Int {
  // `offset` is the code so far, counted from the first code of its length.
  var offset = 0, shorter = 0
  for length in 1..16 {
    offset = offset * 2 + bits.unsigned(1)
    if offset < @counts[length] { return @symbols[shorter + offset] }
    offset -= @counts[length]
    shorter += @counts[length]
  }

  fail Damaged {}
}

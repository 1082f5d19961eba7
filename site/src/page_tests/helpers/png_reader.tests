// Just enough of PNG and DEFLATE for the tests to look inside a picture that the browser has saved.
import test_tabs { TestColor }
import cursor/low_bits { Reader }

// Each row of `bytes` begins with the number of its filter, and then has three for each pixel.
pub data Png { width: Int, height: Int, bytes: List<u8> }

pub fn Png.color_at(self, x: Int, y: Int) -> TestColor {
  at = y * (@width * 3 + 1) + 1 + x * 3
  TestColor { r: @bytes[at], g: @bytes[at + 1], b: @bytes[at + 2], a: 255 }
}

pub fn read_png(file: [u8]) -> Png {
  expect file[1..4] == "PNG".bytes and file[24..29] == [8, 2, 0, 0, 0]  // That's plain 8-bit RGB.
  var packed = List<u8>(), at = 8
  while file.be32(at) is some(size) {
    if file[at + 4..at + 8] == "IDAT".bytes { packed.extend(file[at + 8..at + 8 + size]) }
    at += Int(size) + 12
  }

  var png = Png {
    width: file.be32(16) else 0,
    height: file.be32(20) else 0,
    bytes: inflate(packed[2..]),
  }

  unfilter(edit png.bytes, png.width * 3 + 1)
  png
}

fn unfilter(edit bytes: List<u8>, stride: Int) {
  for at in 0..bytes.size {
    column = at % stride
    if column == 0 { continue }
    left = if column > 3 { Int(bytes[at - 3]) } else { 0 }
    up = if at > stride { Int(bytes[at - stride]) } else { 0 }
    corner = if column > 3 and at > stride { Int(bytes[at - stride - 3]) } else { 0 }
    guess = match bytes[at - column] {
      0 => 0
      1 => left
      2 => up
      3 => (left + up) / 2
      else => [left, up, corner].min_by(near => (left + up - corner - near).abs()) else 0
    }

    bytes[at] = u8.wrap(Int(bytes[at]) + guess)
  }
}

fn inflate(packed: [u8]) -> List<u8> {
  var bits = low_bits.reader(packed), out = List<u8>()
  loop {
    is_last = bits.unsigned(1) == 1
    match bits.unsigned(2) {
      0 => {
        _ = bits.align()
        for _ in 0..bits.unsigned(32) % 65_536 { out.push(u8(bits.unsigned(8))) }
      }
      1 => {
        lengths =
          List.filled_by(288, k => if 144 <= k < 256 { 9 } else if 256 <= k < 280 { 7 } else { 8 })
        read_block(edit bits, Code(lengths), Code(List.filled(30, 5)), edit out)
      }
      else => {
        (letters, distances) = read_codes(edit bits)
        read_block(edit bits, letters, distances, edit out)
      }
    }

    if is_last { return out }
  }
}

// A Huffman code, as the symbols that have each length.
data Code { by_length: List<List<Int>> }

fn Code.new(lengths: [Int]) -> Code {
  var by_length = List.filled(16, List<Int>())
  for symbol, length in lengths { by_length[length].push(symbol) }
  Code { by_length }
}

fn Code.next(self, edit bits: Reader) -> Int {
  var rank = 0
  for length in 1..16 {
    rank = rank * 2 + bits.unsigned(1)
    if rank < @by_length[length].size { return @by_length[length][rank] }
    rank -= @by_length[length].size
  }

  panic("no symbol has that code")
}

fn read_codes(edit bits: Reader) -> (Code, Code) {
  letters = bits.unsigned(5) + 257
  distances = bits.unsigned(5) + 1
  order = [16, 17, 18, 0, 8, 7, 9, 6, 10, 5, 11, 4, 12, 3, 13, 2, 14, 1, 15]
  var short_lengths = List.filled(19, 0), lengths = List<Int>()
  for k in 0..bits.unsigned(4) + 4 { short_lengths[order[k]] = bits.unsigned(3) }
  code = Code(short_lengths)
  while lengths.size < letters + distances {
    symbol = code.next(edit bits)
    match symbol {
      16 => lengths.grow_by(bits.unsigned(2) + 3, lengths[lengths.size - 1])
      17 => lengths.grow_by(bits.unsigned(3) + 3, 0)
      18 => lengths.grow_by(bits.unsigned(7) + 11, 0)
      else => lengths.push(symbol)
    }
  }

  (Code(lengths[..letters]), Code(lengths[letters..]))
}

fn read_block(edit bits: Reader, letters: Code, distances: Code, edit out: List<u8>) {
  loop {
    symbol = letters.next(edit bits)
    if symbol == 256 { return }
    if symbol < 256 {
      out.push(u8(symbol))
      continue
    }

    length = if symbol == 285 { 258 } else { widened(edit bits, symbol - 257, 4) + 3 }
    distance_symbol = distances.next(edit bits)
    distance = widened(edit bits, distance_symbol, 2) + 1
    for _ in 0..length { out.push(out[out.size - distance]) }
  }
}

// Each group of symbols after the first two is followed by one more bit than the last.
fn widened(edit bits: Reader, symbol: Int, group: Int) -> Int {
  if symbol < group { return symbol }
  extra = symbol / group - 1
  ((group + symbol % group) << extra) + bits.unsigned(extra)
}

// Reads the PNG files that a browser writes, so that tests can look at their pixels. This copy of
// Stet has no library for that.
import codec
import cursor/low_bits { Reader }

// Each row of `bytes` starts with the number of its filter.
pub data Pixels { width: Int, height: Int, channels: Int, bytes: List<u8> }

fn Pixels.row_size(self) -> Int { 1 + @width * @channels }

// The color as 0xRRGGBB, or none if it isn't opaque.
pub fn Pixels.color(self, x: Int, y: Int) -> Int? {
  start = y * @row_size() + 1 + x * @channels
  if @channels == 4 and @bytes[start + 3] != 255 { return none }
  (Int(@bytes[start]) << 16) | (Int(@bytes[start + 1]) << 8) | Int(@bytes[start + 2])
}

pub fn read_png(file: [u8]) -> Pixels {
  // It has to have eight bits to a channel, in RGB or RGBA, and no interlacing.
  expect file[1..4] == "PNG".bytes and file[24..29] is [8, 2 | 6, 0, 0, 0]

  var compressed = List<u8>(), chunk = 8
  while chunk < file.size {
    end = chunk + 8 + number_at(file, chunk)
    if file[chunk + 4..chunk + 8] == "IDAT".bytes { compressed.extend(file[chunk + 8..end]) }
    chunk = end + 4
  }

  var pixels = Pixels {
    width: number_at(file, 16),
    height: number_at(file, 20),
    channels: if file[25] == 6 { 4 } else { 3 },
    bytes: inflate(compressed[2..]),
  }

  for y in 0..pixels.height { pixels.unfilter(y) }

  pixels
}

fn number_at(file: [u8], start: Int) -> Int {
  Int(file.be32(start) else panic("the file is cut short"))
}

fn Pixels.unfilter(edit self, y: Int) {
  row_size = @row_size()
  start = y * row_size
  for here in start + 1..start + row_size {
    has_left = here - start > @channels
    left = if has_left { Int(@bytes[here - @channels]) } else { 0 }
    above = if y > 0 { Int(@bytes[here - row_size]) } else { 0 }
    corner = if has_left and y > 0 { Int(@bytes[here - row_size - @channels]) } else { 0 }
    guess = match @bytes[start] {
      0 => 0
      1 => left
      2 => above
      3 => (left + above) / 2
      else => paeth(left, above, corner)
    }

    @bytes[here] = u8.wrap(Int(@bytes[here]) + guess)
  }
}

fn paeth(left: Int, above: Int, corner: Int) -> Int {
  [left, above, corner].min_by(it => (left + above - corner - it).abs())
    else panic("there are three")
}

// A Huffman code: its symbols in order, and how many have each length in bits.
data Code { symbols: List<Int>, counts: List<Int> }

fn Code.new(lengths: [Int]) -> Code {
  used = List.filled_by(lengths.size, symbol => Int(symbol)).filter(symbol => lengths[symbol] > 0)
  Code {
    symbols: used.sorted_by(symbol => lengths[symbol]),
    counts: List.filled_by(16, length => Int(lengths.count(it => it == length))),
  }
}

fn Code.next(self, edit bits: Reader) -> Int {
  var offset = 0, shorter = 0
  for count in @counts[1..] {
    offset = offset * 2 + bits.unsigned(1)
    if offset < count { return @symbols[shorter + offset] }
    offset -= count
    shorter += count
  }

  panic("these bits aren't in the code")
}

// RFC 1951 explains the numbers from here on.
fn inflate(compressed: [u8]) -> List<u8> {
  var bits = low_bits.reader(compressed), bytes = List<u8>()
  loop {
    is_last = bits.unsigned(1) == 1
    match bits.unsigned(2) {
      0 => copy_block(edit bits, edit bytes)
      1 => expand_block(fixed_codes(), edit bits, edit bytes)
      else => {
        codes = read_codes(edit bits)
        expand_block(codes, edit bits, edit bytes)
      }
    }

    if is_last { return bytes }
  }
}

fn copy_block(edit bits: Reader, edit bytes: List<u8>) {
  _ = bits.align()
  size = bits.unsigned(32) & 0xffff
  for _ in 0..size { bytes.push(u8(bits.unsigned(8))) }
}

data Codes { symbols: Code, distances: Code }

fn fixed_codes() -> Codes {
  lengths = List.filled(144, 8) + List.filled(112, 9) + List.filled(24, 7) + List.filled(8, 8)
  Codes { symbols: Code(lengths), distances: Code(List.filled(30, 5)) }
}

fn read_codes(edit bits: Reader) -> Codes {
  symbol_count = 257 + bits.unsigned(5)
  distance_count = 1 + bits.unsigned(5)
  listed = 4 + bits.unsigned(4)
  order = [16, 17, 18, 0, 8, 7, 9, 6, 10, 5, 11, 4, 12, 3, 13, 2, 14, 1, 15]
  var header = List.filled(order.size, 0)
  for symbol in order[..listed] { header[symbol] = bits.unsigned(3) }

  code = Code(header)
  var lengths = List<Int>()
  while lengths.size < symbol_count + distance_count {
    run = match code.next(edit bits) {
      16 => List.filled(3 + bits.unsigned(2), lengths[lengths.size - 1])
      17 => List.filled(3 + bits.unsigned(3), 0)
      18 => List.filled(11 + bits.unsigned(7), 0)
      length => List.filled(1, length)
    }

    lengths.append(run)
  }

  Codes { symbols: Code(lengths[..symbol_count]), distances: Code(lengths[symbol_count..]) }
}

fn expand_block(codes: Codes, edit bits: Reader, edit bytes: List<u8>) {
  loop {
    symbol = codes.symbols.next(edit bits)
    if symbol == 256 { return }
    if symbol < 256 {
      bytes.push(u8(symbol))
      continue
    }

    length = if symbol == 285 { 258 } else { 3 + with_extra_bits(symbol - 257, 4, edit bits) }
    distance_symbol = codes.distances.next(edit bits)
    distance = 1 + with_extra_bits(distance_symbol, 2, edit bits)
    for _ in 0..length { bytes.push(bytes[bytes.size - distance]) }
  }
}

// After the first two groups of symbols, each group takes one more bit than the last.
fn with_extra_bits(symbol: Int, group: Int, edit bits: Reader) -> Int {
  extra = symbol / group - 1
  if extra <= 0 { symbol } else { ((group + symbol % group) << extra) + bits.unsigned(extra) }
}

test "a picture with a row in each filter reads back" {
  sample = "iVBORw0KGgoAAAANSUhEUgAAAAIAAAAFCAIAAADg0arLAAAAKUlEQVR4nGM4INBw"
    + "wWAD40KBcgEFA6aHDN+BiFmJQ++ngAgLkPmR4TsA4f8NeIA+2PsAAAAASUVORK5CYII="
  pixels = read_png(codec.from_base64(sample) else panic("it isn't base 64"))
  expect (pixels.width, pixels.height) == (2, 5)
  (x, y) = (each(0..2), each(0..5))
  expect pixels.color(x, y) == 0xc01080 + x * 0x102030 - y * 0x1f0009
}

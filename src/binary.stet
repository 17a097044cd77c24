// Binary (COMP) numbers. The most significant byte is first, and a signed one is in two's
// complement:
//
//      300   01 2C
//     -300   FE D4

import ./numbers { DigitCount }

// The sizes that a binary number comes in. `span` is how many values its bytes can have.
pub table Word | size: Int | span: i128 {
  half         | 2         | 0x1_0000
  full         | 4         | 0x1_0000_0000
  double       | 8         | 0x1_0000_0000_0000_0000
}

pub table word_for(digits: DigitCount) -> Word {
  0..=4 => :half
  5..=9 => :full
  else  => :double
}

// Returns the number in the bytes, which may be too large for any picture.
pub fn Word.read(self, bytes: [u8], is_signed: Bool) -> i128 {
  require bytes.size == @size

  claim result == value_of(bytes, is_signed)

  unsigned: i128 = match self {
    :half => bytes.load_be16(0)
    :full => bytes.load_be32(0)
    :double => bytes.load_be64(0)
  }

  if is_signed and unsigned >= @span / 2 { unsigned - @span } else { unsigned }
}

pub fn Word.write(self, units: Int) -> List<u8> {
  proved require -@span / 2 <= units < @span / 2

  claim result.size == @size and value_of(result, is_signed: true) == units
  claim if units >= 0 { value_of(result, is_signed: false) == units }

  unsigned = if units < 0 { @span + units } else { i128(units) }
  var bytes = List.filled(@size, u8(0))
  match self {
    :half => bytes.store_be16(0, u16(unsigned))
    :full => bytes.store_be32(0, u32(unsigned))
    :double => bytes.store_be64(0, u64(unsigned))
  }

  bytes
}

// Each byte is worth 256 of the next. With a sign, the first byte's top bit counts as minus 128.
pub spec fn value_of(bytes: [u8], is_signed: Bool) -> Int {
  last = bytes.last() else return 0
  if bytes.size == 1 and is_signed and last >= 0x80 { return Int(last) - 256 }
  value_of(bytes[..bytes.size - 1], is_signed) * 256 + last
}

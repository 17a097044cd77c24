// A picture's numbers, and their bytes. binary.stet has the binary ones. In a packed or a zoned
// decimal, the last byte has the last digit and the sign:
//
//     -1234 packed   01 23 4D
//     -1234 zoned    F1 F2 F3 D4

import ./binary { word_for }
import ./ebcdic { space }
import ./numbers { DigitCount, power_of_ten }

pub type Storage = decimal(Coding) | binary

// Each byte but the last holds a number below `radix`.
pub table Coding | radix: Int {
  packed         | 100
  zoned          | 10
}

// A COBOL picture. S9(5)V99 is signed, and has 7 digits, of which 2 are places.
pub data Picture { storage: Storage, digits: DigitCount, places: DigitCount, is_signed: Bool }
  where 1 <= digits and places <= digits

type Nibble = Int where 0 <= it <= 15

const plus = 0xC
const minus = 0xD
const no_sign = 0xF

pub fn Picture.size(self) -> Int {
  claim 1 <= result <= max(@digits, 2)

  // A packed number has half a byte for each digit, and half a byte for its sign.
  claim result == match @storage {
    :decimal(:packed) => (@digits + 1).ceil_div(2)
    :decimal(:zoned) => @digits
    :binary => if @digits <= 4 { 2 } else if @digits <= 9 { 4 } else { 8 }
  }

  match @storage {
    :decimal(:packed) => @digits / 2 + 1
    :decimal(:zoned) => @digits
    :binary => word_for(@digits).size
  }
}

pub fn Picture.holds(self, units: i128) -> Bool {
  claim result
    == (-Int(10).power(@digits) < units < Int(10).power(@digits) and (@is_signed or units >= 0))

  limit = power_of_ten(@digits)
  units < limit and if @is_signed { units > -limit } else { units >= 0 }
}

// Returns the number that the bytes hold, without its point. Returns none if a digit or the sign is
// invalid, or if the number is outside the picture.
pub fn Picture.read(self, bytes: [u8]) -> Int? {
  require bytes.size == @size()

  claim if result is some(units) { @holds(units) and @means(bytes, units) }
  claim every units: Int {
    if @holds(units) and @means(bytes, units) { result == units }
  }

  units: i128 = match @storage {
    :decimal(coding) => try coding.read(bytes)
    :binary => word_for(@digits).read(bytes, @is_signed)
  }

  if @holds(units) { Int(units) } else { none }
}

// Returns the bytes for a number, with the sign that a mainframe prefers.
pub fn Picture.write(self, units: Int) -> List<u8> {
  require @holds(units)

  claim result.size == @size() and @spells(result, units)
  claim @read(result) == units

  :decimal(coding) = @storage else return word_for(@digits).write(units)
  magnitude = units.abs()
  sign = if not @is_signed { no_sign } else if units < 0 { minus } else { plus }

  var bytes = coding.write_leading(magnitude / 10, @size() - 1)
  bytes.push(coding.last_byte(magnitude % 10, sign))
  bytes
}

// Returns none if a digit or the sign is invalid, or if no picture has that many digits.
fn Coding.read(self, bytes: [u8]) -> Int? {
  require bytes.size >= 1

  (digit, sign) = @digit_and_sign(bytes[bytes.size - 1])
  if digit > 9 or not @is_sign(sign) { return none }

  magnitude = (try @read_leading(bytes[..bytes.size - 1])) * 10 + digit
  if sign is 0xB | 0xD { -magnitude } else { magnitude }
}

// Reads all of a number's bytes but the last.
fn Coding.read_leading(self, bytes: [u8]) -> Int? {
  claim if result is some(total) { 0 <= total < leading_limit }
  claim if result is some(total) { @padded_digits(bytes) and total == @value_of(bytes) }
  claim if @padded_digits(bytes) and @value_of(bytes) < leading_limit { result is not none }

  // Keypunch operators often skipped a number's leading zeros.
  var total = 0, is_padding = self == :zoned
  for at, byte in bytes {
    invariant is_padding == (self == :zoned and every earlier in bytes[..at] { earlier == 0x40 })
    invariant if is_padding { total == 0 }
    invariant @padded_digits(bytes[..at]) and total == @value_of(bytes[..at])

    is_padding = is_padding and byte == space
    if is_padding { continue }
    if not @is_digits(byte) { return none }

    next = i128(total) * @radix + @digits_in(byte)
    if next >= leading_limit { return none }
    total = Int(next)
  }

  total
}

// No picture has more than 17 digits before its last.
const leading_limit = 100_000_000_000_000_000

fn Coding.write_leading(self, number: Int, size: DigitCount) -> List<u8> {
  proved require 0 <= number < @radix.power(size)

  claim result == @spelling(number, size)

  var bytes = List.filled(size, u8(0)), left = number
  for at in reverse 0..size {
    invariant bytes.size == size and left >= 0
    invariant @spelling(left, at) + bytes[at..] == @spelling(number, size)

    bytes[at] = u8(@byte_for(left % @radix))
    left /= @radix
  }

  proof spelling_has_its_value(self, number, size)
  bytes
}

fn Coding.is_digits(self, byte: u8) -> Bool {
  match self {
    :packed => byte / 16 <= 9 and byte % 16 <= 9
    :zoned => 0xF0 <= byte <= 0xF9
  }
}

// In a zoned number, A or E is a letter such as s or S that was keyed for the last digit.
fn Coding.is_sign(self, nibble: Int) -> Bool {
  match self {
    :packed => nibble >= 0xA
    :zoned => nibble is 0xB | 0xC | 0xD | 0xF
  }
}

fn Coding.digits_in(self, byte: u8) -> Int {
  match self {
    :packed => Int(byte / 16) * 10 + byte % 16
    :zoned => byte % 16
  }
}

fn Coding.byte_for(self, digits: Int) -> Int {
  require 0 <= digits < @radix

  match self {
    :packed => digits / 10 * 16 + digits % 10
    :zoned => 0xF0 + digits
  }
}

fn Coding.digit_and_sign(self, last: u8) -> (Int, Int) {
  match self {
    :packed => (last / 16, last % 16)
    :zoned => (last % 16, last / 16)
  }
}

fn Coding.last_byte(self, digit: Nibble, sign: Nibble) -> u8 {
  match self {
    :packed => u8(digit * 16 + sign)
    :zoned => u8(sign * 16 + digit)
  }
}

// Whether the bytes are a way to write `units` that has all of its digits.
pub spec fn Picture.spells(self, bytes: [u8], units: Int) -> Bool {
  @means(bytes, units)
    and if @storage is :decimal(coding) { coding.all_digits(bytes[..bytes.size - 1]) }
}

// Whether the bytes stand for `units`.
pub spec fn Picture.means(self, bytes: [u8], units: Int) -> Bool {
  match @storage {
    :decimal(coding) => coding.means(bytes, units)
    :binary => units == binary.value_of(bytes, @is_signed)
  }
}

// C and F are plus, and B and D are minus. A and E are plus too, but only in a packed number.
spec fn Coding.means(self, bytes: [u8], units: Int) -> Bool {
  last = bytes.last() else return false
  leading = bytes[..bytes.size - 1]
  (digit, sign) = if self == :packed { (last / 16, last % 16) } else { (last % 16, last / 16) }
  magnitude = @value_of(leading) * 10 + digit

  @padded_digits(leading)
    and digit <= 9
    and (sign is 0xB | 0xC | 0xD | 0xF or (self == :packed and sign is 0xA | 0xE))
    and units == if sign == 0xB or sign == 0xD { -magnitude } else { magnitude }
}

spec fn Coding.all_digits(self, bytes: [u8]) -> Bool {
  every byte in bytes { @has_digits(byte) }
}

// A zoned number may begin with spaces, which are worth nothing.
spec fn Coding.padded_digits(self, bytes: [u8]) -> Bool {
  every at, byte in bytes {
    @has_digits(byte) or (self == :zoned and every up_to in 0..=at { bytes[up_to] == 0x40 })
  }
}

spec fn Coding.has_digits(self, byte: u8) -> Bool {
  byte % 16 <= 9 and if self == :packed { byte < 0xA0 } else { byte >= 0xF0 }
}

spec fn Coding.value_of(self, bytes: [u8]) -> Int {
  claim result >= 0

  last = bytes.last() else return 0
  before = @value_of(bytes[..bytes.size - 1])
  if self == :packed { before * 100 + last / 16 * 10 + last % 16 } else { before * 10 + last % 16 }
}

spec fn Coding.spelling(self, number: Int, size: Int) -> [u8] {
  decreases max(size, 0)
  claim result.size == max(size, 0)

  if size <= 0 or number < 0 { return repeated_byte(0, max(size, 0)) }
  if self == :packed {
    @spelling(number / 100, size - 1) + [u8(number % 100 / 10 * 16 + number % 10)]
  } else {
    @spelling(number / 10, size - 1) + [u8(0xF0 + number % 10)]
  }
}

proof fn spelling_has_its_value(coding: Coding, number: Int, size: Int) {
  require size >= 0, 0 <= number < coding.radix.power(size)
  decreases size

  claim coding.all_digits(coding.spelling(number, size))
  claim coding.value_of(coding.spelling(number, size)) == number

  if size > 0 {
    spelling_has_its_value(coding, number / coding.radix, size - 1)
  }
}

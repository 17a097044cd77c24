import codec

import /tests/helpers

const packed_s5 = Picture { storage: :decimal(:packed), digits: 5, places: 0, is_signed: true }
const packed_4 = Picture { storage: :decimal(:packed), digits: 4, places: 0, is_signed: false }
const packed_s18 = Picture { storage: :decimal(:packed), digits: 18, places: 0, is_signed: true }
const zoned_s3 = Picture { storage: :decimal(:zoned), digits: 3, places: 0, is_signed: true }
const zoned_3 = Picture { storage: :decimal(:zoned), digits: 3, places: 0, is_signed: false }

fn read_hex(picture: Picture, hex: Str) -> Int? { picture.read(helpers.bytes(hex)) }

fn write_hex(picture: Picture, units: Int) -> Text { codec.hex(picture.write(units)) }

test read_hex {
  packed_s5, "12345a"                => some(12345)
  packed_s5, "12345b"                => some(-12345)
  packed_s5, "12345c"                => some(12345)
  packed_s5, "12345d"                => some(-12345)
  packed_s5, "12345e"                => some(12345)
  packed_s5, "12345f"                => some(12345)
  packed_s5, "00000d"                => some(0)
  packed_s5, "40400c"                => some(40400)
  packed_s5, "123459"                => none
  packed_s5, "1a345c"                => none
  packed_s5, "a2345c"                => none
  packed_s5, "1234ac"                => none
  packed_4, "01234c"                 => some(1234)
  packed_4, "01234d"                 => none
  packed_4, "11234f"                 => none
  packed_s18, "0999999999999999999d" => some(-999_999_999_999_999_999)
  packed_s18, "9999999999999999999c" => none
  zoned_s3, "f1f2d3"                 => some(-123)
  zoned_s3, "f1f2c3"                 => some(123)
  zoned_3, "4040f7"                  => some(7)
  zoned_3, "f040f7"                  => none
  zoned_3, "f1f240"                  => none
  zoned_3, "f1c2f3"                  => none
  zoned_3, "404040"                  => none
}

test write_hex {
  packed_s5, 12345                     => "12345c"
  packed_s5, -7                        => "00007d"
  packed_s5, 0                         => "00000c"
  packed_4, 1234                       => "01234f"
  packed_s18, -999_999_999_999_999_999 => "0999999999999999999d"
  zoned_s3, -123                       => "f1f2d3"
  zoned_s3, 5                          => "f0f0c5"
  zoned_3, 120                         => "f1f2f0"
}

test "a number's bytes show its digits" (picture: Picture, number: Int) {
  magnitude = (number % power_of_ten(picture.digits)).abs()
  units = if picture.is_signed and number < 0 { -magnitude } else { magnitude }
  sign = if not picture.is_signed { "f" } else if units < 0 { "d" } else { "c" }
  digits = magnitude.zero_pad(picture.digits)

  var expected = ""
  if picture.storage == :binary {
    hex_digits = if picture.digits < 5 { 4 } else if picture.digits < 10 { 8 } else { 16 }
    expected = u64.wrap(units).hex(16)[16 - hex_digits..]
  } else if picture.storage == :decimal(:packed) {
    expected = if digits.size % 2 == 0 { "0{digits}{sign}" } else { "{digits}{sign}" }
  } else {
    for at, digit in digits.bytes {
      expected.add(if at == digits.size - 1 { sign } else { "f" })
      expected.push_char(Char(digit))
    }
  }

  expect write_hex(picture, units) == expected
  expect read_hex(picture, expected) == units
}

// Tries zeros and blanks in every binary picture, and every two bytes as a binary number.

import /census { Layout }
import /src/numbers { Number }
import /src/shapes { Field }
import /src/values { Value }
import ../helpers { bytes, decoded, encoded }

test "in every picture, low values are zero and spaces are blank" {
  digits = each(1..=18)
  description = "n: binary {each("", "S")}9({digits})"
  size = if digits < 5 { 2 } else if digits < 10 { 4 } else { 8 }
  (zero, blank) = ("00".repeat(size), "40".repeat(size))
  expect decoded(description, zero) == "n=0"
  expect decoded(description, blank) == "n=blank"
  expect encoded(description, zero, "n=blank") == bytes(blank)
  expect encoded(description, blank, "n=0") == bytes(zero)
}

test "any two bytes are a number just if it's in the picture, and are written back unchanged" {
  (picture, lowest, highest) = each(("9", 0, 9), ("9(4)", 0, 9999), ("S9(4)", -9999, 9999))
  layout = Layout.parse("n: binary {picture}")
  for bits in 0..=0xFFFF {
    record = u16(bits).be_bytes()
    units = if lowest < 0 and bits >= 0x8000 { bits - 0x1_0000 } else { bits }
    number = Value.number(Number { units, places: 0 })
    fits = lowest <= units <= highest
    value: Value = if fits { number } else if bits == 0x4040 { :blank } else { :damaged(record) }
    expect layout.decode(record) == [Field { name: "n", value }]
    expect layout.encode(record, [Field { name: "n", value }]) == record

    changes = [Field { name: "n", value: number }]
    if fits {
      expect layout.encode([0x40, 0x40], changes) == record
    } else {
      expect layout.encode(record, changes) fails :bad_value(_)
    }
  }
}

// Tries every two bytes as a binary field's mark, and drawn bytes in every picture.

import codec

import /census { Layout }
import /src/ebcdic { CodePage }
import ../helpers { decoded, mistake_in }

// The mark begins at line 2, column 1.
fn marked(field: Str, mark: Str) -> Text { "{field} refused\n{mark}" }

fn is_the_number(number: Str) -> Text {
  "2:1 the mark's bytes are the number {number}: give that without quotes, or bytes that are"
    + " outside the picture"
}

fn looks_like_number(text: Str) -> Bool {
  text.bytes.any(byte => byte.is_digit())
    and text.bytes.all(byte => "0123456789 +-.".bytes.has(byte))
}

// Gives some bytes as a mark in each way that a layout can. If they're a number, only that number
// may be the mark. Otherwise each way makes them a refusal.
fn try_marks(field: Str, mark: [u8]) {
  hex = codec.hex(mark)
  var ways: List<Text> = ["hex \"{hex}\""]
  if mark.all(byte => byte == mark[0]) { ways.push("all hex \"{hex[..2]}\"") }

  // quoted_marks.tests has the marks that look like a number.
  if CodePage.us_canada.read(mark) is some(text) and not text.has('"') {
    if not looks_like_number(text) { ways.push("\"{text}\"") }
  }

  answer = Layout.parse(field).decode(mark)[0].value
  if answer is :blank or (answer is :number(number) and number.units == 0) {
    for way in ways {
      expect mistake_in(marked(field, way)) == "2:1 a refusal can't be marked by a blank or a zero"
    }
  } else if answer is :number(number) {
    for way in ways {
      expect mistake_in(marked(field, way)) == is_the_number(number.to_text())
    }

    expect decoded("{field} refused {number.to_text()}", hex) == "n=refused"
  } else {
    for way in ways { expect decoded("{field} refused {way}", hex) == "n=refused" }
  }
}

test "two bytes that are a number can only be a mark as that number" {
  field = "n: binary {each("9(4)", "S999V9")}"
  for bits in 0..=0xFFFF { try_marks(field, u16(bits).be_bytes()) }
}

test "in every picture, a number can only be a mark as that number" (drawn: Int, byte: u8) {
  digits = each(1..=18)
  field = "n: binary {each("", "S")}{each("", "V")}9({digits})"
  size = if digits < 5 { 2 } else if digits < 10 { 4 } else { 8 }
  limit = Int(10).pow(digits)
  for units in [drawn, drawn % limit, -1, limit - 1, limit, 1 - limit, -limit] {
    try_marks(field, u64.wrap(units).be_bytes()[8 - size..])
  }

  try_marks(field, List.filled(size, byte))
}

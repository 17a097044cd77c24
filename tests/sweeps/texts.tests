// Tries text fields as wide as a name or an address. Those in model.tests have just two bytes.

import random { Rng }

import /census { Layout }
import /src/problems { BadValue }
import /src/shapes { Field }

// These have the same byte in each code page.
const letters: List<(Text, u8)> = [("A", 0xC1), ("z", 0xA9), ("é", 0x51), ("0", 0xF0), ("-", 0x60)]

data Answer { text: Text, bytes: List<u8> }

// It has `size` characters, and any but the last may be a space.
fn made_up_answer(size: Int, edit rng: Rng) -> Answer {
  var answer = Answer { text: "", bytes: [] }
  for at in 1..=size {
    if at < size and rng.below(4) == 0 {
      answer.text.add(" ")
      answer.bytes.push(0x40)
    } else {
      (letter, byte) = letters[rng.below(letters.size)]
      answer.text.add(letter)
      answer.bytes.push(byte)
    }
  }

  answer
}

fn Answer.with_spaces(self, width: Int) -> List<u8> {
  @bytes + List.filled(width - @bytes.size, u8(0x40))
}

// Pads it with any mix of spaces and low values.
fn Answer.keyed(self, width: Int, edit rng: Rng) -> List<u8> {
  var bytes = copy @bytes
  while bytes.size < width {
    bytes.push(if rng.below(2) == 0 { 0x40 } else { 0 })
  }

  bytes
}

fn holder(text: Str) -> List<Field> { [Field { name: "holder", value: :text(text.bytes) }] }

fn layout_for(width: Int, edit rng: Rng) -> Layout {
  Layout.parse("code_page {["037", "273", "500"][rng.below(3)]} holder: text {width}")
}

test "text is read whole, and keeps its padding if it's given again" (seed: u32) {
  var rng = random.new(u64(seed))
  width = 1 + rng.below(300)
  layout = layout_for(width, edit rng)
  answer = made_up_answer(1 + rng.below(width), edit rng)
  record = answer.keyed(width, edit rng)
  expect layout.decode(record) == holder(answer.text)

  same = holder(answer.text + " ".repeat(rng.below(width + 1)))
  expect layout.encode(record, same) == record
  expect layout.repair(record, same) == record
}

test "text that fits is written, and one more character is refused" (seed: u32) {
  var rng = random.new(u64(seed))
  width = 1 + rng.below(300)
  layout = layout_for(width, edit rng)
  record = List.filled(width, u8(0xE7))
  for size in [1 + rng.below(width), width] {
    answer = made_up_answer(size, edit rng)
    expect layout.encode(record, holder(answer.text)) == answer.with_spaces(width)
    expect layout.repair(record, holder(answer.text)) == answer.with_spaces(width)
  }

  long = holder(made_up_answer(width + 1, edit rng).text)
  expect layout.encode(record, long) fails :bad_value(BadValue {
    field: "holder",
    reason: :too_long,
  })
}

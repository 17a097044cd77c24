// Puts made-up fields under a count or a type code that's blank or refused. If a repair would
// uncover a figure there, `inspect` has to point to it.

import random

import /census { Layout }
import /src/pieces { Piece }
import /src/values { Value }
import ./model { description_of, made_up_farm, made_up_group, size_of }

// Returns some bytes for a group: a farm's, and padding with one character or with the other kind
// of padding in it.
fn fillings(seed: u32) -> List<List<u8>> {
  group = made_up_group(seed)
  var rng = random.new(u64(seed) + 2)
  var found: List<List<u8>> = [made_up_farm(group, u64(seed) + 1).spread]
  for (padding, odd) in [(u8(0), u8(0xF7)), (0x40, 0xF7), (0, 0x40), (0x40, 0)] {
    for _ in 0..4 {
      var bytes = List.filled(size_of(group), padding)
      bytes[rng.below(bytes.size)] = odd
      found.push(bytes)
    }
  }

  found
}

// Whether any field after the first is a text, or a number other than zero.
fn has_figure(layout: Layout, record: [u8]) -> Bool {
  fields = layout.decode(record) catch _ { return false }
  fields[1..].any(field => match field.value {
    :text(_) => true
    :number(number) => number.units != 0
    :blank | :refused | :damaged(_) => false
  })
}

// The ways to give a blank or refused type code a reading of only filler. `n` is 1, and `j` is "J".
const unsaid_readings = [
  `when blank, refused { filler 1 }`,
  `otherwise { filler 1 filler 2 }`,
  `otherwise { repeat pad 2 times { filler 1 } }`,
  `otherwise { repeat pad 2 slots counted by n { filler 1 } }`,
  `otherwise { overlay by k { pad otherwise { filler 1 } } filler 1 }`,
  `otherwise { overlay by j { pad when "J" { filler 1 } used otherwise { x: text 1 } } }`,
]

test "a figure under a blank or refused type code is hidden" (seed: u32) {
  crop = description_of(made_up_group(seed))
  readings = "crop when \"C\" \{ {crop} filler 2 } unsaid {each(unsaid_readings)}"
  controls = `repeat c 1 times { n: zoned 9  j: text 1  k: text 1 refused "*"`
  layout = Layout.parse("{controls} overlay by k \{ {readings} } }")
  as_crop = Layout.parse("k: text 1 {crop}")
  for bytes in fillings(seed) {
    if not has_figure(as_crop, concat([[0xC3], bytes])) { continue }

    for code in [u8(0x40), 0, 0x5C] {
      inspection = layout.inspect(concat([[0xF1, 0xD1, code], bytes, [0x40, 0x40]]))
      expect inspection.problems == []
      expect inspection.pieces[3..]
        == [Piece { offset: 3, size: bytes.size + 2, content: :hidden("c[1].k") }]
    }
  }
}

test "a figure under a blank or refused count is hidden" (seed: u32) {
  crop = description_of(made_up_group(seed))
  layout = Layout.parse("n: zoned 9 refused 9  repeat c 1 slots counted by n \{ {crop} }")
  for bytes in fillings(seed) {
    if not has_figure(layout, concat([[0xF1], bytes])) { continue }

    for count in [u8(0x40), 0, 0xF9] {
      expect layout.inspect(concat([[count], bytes])).pieces[1..]
        == [Piece { offset: 1, size: bytes.size, content: :hidden("c[1]") }]
    }
  }
}

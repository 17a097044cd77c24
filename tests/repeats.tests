// Cases about repeats and their counts: decoding, correcting and repairing them.

import /census { Layout }
import /src/numbers { Number }
import /src/problems { BadValue, Problem, Sizes }
import /src/shapes { Field }
import ./helpers { bytes, decoded, encoded, fields_of, rejection, repaired }

// ---- Slots ----

const slotted =
  `n: zoned S9 refused "*"  repeat crops 3 slots counted by n { ha: packed 9 filler 1 }`

// The third slot still has another farm's crop.
const two_crops = "f2 1faa 2fbb 3fcc"

test "a count says how many slots are in use" {
  expect decoded(slotted, two_crops) == "n=2 crops[1].ha=1 crops[2].ha=2"
  expect decoded(slotted, "f0 1faa 2fbb 3fcc") == "n=0"
  expect decoded(slotted, "40 1faa 2fbb 3fcc") == "n=blank"
  expect decoded(slotted, "5c 1faa 2fbb 3fcc") == "n=refused"
  expect decoded(slotted, each("f4", "d1", "7b") + "1faa 2fbb 3fcc") fails Problem.bad_count("n")
}

test "an inner repeat finds the nearest count of that name" {
  nested = `
    n: zoned 9
    repeat a 2 times { n: zoned 9 repeat b 2 slots counted by n { x: text 1 } }
    repeat c 2 slots counted by n { x: text 1 }
    `

  expect decoded(nested, "f1 f2c1c2 f0c3c4 c5c6")
    == "n=1 a[1].n=2 a[1].b[1].x='A' a[1].b[2].x='B' a[2].n=0 c[1].x='E'"
}

test "a corrected count keeps the slots' filler" {
  expect encoded(slotted, two_crops, "n=1") == bytes("c1 1faa 2fbb 3fcc")
  expect encoded(slotted, two_crops, "crops[3].ha=blank n=3.0") == bytes("c3 1faa 2fbb 40cc")
}

test "an unused slot never becomes an answer" {
  expect encoded(slotted, two_crops, "n=3") fails Problem.missing_value("crops[3].ha")
  expect encoded(slotted, two_crops, "crops[3].ha=1") fails Problem.no_such_field("crops[3].ha")
  expect encoded(slotted, two_crops, "n=1 crops[2].ha=1") fails Problem.no_such_field("crops[2].ha")
  expect encoded(slotted, two_crops, "n=4") fails Problem.bad_count("n")
}

test "an added field is written afresh, even if its leftover bytes read as its value" {
  expect encoded(slotted, "f0 00aa 2cbb 3fcc", "n=2 crops[1].ha=blank crops[2].ha=2")
    == bytes("c2 40aa 2fbb 3fcc")

  leftover = Field { name: "crops[1].ha", value: :damaged([0x11]) }
  expect Layout.parse(slotted)
    .encode(bytes("f0 11aa 2cbb 3fcc"), fields_of("n=1") + [leftover]) fails Problem.bad_value(
      BadValue { field: "crops[1].ha", reason: :wrong_kind }
    )
}

test "a problem with a count or an added field names that field" {
  expect rejection(slotted, two_crops, "n=4") == "n: the count is damaged or out of range"
  expect rejection(slotted, two_crops, "n=1.5") == "n: the number has too many decimal places"
  expect rejection(slotted, two_crops, "n=3")
    == "crops[3].ha: the corrections add this field, but give it no value"
}

test "a number with impossible places is turned away, in an answer or a count" {
  layout = Layout.parse(slotted)
  name: Text = each("n", "crops[1].ha")
  places = each(-1, 19, Int.min_value(), Int.max_value())
  changes = [Field { name: name.bytes, value: :number(Number { units: each(0, 1), places }) }]
  problem = Problem.bad_value(BadValue { field: name, reason: :bad_places })
  expect layout.encode(bytes(two_crops), changes) fails problem
  expect layout.repair(bytes(two_crops), changes) fails problem
}

// ---- `up to` ----

const elastic = `
  n: zoned 9
  m: zoned 9
  repeat crops up to 3 counted by n { ha: packed 9 filler 1 }
  filler 1
  repeat herds up to 2 counted by m { head: packed 9 }
  clerk: text 1
  `

const mixed_farm = "f2f1 1caa2cbb ee 7a c1"

test decoded {
  elastic, mixed_farm   => "n=2 m=1 crops[1].ha=1 crops[2].ha=2 herds[1].head=7 clerk='A'"
  elastic, "f040 ee c1" => "n=0 m=blank clerk='A'"
}

test "a record that disagrees with its counts doesn't decode" {
  expect decoded(elastic, "f1") fails Problem.wrong_size(Sizes { needed: 2, given: 1 })
  expect decoded(elastic, "f1f0 ee c1") fails Problem.wrong_size(Sizes { needed: 6, given: 4 })
  expect decoded(elastic, "f0f0 1caa ee c1") fails Problem.wrong_size(Sizes { needed: 4, given: 6 })
}

test encoded {
  elastic, mixed_farm, "n=1"                     => bytes("f1f1 1caa ee 7a c1")
  elastic, mixed_farm, "n=3 crops[3].ha=3 m=0"   => bytes("f3f0 1caa2cbb3f40 ee c1")
  elastic, mixed_farm, "n=0 m=2 herds[2].head=8" => bytes("f0f2 ee 7a8f c1")
}

const withdrawable =
  `n: zoned 9 refused 9  repeat c up to 3 counted by n { ha: packed 9 }  z: packed 9`

test "correcting a count to blank or refused removes its groups" {
  expect encoded(withdrawable, "f2 5f6f 7f", "n=blank") == bytes("40 7f")
  expect encoded(withdrawable, "f2 5f6f 7f", "n=refused") == bytes("f9 7f")
}

// ---- Repairing a count ----

test repaired {
  slotted, "7b 1faa 2fbb 3fcc", "n=2"      => bytes("c2 1faa 2fbb 3fcc")
  elastic, "f3f1 1caa2cbb ee 7a c1", "n=2" => bytes(mixed_farm)
}

test "slots that were filled under a blank or refused count go unread until it's repaired" {
  (field, count, said) =
    each(("zoned 9", "40", "n=blank"), ("zoned 9 refused 9", "f9", "n=refused"))
  counted = "n: {field}  repeat crops 2 slots counted by n \{ ha: packed 9 }"
  expect decoded(counted, "{count} 5f 6f") == said
  expect repaired(counted, "{count} 5f 6f", "n=2") == bytes("f2 5f 6f")
  expect decoded(counted, "f2 5f 6f") == "n=2 crops[1].ha=5 crops[2].ha=6"
}

test "a repaired count has to leave a record that decodes" {
  expect repaired(elastic, mixed_farm, "n=1") fails Problem.wrong_size(Sizes {
    needed: 7,
    given: 9,
  })
}

test "a repair removes no groups" {
  expect repaired(withdrawable, "f2 5f6f 7f", "n=blank") fails Problem(problem)
    and problem.message() == "the record's size is 4, but it needs only 2"
}

test "a wrong guess at one count shows as a fault in a later one" {
  two_counts = `
    n: zoned 9  repeat a up to 3 counted by n { ha: packed 9 }
    m: zoned 9  repeat b up to 3 counted by m { head: packed 9 }
    `

  record = "e7 5f6f f1 7f"
  expect repaired(two_counts, record, "n=2") == bytes("f2 5f6f f1 7f")
  expect repaired(two_counts, record, "n=1") fails Problem.bad_count("m")

  // Correcting both overwrites the second crop, as README.md warns.
  expect repaired(two_counts, record, "n=1 m=2") == bytes("f1 5f f2 f17f")
}

// Cases about a refusal's mark: what matches it, corrections, marked counts and type codes, and the
// marks that are mistakes.

import codec

import /census { Layout, LayoutError }
import /src/digits { Picture }
import /src/marks { Mark, Matching }
import /src/parser { parse }
import ./helpers { bytes, decoded, encoded, mistake_in, rejection, repaired }

// X is a 7 with the sign digit E, which only a packed number may have.
const x_mark = `workers: zoned 9 refused "X"`
const x_in_three = `workers: zoned 9(3) refused "X"`
const r_in_two = `change: zoned S99 refused "R"`
const nines = "workers: binary 99 refused 99"
const high_values = `workers: binary 99 refused all hex "FF"`

// ---- What matches a mark ----

test decoded {
  // A mark in quotes or in hex is those bytes, and not the number that they resemble.
  x_mark, "e7"                                      => "workers=refused"
  x_mark, "f7"                                      => "workers=7"
  x_mark, "c7"                                      => "workers=7"
  x_mark, "f0"                                      => "workers=0"
  x_mark, "40"                                      => "workers=blank"
  `pigs: packed 9 refused all "*"`, "5c"            => "pigs=refused"
  `pigs: packed 9 refused all "*"`, "5f"            => "pigs=5"
  `area: packed 9(3) refused hex "999C"`, "999c"    => "area=refused"
  `area: packed 9(3) refused hex "999C"`, "999f"    => "area=999"
  `workers: zoned 99 refused " X"`, "40e7"          => "workers=refused"
  `workers: zoned 99 refused " X"`, "f0f7"          => "workers=7"
  `workers: zoned 99 refused " X"`, "40f7"          => "workers=7"
  x_mark, "e2"                                      => "workers=damaged:e2"
  x_in_three, "f0f0e7"                              => "workers=damaged:f0f0e7"

  // Only a quoted mark on a zoned field may be keyed anywhere in it.
  `workers: zoned 99 refused "X"`, "e740"           => "workers=refused"
  `workers: zoned 99 refused "X"`, "40e7"           => "workers=refused"
  x_in_three, "4040f7"                              => "workers=7"
  `workers: zoned 9(3) refused "NA"`, "40d5c1"      => "workers=refused"
  `workers: zoned 9(3) refused "NA"`, "d540c1"      => "workers=damaged:d540c1"
  r_in_two, "40d9"                                  => "change=refused"
  r_in_two, "f0d9"                                  => "change=-9"
  `change: zoned S99 refused hex "D940"`, "40d9"    => "change=-9"
  `change: packed S9(3) refused "*"`, "405c"        => "change=405"

  // These marks have digits or signs, but can only mean one thing.
  `area: packed 9(3) refused 999`, "999f"           => "area=refused"
  `area: packed 9(3) refused 999`, "999c"           => "area=refused"
  `area: packed 9(3) refused 999`, "f9f9"           => "area=damaged:f9f9"
  `change: zoned S99 refused hex "60F1"`, "60f1"    => "change=refused"
  `change: zoned S99 refused hex "60F1"`, "f0d1"    => "change=-1"
  `workers: zoned 9(3) refused " 99"`, "f0f9f9"     => "workers=refused"
  `workers: zoned 9(3) refused " 99"`, "40f9f9"     => "workers=refused"
  `workers: zoned 9(3) refused " 99"`, "f0f9c9"     => "workers=refused"
  `ha: zoned 9(3)V99 refused all "9"`, "f9f9f9f9f9" => "ha=refused"
  `ha: zoned 9(3) refused all "-"`, "606060"        => "ha=refused"
  `ha: zoned 99 refused "9X"`, "f9e7"               => "ha=refused"
  `ha: zoned 99 refused "9X"`, "f9f7"               => "ha=97"
  `code: text 3 refused "99"`, "f9f940"             => "code=refused"
  `code: text 3 refused "99"`, "f0f9f9"             => "code='099'"

  // A binary field's mark is a number, or bytes that are outside its picture.
  nines, "0063"                                     => "workers=refused"
  nines, "0007"                                     => "workers=7"
  high_values, "ffff"                               => "workers=refused"
  high_values, "0063"                               => "workers=99"
  "change: binary S9(4) refused -1", "ffff"         => "change=refused"
  `change: binary S9(4) refused hex "8000"`, "8000" => "change=refused"
  `change: binary S9(4) refused hex "8000"`, "ffff" => "change=-1"
  `head: binary 9(4) refused all hex "FF"`, "ffff"  => "head=refused"
}

test "a refusal may be keyed at the left, in the middle or at the right" {
  description = "workers: zoned 9(3) refused {each(`"X"`, `" X"`)}"
  record = each("e74040", "40e740", "4040e7")
  expect decoded(description, record) == "workers=refused"
  expect encoded(description, record, "workers=refused") == bytes(record)
}

test "a mark that's a number or quoted digits matches with any sign digit" {
  expect decoded("area: packed 9(3) refused 999", each("999c", "999f")) == "area=refused"

  all_nines = `change: zoned S99 refused all "9"`
  expect decoded(all_nines, each("f9f9", "f9c9")) == "change=refused"
  expect decoded(all_nines, "f9d9") == "change=-99"
}

test "a number that ends in a letter has no value, so it doesn't match a mark that's a number" {
  description = "workers: zoned 99 refused {each("99", `all "9"`)}"
  record = each("f9e9", "f9a9")
  expect decoded(description, record) == "workers=damaged:{record}"
}

test "only spaces may stand around a mark, and not low values" {
  record = each("00e7", "e700")
  expect decoded(`workers: zoned 99 refused "X"`, record) == "workers=damaged:{record}"
}

test "the picture places the point in a quoted number" {
  field = `ha: zoned 9(3)V99 refused "  999"`
  expect decoded(field, each("f0f0f9f9f9", "4040f9f9f9")) == "ha=refused"
  expect decoded(field, "f9f9f9f0f0") == "ha=999.00"
  expect encoded(field, "f9f9f9f0f0", "ha=refused") == bytes("4040f9f9f9")
  expect rejection(field, "f9f9f9f0f0", "ha=9.99") == "ha: the value would be read as a refusal"
}

test "a mark on a text field matches whatever its padding" {
  mark = each(`"R"`, `hex "D940"`, `hex "D900"`)
  expect decoded("holder: text 2 refused {mark}", each("d940", "d900")) == "holder=refused"
}

// ---- Correcting a field that has a mark ----

// Returns the bytes that the first field writes for a refusal.
fn mark_of(description: Str) -> Text {
  [:field(_, format), ..] = parse(description).items else panic("no field")
  codec.hex(format.bytes_for(:refused))
}

test mark_of {
  "a: packed S99V9 refused -1"          => "010d"
  `a: zoned 999 refused all "*"`        => "5c5c5c"
  `a: zoned 999 refused "R"`            => "d94040"
  `a: packed 999 refused all hex "FF"`  => "ffff"
  `a: packed 999 refused hex "0001"`    => "0001"
  `code_page 273 a: text 1 refused "Ä"` => "4a"
}

test encoded {
  x_mark, "f3", "workers=7"                                       => bytes("f7")
  x_mark, "e7", "workers=7"                                       => bytes("f7")
  x_mark, "f7", "workers=refused"                                 => bytes("e7")
  x_in_three, "f0f0f7", "workers=refused"                         => bytes("e74040")
  `workers: zoned 9(3) refused " X"`, "f0f0f7", "workers=refused" => bytes("40e740")
  r_in_two, "40d9", "change=-9"                                   => bytes("f0d9")
  nines, "0007", "workers=refused"                                => bytes("0063")
  high_values, "0007", "workers=refused"                          => bytes("ffff")
}

test "a mark and the digit that it resembles are written back as they came" {
  layout = Layout.parse(x_mark)
  record = bytes(each("e7", "f7", "c7", "f0", "40"))
  expect layout.encode(record, layout.decode(record)) == record
}

test "a number that would be written as the mark can be kept, but not put in" {
  r_mark = `change: zoned S9 refused "R"`
  expect decoded(r_mark, "d9") == "change=refused"
  expect decoded(r_mark, "b9") == "change=-9"
  expect rejection(r_mark, each("f1", "d9"), "change=-9")
    == "change: the value would be read as a refusal"
  expect encoded(r_mark, "b9", each("change=-9", "change=-9.0")) == bytes("b9")
}

test "a binary number that's the mark can't be put in" {
  expect rejection(nines, "0007", "workers=99") == "workers: the value would be read as a refusal"
}

test "leftover bytes don't let an added field take a number that would be written as the mark" {
  changes = `n: zoned 9  repeat years 1 slots counted by n { change: zoned S9 refused "R" }`
  expect encoded(changes, "f1 b9", "n=1 years[1].change=-9") == bytes("f1 b9")
  expect rejection(changes, each("f0 b9", "f0 40"), "n=1 years[1].change=-9")
    == "years[1].change: the value would be read as a refusal"
}

// ---- A count or a type code that has a mark ----

test "a count isn't lost to a mark that resembles it" {
  counted = `n: zoned 9 refused "X"  repeat crops 8 slots counted by n { ha: packed 9 }`
  expect decoded(counted, "f7 1f2f3f4f5f6f7f8f")
    == "n=7 crops[1].ha=1 crops[2].ha=2 crops[3].ha=3 crops[4].ha=4 crops[5].ha=5 crops[6].ha=6"
      + " crops[7].ha=7"
  expect decoded(counted, "e7 1f2f3f4f5f6f7f8f") == "n=refused"
}

// In `zoned S9`, a correction would write 2 as B (C2).
const b_count = `n: zoned S9 refused "B"  repeat crops up to 2 counted by n { ha: packed 9 }`

test "a count that would be written as the mark can be kept, but not put in" {
  expect encoded(b_count, "f2 1f2f", "n=2 crops[2].ha=3") == bytes("f2 1f3f")
  expect repaired(b_count, "f2 1f2f", "n=2.0") == bytes("f2 1f2f")
  expect rejection(b_count, "f1 1f", "n=2 crops[2].ha=3")
    == "n: the value would be read as a refusal"
}

test "a type code isn't lost to a mark that resembles it" {
  coded = `
    kind: zoned 9 refused "X"
    overlay by kind { orchard when 7 { trees: packed 9(3) } unsaid when refused { filler 2 } }
    `

  expect decoded(coded, "f7 120f") == "kind=7 orchard.trees=120"
  expect decoded(coded, "e7 120f") == "kind=refused"
}

test "a type code that would be written as the mark can have a reading, but can't be put in" {
  coded = `
    k: zoned S9 refused "R"
    overlay by k {
      lost when -9 { head: packed 9 }
      kept when 1 { head: packed 9 }
      unsaid when refused { filler 1 }
    }
    `

  expect decoded(coded, "b9 7f") == "k=-9 lost.head=7"
  expect decoded(coded, "d9 7f") == "k=refused"
  expect encoded(coded, "b9 7f", "k=-9 lost.head=3") == bytes("b9 3f")
  expect rejection(coded, "f1 7f", "k=-9 lost.head=3") == "k: the value would be read as a refusal"
}

test "a number that's the mark is always a refusal, so it can't have a reading" {
  field = "k: binary S9 refused -1"
  expect decoded(field, "ffff") == "k=refused"
  expect decoded(field, "fffe") == "k=-2"
  expect rejection(field, "0001", "k=-1") == "k: the value would be read as a refusal"
  expect Layout.parse("{field} overlay by k \{ lost when\n-1 \{ filler 1 } }") fails LayoutError {
    line: 2,
    column: 1,
    message: "the value would be read as a refusal",
  }
}

// ---- Marks that are mistakes ----

const unclear =
  "the mark could be a number or characters: give the number without quotes, or the bytes in hex"

test mistake_in {
  "a: zoned 99 refused 0"              => "1:21 a refusal can't be marked by a blank or a zero"
  `a: zoned 99 refused all "0"`        => "1:21 a refusal can't be marked by a blank or a zero"
  `a: text 2 refused ""`               => "1:19 a refusal can't be marked by a blank or a zero"
  "a: zoned 99 refused 999"            => "1:21 the number has too many digits"
  `a: text 2 refused "REF"`            => "1:19 the mark doesn't fit the field"
  `a: text 2 refused hex "FF"`         => "1:19 the mark doesn't fit the field"
  `a: text 2 refused all "AB"`         => "1:19 expected one byte after all"
  `a: text 2 refused all hex "F"`      => "1:27 expected pairs of hex digits"
  `a: text 2 refused "€"`              => "1:19 the code page lacks one of the characters"
  "a: zoned 99 refused R"              => "1:21 expected a number or a quoted text"
  `a: text 2 refused "R`               => "1:21 expected a closing quote"
  `workers: zoned 9(3) refused "99"`   => "1:29 {unclear}"
  `workers: zoned 9(3) refused "9 9"`  => "1:29 {unclear}"
  `workers: zoned 9(3) refused "9999"` => "1:29 {unclear}"
  `change: packed S9(3) refused "-1"`  => "1:30 {unclear}"
  `change: zoned S99 refused "-1"`     => "1:27 {unclear}"
  `ha: zoned 9(3)V99 refused "99.99"`  => "1:27 {unclear}"
}

test "a quoted mark that could be a number or characters is a mistake" {
  mark = each(`all "9"`, `"99"`, `" 9"`, `"999"`)
  expect mistake_in("area: packed 9(3) refused {mark}") == "1:27 {unclear}"
}

test "a quoted number is a mistake, even if its bytes are in the picture" {
  picture = each("packed 99", "binary 99", "binary S9(4)")
  expect Layout.parse("workers: {picture} refused\n\"99\"") fails LayoutError {
    line: 2,
    column: 1,
    message: "the mark could be a number or characters: give the number without quotes, or the"
      + " bytes in hex",
  }
}

test "a blank or a zero can't be a mark, however it's matched" {
  s99v9 = Picture { storage: :decimal(:packed), digits: 3, places: 1, is_signed: true }
  mark = bytes(each("4040", "0000", "000c", "000d"))
  expect Mark.of(:numeric(s99v9), mark, each(Matching.all)) fails :blank_or_zero
}

test "a letter that's also a zero can't be a mark" {
  expect Layout.parse(`w: zoned 9 refused "{"`) fails LayoutError {
    message: "a refusal can't be marked by a blank or a zero",
    ..,
  }
}

test "a letter that's a zero when it's keyed at the right can't be a mark" {
  expect mistake_in(`change: zoned S99 refused "{"`)
    == "1:27 a refusal can't be marked by a blank or a zero"
}

test "a binary field's mark can't be a blank, a zero or outside the picture" {
  (mark, message) = each(
    (`0`, "a refusal can't be marked by a blank or a zero"),
    (`all hex "00"`, "a refusal can't be marked by a blank or a zero"),
    (`all " "`, "a refusal can't be marked by a blank or a zero"),
    (`100`, "the number has too many digits"),
  )

  expect Layout.parse("n: binary 99 refused {mark}") fails LayoutError {
    line: 1,
    column: 22,
    message,
  }
}

test "a quoted or hex mark whose bytes are a binary number is a mistake" {
  (field, mark, number) = each(
    ("change: binary S9(4)", `all hex "FF"`, "-1"),
    ("area: binary 9(3)V99", `hex "0000109A"`, "42.50"),
    ("change: binary S9(4)", `"X"`, "-6336"),
  )

  expect mistake_in("{field} refused\n{mark}")
    == "2:1 the mark's bytes are the number {number}: give that without quotes, or bytes that are"
      + " outside the picture"
}

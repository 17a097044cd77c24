// Cases about overlays and their type codes: decoding, correcting and repairing them.

import /census { Layout }
import /src/problems { Problem }
import ./helpers { bytes, decoded, encoded, rejection, repaired }

const overlaid = `
  kind: text 1
  overlay by kind {
    crop when "C", "H" { ha: packed 9(3) filler 1 }
    herd when "L" { n: zoned 9  repeat pens 1 slots counted by n { head: packed 9 } }
  }
  clerk: text 1
  `

const with_default = `
  kind: packed 9 refused 9
  overlay by kind {
    crop when 01 { ha: text 1 }
    unsaid when blank, refused { filler 1 }
    other otherwise { note: text 1 }
  }
  `

test decoded {
  overlaid, "c3 012fee c1" => "kind='C' crop.ha=12 clerk='A'"
  overlaid, "c8 012fee c1" => "kind='H' crop.ha=12 clerk='A'"
  overlaid, "d3 f12fee c1" => "kind='L' herd.n=1 herd.pens[1].head=2 clerk='A'"
  with_default, "1c c1"    => "kind=1 crop.ha='A'"
  with_default, "40 c1"    => "kind=blank"
  with_default, "9f c1"    => "kind=refused"
  with_default, "0f c1"    => "kind=0 other.note='A'"
}

fn by_kind(field: Str, unsaid: Str, hex: Str) -> Text {
  readings = `crop when "C" { ha: packed 9 } ` + unsaid + ` other otherwise { head: packed 9 }`
  decoded("kind: {field}  overlay by kind \{ {readings} }", hex)
}

const starred = `text 1 refused "*"`

// `otherwise` takes a blank or refused type code, unless another reading names it.
test by_kind {
  "text 1", "", "40 7f"                                       => "kind=blank other.head=7"
  "text 1", `unsaid when blank { filler 1 }`, "40 7f"         => "kind=blank"
  starred, `unsaid when blank { filler 1 }`, "5c 7f"          => "kind=refused other.head=7"
  starred, `unsaid when blank, refused { filler 1 }`, "5c 7f" => "kind=refused"
}

test "`otherwise` takes a miskeyed type code without a word, and a list of codes doesn't" {
  open =
    `k: text 1  overlay by k { crop when "C" { ha: packed 9 } other otherwise { head: packed 9 } }`
  expect decoded(open, "83 7f") == "k='c' other.head=7"
  expect Layout.parse(open).inspect(bytes("83 7f")).problems == []
  expect decoded(open.replace("otherwise", `when "L"`), "83 7f") fails Problem.unknown_code("k")
}

test "a type code with no reading is never guessed at" {
  expect decoded(overlaid, each("e7", "40") + "012fee c1") fails Problem.unknown_code("kind")
  expect decoded(with_default, "11 c1") fails Problem.unknown_code("kind")
}

test "a problem with a type code names that field" {
  expect rejection(with_default, "11 c1", "") == "kind: the type code is damaged or has no reading"
}

test encoded {
  overlaid, "c3 012cee c1", "kind='H'"          => bytes("c8 012cee c1")
  overlaid, "c3 012cee c1", "kind='L' herd.n=0" => bytes("d3 f02cee c1")
}

test "a crop's bytes never become livestock" {
  expect encoded(overlaid, "c3 f12cee c1", "kind='L'") fails Problem.missing_value("herd.n")
  expect encoded(overlaid, "c3 f12cee c1", "kind='L' herd.n=1") fails Problem.missing_value(
    "herd.pens[1].head"
  )
  expect encoded(overlaid, "c3 f12cee c1", "herd.n=1") fails Problem.no_such_field("herd.n")
  expect encoded(overlaid, "c3 f12cee c1", "kind='X'") fails Problem.unknown_code("kind")
}

test repaired {
  overlaid, "e7 012cee c1", "kind='C'"             => bytes("c3 012cee c1")
  overlaid, "c3 f12cee c1", "kind='L' clerk=blank" => bytes("d3 f12cee 40")
}

test "a repair has to leave a type code that has a reading" {
  expect repaired(overlaid, "e7 012cee c1", "clerk='B'") fails Problem.unknown_code("kind")
}

test "only a repair takes a record that doesn't decode" {
  expect encoded(overlaid, "e7 012cee c1", "kind='C' crop.ha=1") fails Problem.unknown_code("kind")
}

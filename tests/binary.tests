// Cases about binary numbers. Those about their marks are in marks.tests.

import /src/problems { Problem, Sizes }
import ./helpers { bytes, decoded, encoded, rejection, repaired }

const head = "head: binary 9(4)"
const change = "change: binary S9(4)"
const area = "area: binary 9(3)V99"
const income = "income: binary S9(18)"

test decoded {
  head, "012c"                          => "head=300"
  head, "270f"                          => "head=9999"
  head, "4040"                          => "head=blank"
  head, "2710"                          => "head=damaged:2710"
  head, "ffff"                          => "head=damaged:ffff"
  change, "fffe"                        => "change=-2"
  change, "d8f1"                        => "change=-9999"
  change, "d8f0"                        => "change=damaged:d8f0"
  change, "8000"                        => "change=damaged:8000"
  area, "0000109a"                      => "area=42.50"
  area, "00004040"                      => "area=164.48"
  area, "40400000"                      => "area=damaged:40400000"
  income, "0de0b6b3a763ffff"            => "income=999999999999999999"
  income, "0de0b6b3a7640000"            => "income=damaged:0de0b6b3a7640000"
  income, "f21f494c589c0001"            => "income=-999999999999999999"
  income, "8000000000000000"            => "income=damaged:8000000000000000"
  "n: binary 9(18)", "ffffffffffffffff" => "n=damaged:ffffffffffffffff"
}

test encoded {
  head, "2710", "head=300"       => bytes("012c")
  change, "fffe", "change=-300"  => bytes("fed4")
  area, "0000109a", "area=9.5"   => bytes("000003b6")
  area, "0000109a", "area=blank" => bytes("40404040")
}

test rejection {
  head, "2710", "head=10000"      => "head: the number has too many digits"
  change, "fffe", "change=10000"  => "change: the number has too many digits"
  change, "fffe", "change=-10000" => "change: the number has too many digits"
  area, "0000109a", "area=1000"   => "area: the number has too many digits"
  area, "0000109a", "area=1.234"  => "area: the number has too many decimal places"
  area, "0000109a", "area=-1"     => "area: the field has no sign"
}

test "three bytes are a wrong size" {
  expect decoded(head, "00012c") fails Problem.wrong_size(Sizes { needed: 2, given: 3 })
}

const crops = `n: binary 9(4)  repeat crops up to 3 counted by n { area: packed 9 }`

const kinds =
  `kind: binary 9  overlay by kind { crop when 1 { ha: packed 9 } stock when 2 { head: packed 9 } }`

test "a binary number can be a count" {
  expect decoded(crops, "0002 5f 6f") == "n=2 crops[1].area=5 crops[2].area=6"
  expect decoded(crops, "0000") == "n=0"
  expect decoded(crops, "4040") == "n=blank"
  expect encoded(crops, "0002 5f 6f", "n=1") == bytes("00015f")
  expect encoded(crops, "0002 5f 6f", "n=0") == bytes("0000")
}

test "a binary number can be a type code" {
  expect decoded(kinds, "0002 7f") == "kind=2 stock.head=7"
  expect decoded(kinds, "0003 7f") fails Problem.unknown_code("kind")
  expect repaired(kinds, "0003 7f", "kind=1") == bytes("0001 7f")
  expect decoded(kinds, "0001 7f") == "kind=1 crop.ha=7"
}

test "a type code of low values has zero's reading, and not a blank's" {
  layout = `k: binary 9 overlay by k { z when 0 { a: packed 9 } b when blank { a: packed 9 } }`
  expect decoded(layout, "0000 7f") == "k=0 z.a=7"
  expect decoded(layout, "4040 7f") == "k=blank b.a=7"
}

// Cases about a layout's text: its comments, its line ends, and bytes that aren't UTF-8.
// src/parser.tests has those about its grammar.

import /census { Layout, LayoutError }
import ./helpers { bytes, decoded, fields_of, latin_1, mistake_in }

test "a mistake in a layout says where it is" {
  expect Layout.parse("a: text 1\nb text 1") fails LayoutError { line: 2, column: 3, .. }
}

test "a layout's comments needn't be UTF-8" {
  description = latin_1(each("# caf?\na: text 1 b: text 1", "a: text 1 #??\nb: text 1 # caf?"))
  expect Layout.parse(description).decode(bytes("c1 c2")) == fields_of("a='A' b='B'")
}

fn latin_1_mistake(description: Str) -> Text { mistake_in(latin_1(description)) }

test latin_1_mistake {
  `a: text 4 refused "caf?"`                           => "1:23 the text isn't UTF-8"
  `k: text 1 overlay by k { a when "?" { filler 1 } }` => "1:34 the text isn't UTF-8"
  "a: text 1\n?: text 1"                               => "2:1 expected a name"
  "caf?: text 1"                                       => "1:4 expected `:`"
}

test "a comment ends at a carriage return" {
  expect decoded("workers: zoned 99  # full time\r  refused 99\r", "f9f9") == "workers=refused"

  readings = "crop when \"C\" \{ ha: packed 9 }  # arable\r herd when \"L\" \{ head: packed 9 }\n"
  overlay = "kind: text 1 overlay by kind \{ {readings} other otherwise \{ ha: packed 9 } }"
  expect decoded(overlay, "d3 7f") == "kind='L' herd.head=7"
}

test "a layout may begin with a byte-order mark" {
  expect decoded("\u{feff}# Farms\r\nworkers: zoned 9\r\n", "f7") == "workers=7"
  expect Layout.parse("\u{feff}a text 1") fails LayoutError { line: 1, column: 3, .. }
  expect Layout.parse("a: text 1\n\u{feff}b: text 1") fails LayoutError { line: 2, column: 1, .. }
}

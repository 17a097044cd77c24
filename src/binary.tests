import codec

import /tests/helpers

fn read_hex(word: Word, hex: Str, is_signed: Bool) -> i128 {
  word.read(helpers.bytes(hex), is_signed)
}

fn write_hex(word: Word, units: Int) -> Text { codec.hex(word.write(units)) }

test word_for {
  1  => :half
  4  => :half
  5  => :full
  9  => :full
  10 => :double
  18 => :double
}

test read_hex {
  :half, "012c", false               => 300
  :half, "fed4", true                => -300
  :half, "fed4", false               => 65_236
  :half, "7fff", true                => 32_767
  :half, "8000", true                => -32_768
  :full, "0000109a", true            => 4250
  :full, "ffffffff", true            => -1
  :full, "ffffffff", false           => 4_294_967_295
  :double, "8000000000000000", true  => -9_223_372_036_854_775_808
  :double, "ffffffffffffffff", false => 18_446_744_073_709_551_615
}

test write_hex {
  :half, 0                          => "0000"
  :half, 300                        => "012c"
  :half, -300                       => "fed4"
  :full, 950                        => "000003b6"
  :full, -1                         => "ffffffff"
  :double, 999_999_999_999_999_999  => "0de0b6b3a763ffff"
  :double, -999_999_999_999_999_999 => "f21f494c589c0001"
}

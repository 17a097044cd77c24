import codec

fn write_hex(page: CodePage, text: Str) -> Text? { codec.hex(try page.write(text)) }

test write_hex {
  :us_canada, "Farm 7"  => some("c681999440f7")
  :us_canada, "Ä[!"     => some("63ba5a")
  :german, "Ä[!"        => some("4a634f")
  :international, "Ä[!" => some("634a4f")
  :us_canada, "5 €"     => none
  :us_canada, "a\n"     => none
}

test "each printable byte has a character of its own" {
  page = each(CodePage.all)
  for byte in 0..256 {
    text = page.read([u8(byte)])
    expect (text is not none) == (0x40 <= byte <= 0xFE)
    if text is some(char) { expect page.write(char) is some([back]) and back == byte }
  }
}

// Mainframe text. Each code page has a character for the bytes from 0x40 to 0xFE, and the other
// bytes are control codes, which no census answer has.

import unicode

pub const space: u8 = 0x40

// COBOL's LOW-VALUE, which a program often leaves in a field that it never set.
pub const low_value: u8 = 0

const alphabet_size = 0xFF - 0x40

type Alphabet = [Char; alphabet_size]

pub table CodePage | number: Int {
  us_canada        | 37
  german           | 273
  international    | 500
}

// Returns none if there's a control code.
pub fn CodePage.read(self, bytes: [u8]) -> Text? {
  claim (result is not none) == bytes.all(byte => is_printable(byte))
  claim if result is some(text) { text.char_list() == bytes.map(byte => @char_for(byte)) }

  if not bytes.all(byte => is_printable(byte)) { return none }
  Text.from_chars(bytes.map(byte => @char_for(byte)))
}

// Returns none if the code page lacks one of the characters.
pub fn CodePage.write(self, text: Str) -> List<u8>? {
  claim if result is some(bytes) { bytes.all(byte => is_printable(byte)) }
  claim if result is some(bytes) { bytes.map(byte => @char_for(byte)) == text.char_list() }
  claim if result is some(bytes) { @read(bytes) is some(back) and back == text } by {
    unicode.utf8_round_trips_text(text)
    if result is some(bytes) and @read(bytes) is some(back) { unicode.utf8_round_trips_text(back) }
  }

  chars = text.char_list()
  var bytes = List<u8>()
  for char in chars { bytes.push(space + u8(try @chars().find(char))) }

  bytes
}

fn is_printable(byte: u8) -> Bool { space <= byte < 0xFF }

fn CodePage.char_for(self, byte: u8) -> Char {
  require is_printable(byte)

  @chars()[byte - space]
}

fn CodePage.chars(self) -> [Char] {
  claim result.size == alphabet_size

  match self {
    :us_canada => chars_037
    :german => chars_273
    :international => chars_500
  }
}

fn alphabet(rows: [Str]) -> Alphabet {
  listed = rows.join("").char_list()
  if listed.size != alphabet_size { panic("a code page has a character for each printable byte") }

  var chars = [' '; alphabet_size]
  chars.copy_from(listed)
  chars
}

const chars_037 = alphabet([
  " \u{a0}âäàáãåçñ¢.<(+|&éêëèíîïìß!$*);¬",
  "-/ÂÄÀÁÃÅÇÑ¦,%_>?øÉÊËÈÍÎÏÌ`:#@'=\"",
  "Øabcdefghi«»ðýþ±°jklmnopqrªºæ¸Æ¤",
  "µ~stuvwxyz¡¿ÐÝÞ®^£¥·©§¶¼½¾[]¯¨´×",
  "\{ABCDEFGHI\u{ad}ôöòóõ}JKLMNOPQR¹ûüùúÿ",
  "\\÷STUVWXYZ²ÔÖÒÓÕ0123456789³ÛÜÙÚ",
])

const chars_273 = alphabet([
  " \u{a0}â\{àáãåçñÄ.<(+!&éêëèíîïì~Ü$*);^",
  "-/Â[ÀÁÃÅÇÑö,%_>?øÉÊËÈÍÎÏÌ`:#§'=\"",
  "Øabcdefghi«»ðýþ±°jklmnopqrªºæ¸Æ¤",
  "µßstuvwxyz¡¿ÐÝÞ®¢£¥·©@¶¼½¾¬|¯¨´×",
  "äABCDEFGHI\u{ad}ô¦òóõüJKLMNOPQR¹û}ùúÿ",
  "Ö÷STUVWXYZ²Ô\\ÒÓÕ0123456789³Û]ÙÚ",
])

const chars_500 = alphabet([
  " \u{a0}âäàáãåçñ[.<(+!&éêëèíîïìß]$*);^",
  "-/ÂÄÀÁÃÅÇÑ¦,%_>?øÉÊËÈÍÎÏÌ`:#@'=\"",
  "Øabcdefghi«»ðýþ±°jklmnopqrªºæ¸Æ¤",
  "µ~stuvwxyz¡¿ÐÝÞ®¢£¥·©§¶¼½¾¬|¯¨´×",
  "\{ABCDEFGHI\u{ad}ôöòóõ}JKLMNOPQR¹ûüùúÿ",
  "\\÷STUVWXYZ²ÔÖÒÓÕ0123456789³ÛÜÙÚ",
])

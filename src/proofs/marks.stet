// The words that claims use for a mark that's keyed in another column.

part of marks

// Whether one is the other moved to the left or the right, with spaces beyond the ends of both.
pub spec fn is_shifted(a: [u8], b: [u8]) -> Bool {
  any shift: Int { is_shifted_by(a, b, shift) }
}

spec fn is_shifted_by(a: [u8], b: [u8], shift: Int) -> Bool {
  (every at, byte in a { byte == column(b, at + shift) })
    and every at, byte in b { byte == column(a, at - shift) }
}

spec fn column(bytes: [u8], at: Int) -> u8 { bytes.get(at) else 0x40 }

// How many spaces come before the first character.
spec fn indent(bytes: [u8]) -> Int { bytes.find_where(byte => byte != 0x40) else 0 }

spec fn is_unspaced(bytes: [u8]) -> Bool { bytes.first() != 0x40 and bytes.last() != 0x40 }

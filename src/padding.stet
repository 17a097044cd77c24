// The bytes that stand in a field where nothing was keyed: spaces and low values.

import ./ebcdic { low_value, space }

fn is_padding(byte: u8) -> Bool { byte == space or byte == low_value }

// Whether there's nothing but spaces and low values, in any mix.
pub fn is_all_padding(bytes: [u8]) -> Bool { bytes.all(byte => is_padding(byte)) }

// Whether the bytes are all spaces or all low values. In a number, a mix of them means something.
pub fn is_unmixed_padding(bytes: [u8]) -> Bool {
  bytes.all(byte => byte == space) or bytes.all(byte => byte == low_value)
}

// Drops the padding at the end.
pub fn unpadded(bytes: [u8]) -> [u8] {
  last = bytes.find_last_where(byte => not is_padding(byte)) else return bytes[..0]
  bytes[..last + 1]
}

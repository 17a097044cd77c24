// Whether there's anything in a slot or an overlay that isn't being read.

import ./items { Block, Overlay, Repeat }
import ./padding { is_all_padding, is_unmixed_padding }
import ./sizes { Width }

pub fn fills_slot(bytes: [u8], group: Block) -> Bool {
  not is_all_padding(bytes) or has_binary_figure(group, bytes)
}

pub fn fills_overlay(bytes: [u8], overlay: Overlay) -> Bool {
  not is_all_padding(bytes) or in_any_reading(overlay, bytes)
}

// A mix of spaces and low values can be a binary number, as 00 40 is 64. The counts and type codes
// here can't be trusted, so this looks at the binary fields of every slot and every reading.
fn has_binary_figure(block: Block, bytes: [u8]) -> Bool {
  // This is usual, and then no field inside can be anything else.
  if is_unmixed_padding(bytes) { return false }

  var rest = bytes
  for item in block.items {
    own = rest.slice(0, item.size()) else panic("the parser measured the block")
    rest = rest[own.size..]
    is_found = match item {
      :field(_, format) => format.kind.is_binary() and not is_unmixed_padding(own)
      :filler(_) => false
      :repeat(repeat) => in_any_slot(repeat, own)
      :overlay(overlay) => in_any_reading(overlay, own)
    }

    if is_found { return true }
  }

  false
}

fn in_any_slot(repeat: Repeat, bytes: [u8]) -> Bool {
  size = Width.of(repeat.group.size) else panic("the parser refuses an empty block")
  bytes.chunks(size).any(slot => has_binary_figure(repeat.group, slot))
}

fn in_any_reading(overlay: Overlay, bytes: [u8]) -> Bool {
  overlay.readings.any(reading => has_binary_figure(reading.block, bytes))
}

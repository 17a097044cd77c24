// The rule for a hidden piece. A blank or refused count or type code can leave a farm's figures
// unread with no problem to show for it, so `inspect` calls their bytes hidden.

import ./items { Block, Overlay, Reading, Repeat }
import ./padding { is_all_padding, is_unmixed_padding }
import ./pieces { Piece }
import ./sizes { Width }
import ./values { Value }

// Whether a slot that's beyond its count is hidden, and not just unused. It begins at `offset`.
pub fn is_hidden_slot(count: Value, group: Block, record: [u8], offset: Size) -> Bool {
  if not is_unsaid(count) { return false }

  bytes = record.slice(offset, offset + group.size) else return false
  fills_slot(bytes, group)
}

// Whether a whole overlay is hidden, if its type code chose this reading, which gave these pieces.
pub fn is_hidden_overlay(
  code: Value,
  overlay: Overlay,
  reading: Reading,
  record: [u8],
  pieces: [Piece],
) -> Bool {
  if not is_unsaid(code) { return false }

  // An overlay that the record ends inside keeps its own pieces.
  offset = (pieces.first() else return false).offset
  bytes = record.slice(offset, offset + overlay.size) else return false
  is_only_filler(reading, pieces) and fills_overlay(bytes, overlay)
}

fn is_unsaid(control: Value) -> Bool { control is :blank | :refused }

// A reading is only filler if that's all that it gave in this record. It may also have given slots
// beyond their count, but only if it has no field at any depth, since those slots are then made of
// filler too. An answer or an unread piece always has to be shown.
fn is_only_filler(reading: Reading, pieces: [Piece]) -> Bool {
  pieces.all(piece => piece.content is :filler)
    or (pieces.all(piece => piece.content is :filler | :unused(_) | :hidden(_))
      and not reading.block.has_field())
}

fn fills_slot(bytes: [u8], group: Block) -> Bool {
  not is_all_padding(bytes) or has_binary_figure(group, bytes)
}

fn fills_overlay(bytes: [u8], overlay: Overlay) -> Bool {
  not is_all_padding(bytes) or in_any_reading(overlay, bytes)
}

// A mix of spaces and low values can be a binary number, as 00 40 is 64. The counts and type codes
// here can't be trusted, so this looks at the binary fields of every slot and every reading.
fn has_binary_figure(block: Block, bytes: [u8]) -> Bool {
  // This is usual, and then no field inside can be anything else.
  if is_unmixed_padding(bytes) { return false }

  var rest = bytes
  for item in block.items {
    own = rest.slice(0, item.size()) else panic("the parser measured the block")
    rest = rest[own.size..]
    is_found = match item {
      :field(_, format) => format.kind.is_binary() and not is_unmixed_padding(own)
      :filler(_) => false
      :repeat(repeat) => in_any_slot(repeat, own)
      :overlay(overlay) => in_any_reading(overlay, own)
    }

    if is_found { return true }
  }

  false
}

fn in_any_slot(repeat: Repeat, bytes: [u8]) -> Bool {
  size = Width.of(repeat.group.size) else panic("the parser refuses an empty block")
  bytes.chunks(size).any(slot => has_binary_figure(repeat.group, slot))
}

fn in_any_reading(overlay: Overlay, bytes: [u8]) -> Bool {
  overlay.readings.any(reading => has_binary_figure(reading.block, bytes))
}

// A layout, once its description has been read.

import ./formats { Format, Value, Width, max_record_size }

pub type Item = field(Text, Format) | filler(Width) | repeat(Repeat) | overlay(Overlay)

// A run of items, and the most bytes that they can take.
pub data Block { items: List<Item>, size: Size } where size <= max_record_size

// A field that decides a record's shape. It's a position among the fields that are in scope, which
// are the earlier ones of this block and of the blocks around it, outermost first.
pub type Control = Size

// With no count, all of the slots are in use. If it's elastic, unused slots take no bytes.
pub data Repeat { name: Text, slots: Width, count: Control?, is_elastic: Bool, group: Block }

// Readings that share `size` bytes, which is what the longest of them takes.
pub data Overlay { type_code: Control, readings: List<Reading>, size: Size }

// One with no codes is the last, and is for any code that the others don't have.
pub data Reading { name: Text, codes: List<Value>, block: Block }

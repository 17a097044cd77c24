// A layout, once its description has been read.

import ./formats { Format }
import ./sizes { Width, max_record_size }
import ./values { Value }

pub type Item = field(Text, Format) | filler(Width) | repeat(Repeat) | overlay(Overlay)

// A run of items, and the most bytes that they can take.
pub data Block { items: List<Item>, size: Size } where size <= max_record_size

// A field that decides a record's shape. It's a position among the fields that are in scope, which
// are the earlier ones of this block and of the blocks around it, outermost first.
pub type Control = Size

// With no count, all of the slots are in use. If it's elastic, unused slots take no bytes.
pub data Repeat { name: Text, slots: Width, count: Control?, is_elastic: Bool, group: Block }

// Readings that share `size` bytes, which is what the longest of them takes.
pub data Overlay { type_code: Control, readings: List<Reading>, size: Size }

// One with no codes is the last, and is for any code that the others don't have.
pub data Reading { name: Text, codes: List<Value>, block: Block }

// Returns how many groups a count calls for, or none if it makes no sense.
pub fn Repeat.groups_for(self, count: Value) -> Size? {
  match count {
    :blank | :refused => 0
    :number(number) if 0 <= number.units <= @slots => number.units
    :number(_) | :text(_) | :damaged(_) => none
  }
}

// Returns the reading that a type code calls for, if there is one. It runs for each overlay of each
// record, and is a little slower as a call.
pub inline fn Overlay.reading_for(self, code: Value) -> read Reading? {
  from self

  @readings.first_where(reading => reading.is_for(code))
}

// A damaged code could have been any of them, so not even the default reading is for it.
fn Reading.is_for(self, code: Value) -> Bool {
  if @codes.is_empty() { code is not :damaged(_) } else { @codes.has(code) }
}

// Whether there's a field at any depth, in any reading.
pub fn Block.has_field(self) -> Bool {
  @items.any(item => match item {
    :field(_, _) => true
    :filler(_) => false
    :repeat(repeat) => repeat.group.has_field()
    :overlay(overlay) => overlay.readings.any(reading => reading.block.has_field())
  })
}

// Whether the names in a block tell its fields apart, the sizes of its inner blocks are right, and
// each `up to` has a count.
pub spec fn Block.is_sound(self) -> Bool {
  every later, item in @items {
    item.is_sound() and every earlier in 0..later {
      every name in item.names() { not @items[earlier].names().has(name) }
    }
  }
}

pub spec fn Item.is_sound(self) -> Bool {
  (every name in @names() { is_word(name) }) and match self {
    :field(_, _) | :filler(_) => true
    :repeat(repeat) => repeat.group.is_sound()
      and repeat.group.is_rigid()
      and (repeat.count is not none or not repeat.is_elastic)
    :overlay(overlay) => every later, reading in overlay.readings {
      reading.block.is_sound()
        and reading.block.is_rigid()
        and reading.block.size <= overlay.size
        and every earlier in 0..later { overlay.readings[earlier].name != reading.name }
    }
  }
}

// Whether the block takes `size` bytes in every record.
pub spec fn Block.is_rigid(self) -> Bool {
  @size == @items.sum(item => item.size()) and every item in @items { not item.is_elastic() }
}

pub spec fn Item.is_elastic(self) -> Bool { self is :repeat(repeat) and repeat.is_elastic }

// The most bytes that the item can take.
pub fn Item.size(self) -> Int {
  match self {
    :field(_, format) => format.size()
    :filler(size) => size
    :repeat(repeat) => repeat.slots * repeat.group.size
    :overlay(overlay) => overlay.size
  }
}

// The names that the item takes in its block.
pub spec fn Item.names(self) -> [Text] {
  match self {
    :field(name, _) => [name]
    :filler(_) => []
    :repeat(repeat) => [repeat.name]
    :overlay(overlay) => overlay.readings.map(reading => reading.name)
  }
}

// Whether there's none of the punctuation that joins the parts of a name such as `crops[1].code`.
pub spec fn is_word(bytes: [u8]) -> Bool {
  every byte in bytes { byte is not '.' | '[' | ']' }
}

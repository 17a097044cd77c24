// Says where a layout puts a record's fields, in the terms of README.md. Only claims use this.

import ./items { Block, Control, Item, Overlay, Reading, Repeat }
import ./shapes { Position, Shape }
import ./values { Value }

// A shape that a record may have, and what each of its places reads as.
pub spec data Sample { shape: Shape, values: [Value?] }

pub spec fn sample_of(shape: Shape, record: [u8]) -> Sample {
  Sample { shape, values: shape.places.map(place => place.value_in(record)) }
}

// How far a layout has been followed. `next` and `scope` are indexes of the shape's places.
pub spec data Cursor { next: Int, scope: [Int], position: Position }

pub spec fn beginning() -> Cursor {
  Cursor { next: 0, scope: [], position: Position { segment: 0, offset: 0 } }
}

pub spec fn Cursor.past_item(self, item: Item, next: Int) -> Cursor {
  scope = if item is :field(_, _) { @scope + [@next] } else { @scope }
  Cursor { next, scope, position: after(@position, item) }
}

pub spec fn Cursor.past_group(self, repeat: Repeat, next: Int) -> Cursor {
  Cursor { ..self, next, position: plus(@position, repeat.group.size) }
}

// Whether the shape has just the fields that the layout calls for, by the sample's counts and
// type codes, with their names, formats and positions.
pub spec fn Sample.follows(self, root: Block) -> Bool {
  @after_items(root, 0, [], beginning()) == @shape.places.size
    and @shape.end() == after_all(beginning().position, root.items)
}

// Follows a block from its item `first` on. Like the functions below, it returns the index of the
// next place, or none if the shape's places aren't the ones that the layout calls for.
pub spec fn Sample.after_items(self, block: Block, first: Int, prefix: [u8], at: Cursor) -> Int? {
  if not 0 <= first < block.items.size { return at.next }

  item = block.items[first]
  @after_items(block, first + 1, prefix, at.past_item(item, try @after_item(item, prefix, at)))
}

pub spec fn Sample.after_item(self, item: Item, prefix: [u8], at: Cursor) -> Int? {
  match item {
    :field(name, format) => {
      place = try @shape.places.get(at.next)
      is_right = place.name.bytes == prefix + name.bytes
        and place.format == format
        and place.position == at.position
        and place.offset == @shape.offset_of(at.position)

      if is_right { at.next + 1 } else { none }
    }
    :filler(_) => at.next
    :repeat(repeat) => {
      used = try @groups_in(repeat, at)
      if repeat.is_elastic {
        span = try @shape.elastic.get(at.position.segment)
        start = @shape.offset_of(at.position)
        if span.start != start or span.end != start + used * repeat.group.size { return none }
      }

      @after_groups(repeat, 1, used, prefix, at)
    }
    :overlay(overlay) => {
      chosen = try @reading_in(overlay, at)
      if not 0 <= chosen < overlay.readings.size { return none }

      reading = overlay.readings[chosen]
      @after_items(reading.block, 0, reading_prefix(prefix, reading), at)
    }
  }
}

// Follows the groups from `number` to `used`.
pub spec fn Sample.after_groups(
  self,
  repeat: Repeat,
  number: Int,
  used: Int,
  prefix: [u8],
  at: Cursor,
) -> Int? {
  if number > used { return at.next }

  next = try @after_items(repeat.group, 0, group_prefix(prefix, repeat, number), at)
  @after_groups(repeat, number + 1, used, prefix, at.past_group(repeat, next))
}

pub spec fn group_prefix(prefix: [u8], repeat: Repeat, number: Int) -> [u8] {
  prefix + repeat.name.bytes + ['['] + signed_decimal(number) + [']', '.']
}

pub spec fn reading_prefix(prefix: [u8], reading: Reading) -> [u8] {
  prefix + reading.name.bytes + ['.']
}

pub spec fn Sample.groups_in(self, repeat: Repeat, at: Cursor) -> Int? {
  control = repeat.count else return repeat.slots
  count = try @value_of(control, at)
  if count is :blank | :refused { return 0 }
  if count is :number(number) and 0 <= number.units <= repeat.slots { number.units } else { none }
}

pub spec fn Sample.reading_in(self, overlay: Overlay, at: Cursor) -> Int? {
  code = try @value_of(overlay.type_code, at)
  overlay.readings.find_where(reading => {
    reading.codes.has(code) or (reading.codes.is_empty() and code is not :damaged(_))
  })
}

pub spec fn Sample.value_of(self, control: Control, at: Cursor) -> Value? {
  try @values.get(try at.scope.get(control))
}

pub spec fn after(position: Position, item: Item) -> Position {
  if item.is_elastic() {
    Position { segment: position.segment + 1, offset: 0 }
  } else {
    plus(position, item.size())
  }
}

pub spec fn after_all(position: Position, items: [Item]) -> Position {
  claim if every item in items { not item.is_elastic() } {
    result == plus(position, items.sum(item => item.size()))
  }

  last = items.last() else return position
  after(after_all(position, items[..items.size - 1]), last)
}

pub spec fn plus(position: Position, size: Int) -> Position {
  Position { ..position, offset: position.offset + size }
}

// Proves that a field's name decides its format and its position, whatever the counts and type
// codes are. So no two fields of a record share a name, and a correction can't go astray.

import ./items { Block, Item, Reading, Repeat, is_word }
import ./samples { Cursor, Sample, beginning, group_prefix, reading_prefix }
import ./shapes { Place }

pub proof fn names_decide_places(root: Block, a: Sample, b: Sample) {
  require root.is_sound(), a.follows(root), b.follows(root)

  claim every own in a.shape.places {
    every other in b.shape.places {
      if own.name == other.name { are_alike(own, other) }
    }
  }

  prove every i, own in a.shape.places {
    every j, other in b.shape.places {
      if own.name == other.name { are_alike(own, other) }
    }
  } by {
    items_agree(
      root,
      0,
      "",
      Pick { sample: a, at: beginning(), index: i },
      Pick { sample: b, at: beginning(), index: j },
    )
  }
}

pub proof fn names_are_distinct(root: Block, sample: Sample) {
  require root.is_sound(), sample.follows(root)

  claim sample.shape.places.all_distinct(place => place.name)

  names_decide_places(root, sample, sample)
}

spec fn are_alike(a: Place, b: Place) -> Bool { a.format == b.format and a.position == b.position }

// One of a sample's places, and how far the layout has been followed toward it.
spec data Pick { sample: Sample, at: Cursor, index: Int }

spec fn Pick.place(self) -> Place? { @sample.shape.places.get(@index) }

spec fn Pick.name(self) -> [u8] {
  if @place() is some(place) { place.name.bytes } else { [] }
}

// Whether the place is among those from `at` up to `end`.
spec fn Pick.is_before(self, end: Int?) -> Bool { end is some(next) and @at.next <= @index < next }

spec fn Pick.is_in_items(self, block: Block, first: Int, prefix: [u8]) -> Bool {
  @is_before(@sample.after_items(block, first, prefix, @at))
}

spec fn Pick.is_in_item(self, item: Item, prefix: [u8]) -> Bool {
  @is_before(@sample.after_item(item, prefix, @at))
}

spec fn Pick.is_in_groups(self, repeat: Repeat, number: Int, used: Int, prefix: [u8]) -> Bool {
  @is_before(@sample.after_groups(repeat, number, used, prefix, @at))
}

spec fn Pick.past_item(self, item: Item, prefix: [u8]) -> Pick {
  Pick { ..self, at: @at.past_item(item, @sample.after_item(item, prefix, @at) else 0) }
}

spec fn Pick.past_group(self, repeat: Repeat, prefix: [u8]) -> Pick {
  Pick {
    ..self,
    at: @at.past_group(repeat, @sample.after_items(repeat.group, 0, prefix, @at) else 0),
  }
}

spec fn Pick.rivals(self, other: Pick) -> Bool {
  @name() == other.name() and @at.position == other.at.position
}

spec fn Pick.is_like(self, other: Pick) -> Bool {
  @place() is some(own) and other.place() is some(place) and are_alike(own, place)
}

// Returns the word that follows `prefix` in a name, or none if the name doesn't begin with that.
spec fn word_after(name: [u8], prefix: [u8]) -> [u8]? {
  opaque

  if not appears_at(name, prefix, 0) { return none }
  rest = name[prefix.size..]
  rest[..rest.find_where(byte => byte is '.' | '[' | ']') else rest.size]
}

proof fn finds_word(name: [u8], prefix: [u8], word: [u8], rest: [u8]) {
  require is_word(word), appears_at(name, prefix + word + rest, 0)
  require if rest.is_empty() {
    name.size == prefix.size + word.size
  } else {
    rest[0] is '.' | '[' | ']'
  }

  claim word_after(name, prefix) == word and appears_at(name, prefix, 0)
}

spec fn is_named_for(item: Item, name: [u8], prefix: [u8]) -> Bool {
  any word in item.names() { word_after(name, prefix) == word.bytes }
}

// Each of the next five says how the names in one part of a layout begin.
proof fn names_in_items(block: Block, first: Int, prefix: [u8], pick: Pick) {
  require block.is_sound(), pick.is_in_items(block, first, prefix)
  decreases (weight(block), 1, max(block.items.size - first, 0))

  claim appears_at(pick.name(), prefix, 0)
  claim every earlier in 0..first { not is_named_for(block.items[earlier], pick.name(), prefix) }

  item = block.items[first]
  if pick.is_in_item(item, prefix) {
    names_in_item(item, prefix, pick)
  } else {
    names_in_items(block, first + 1, prefix, pick.past_item(item, prefix))
  }
}

proof fn names_in_item(item: Item, prefix: [u8], pick: Pick) {
  require item.is_sound(), pick.is_in_item(item, prefix)
  decreases (item_weight(item), 0, 0)

  claim appears_at(pick.name(), prefix, 0) and is_named_for(item, pick.name(), prefix)

  match item {
    :field(name, _) => finds_word(pick.name(), prefix, name.bytes, [])
    :filler(_) => {}
    :repeat(repeat) => {
      names_in_groups(repeat, 1, pick.sample.groups_in(repeat, pick.at) else 0, prefix, pick)
    }
    :overlay(overlay) => if pick.sample.reading_in(overlay, pick.at) is some(chosen) {
      prove item.names()[chosen] == overlay.readings[chosen].name
      names_in_reading(overlay.readings[chosen], prefix, pick)
    }
  }
}

proof fn names_in_reading(reading: Reading, prefix: [u8], pick: Pick) {
  require reading.block.is_sound(), is_word(reading.name)
  require pick.is_in_items(reading.block, 0, reading_prefix(prefix, reading))
  decreases (weight(reading.block), 2, 0)

  claim appears_at(pick.name(), prefix, 0) and word_after(pick.name(), prefix) == reading.name.bytes

  names_in_items(reading.block, 0, reading_prefix(prefix, reading), pick)
}

proof fn names_in_groups(repeat: Repeat, number: Int, used: Int, prefix: [u8], pick: Pick) {
  require repeat.group.is_sound(), number >= 1, pick.is_in_groups(repeat, number, used, prefix)
  decreases (weight(repeat.group), 3, max(used + 1 - number, 0))

  stem = prefix + repeat.name.bytes + ['[']
  claim appears_at(pick.name(), stem, 0)
  claim word_after(pick.name(), stem) is some(word)
    and parsed_int(word) is some(found)
    and found >= number

  inner = group_prefix(prefix, repeat, number)
  if pick.is_in_items(repeat.group, 0, inner) {
    names_in_group(repeat, number, prefix, pick)
  } else {
    names_in_groups(repeat, number + 1, used, prefix, pick.past_group(repeat, inner))
  }
}

proof fn names_in_group(repeat: Repeat, number: Int, prefix: [u8], pick: Pick) {
  require repeat.group.is_sound(),
    number >= 1,
    pick.is_in_items(repeat.group, 0, group_prefix(prefix, repeat, number))
  decreases (weight(repeat.group), 2, 0)

  stem = prefix + repeat.name.bytes + ['[']
  claim appears_at(pick.name(), stem, 0)
  claim word_after(pick.name(), stem) is some(word) and parsed_int(word) == number

  names_in_items(repeat.group, 0, group_prefix(prefix, repeat, number), pick)
  finds_word(pick.name(), stem, signed_decimal(number), [']', '.'])
}

// The rest follow two samples in step. Two places with one name can't be in different parts.
proof fn items_agree(block: Block, first: Int, prefix: [u8], a: Pick, b: Pick) {
  require block.is_sound(), a.rivals(b)
  require a.is_in_items(block, first, prefix), b.is_in_items(block, first, prefix)
  decreases (weight(block), 1, max(block.items.size - first, 0))

  claim a.is_like(b)

  item = block.items[first]
  (later_a, later_b) = (a.past_item(item, prefix), b.past_item(item, prefix))
  if a.is_in_item(item, prefix) {
    names_in_item(item, prefix, a)
  } else {
    names_in_items(block, first + 1, prefix, later_a)
  }

  // The same goes for `b`, so both are in this item or neither is.
  if b.is_in_item(item, prefix) {
    names_in_item(item, prefix, b)
  } else {
    names_in_items(block, first + 1, prefix, later_b)
  }

  if a.is_in_item(item, prefix) {
    item_agrees(item, prefix, a, b)
  } else {
    items_agree(block, first + 1, prefix, later_a, later_b)
  }
}

proof fn item_agrees(item: Item, prefix: [u8], a: Pick, b: Pick) {
  require item.is_sound(), a.rivals(b), a.is_in_item(item, prefix), b.is_in_item(item, prefix)
  decreases (item_weight(item), 0, 0)

  claim a.is_like(b)

  if item is :repeat(repeat) {
    (used_a, used_b) =
      (a.sample.groups_in(repeat, a.at) else 0, b.sample.groups_in(repeat, b.at) else 0)
    groups_agree(repeat, 1, used_a, used_b, prefix, a, b)
  }

  if item is :overlay(overlay) and a.sample.reading_in(overlay, a.at) is some(chosen) {
    reading = overlay.readings[chosen]
    other = overlay.readings[b.sample.reading_in(overlay, b.at) else 0]
    prove item.names()[chosen] == reading.name and item.names().has(other.name)
    names_in_reading(reading, prefix, a)
    names_in_reading(other, prefix, b)
    items_agree(reading.block, 0, reading_prefix(prefix, reading), a, b)
  }
}

proof fn groups_agree(
  repeat: Repeat,
  number: Int,
  used_a: Int,
  used_b: Int,
  prefix: [u8],
  a: Pick,
  b: Pick,
) {
  require repeat.group.is_sound(), number >= 1, a.rivals(b)
  require a.is_in_groups(repeat, number, used_a, prefix),
    b.is_in_groups(repeat, number, used_b, prefix)
  decreases (weight(repeat.group), 3, max(used_a + 1 - number, 0))

  claim a.is_like(b)

  inner = group_prefix(prefix, repeat, number)
  (later_a, later_b) = (a.past_group(repeat, inner), b.past_group(repeat, inner))
  if a.is_in_items(repeat.group, 0, inner) {
    names_in_group(repeat, number, prefix, a)
  } else {
    names_in_groups(repeat, number + 1, used_a, prefix, later_a)
  }

  if b.is_in_items(repeat.group, 0, inner) {
    names_in_group(repeat, number, prefix, b)
  } else {
    names_in_groups(repeat, number + 1, used_b, prefix, later_b)
  }

  if a.is_in_items(repeat.group, 0, inner) {
    items_agree(repeat.group, 0, inner, a, b)
  } else {
    groups_agree(repeat, number + 1, used_a, used_b, prefix, later_a, later_b)
  }
}

// This counts a block's items at any depth, to show that the lemmas above end.
spec fn weight(block: Block) -> Int {
  claim result >= 0

  block.items.sum(item => item_weight(item))
}

spec fn item_weight(item: Item) -> Int {
  claim result >= 1

  1 + match item {
    :field(_, _) | :filler(_) => 0
    :repeat(repeat) => weight(repeat.group)
    :overlay(overlay) => overlay.readings.sum(reading => weight(reading.block))
  }
}

// Where the fields of one record lie.

import ./ebcdic { space }
import ./formats { Format }
import ./problems { BadValue, Problem }
import ./values { Value }

// A named value, which was read from a record or is a correction to one.
pub data Field { name: List<u8>, value: Value }

// A position that no count can change. A record is cut into segments at the end of each elastic
// repeat, and `offset` is from the start of its segment.
pub spec data Position { segment: Int, offset: Int }

pub data Place { name: Text, offset: Size, format: read Format, position: ProofOnly<Position> }

pub fn Place.end(self) -> Int { @offset + @format.size() }

pub fn Place.read(self, record: [u8]) -> Value {
  require @end() <= record.size

  @format.read(record[@offset..@end()])
}

// What `read` returns, or none if the record is too short.
pub spec fn Place.value_in(self, record: [u8]) -> Value? {
  if @end() <= record.size <= Size.max_items() and @read(record) returns value { return value }
  none
}

pub spec fn Place.bytes(self, record: [u8]) -> [u8] {
  if @end() <= record.size { record[@offset..@end()] } else { [] }
}

// The bytes of a repeat whose size depends on its count.
pub data Span { start: Size, end: Size }

pub type Shape {
  pub readonly places: List<Place> = [],
  pub readonly size: Size = 0,
  pub readonly elastic: List<Span> = [],
}
  claim every place in @places { place.end() <= @size }
  // No two fields share a byte.
  claim every later in 0..@places.size {
    every earlier in 0..later { @places[earlier].end() <= @places[later].offset }
  }
  claim every place in @places {
    @holds(place.position, place.format.size()) and place.offset == @offset_of(place.position)
  }
  claim every later, span in @elastic {
    span.end <= @size and every earlier in 0..later { @elastic[earlier].end <= span.end }
  }

pub spec fn Shape.segment_start(self, segment: Int) -> Int {
  if @elastic.get(segment - 1) is some(span) { span.end } else { 0 }
}

pub spec fn Shape.segment_end(self, segment: Int) -> Int {
  if @elastic.get(segment) is some(span) { span.end } else { @size }
}

pub spec fn Shape.offset_of(self, position: Position) -> Int {
  @segment_start(position.segment) + position.offset
}

// Whether a record of this shape has `size` bytes at a position.
pub spec fn Shape.holds(self, position: Position, size: Int) -> Bool {
  0 <= position.segment <= @elastic.size
    and position.offset >= 0
    and @offset_of(position) + size <= @segment_end(position.segment)
}

// Where the next field would go.
pub spec fn Shape.end(self) -> Position {
  Position { segment: @elastic.size, offset: @size - @segment_start(@elastic.size) }
}

// Whether the other shape has all of this one's fields and elastic repeats, before any of its own.
pub spec fn Shape.leads_to(self, other: Shape) -> Bool {
  @places.is_prefix_of(other.places) and @elastic.is_prefix_of(other.elastic)
}

pub fn Shape.new() -> Shape { Shape {} }

pub fn Shape.add_field(edit self, take name: Text, format: read Format) {
  from format

  offset = @size
  spec position = @end()
  @add_filler(format.size())
  @places.push(Place { name, offset, format, position: proof_only(position) })
}

pub fn Shape.add_filler(edit self, size: Size) {
  @size = Size.of(@size + size) else panic("the parser limits a record's size")
}

// Adds filler until there are `size` bytes from `start` on.
pub fn Shape.pad(edit self, start: Size, size: Size) {
  @add_filler(Size.of(start + size - @size) else panic("the parser measured the block"))
}

// Notes that the bytes from `start` on are an elastic repeat's.
pub fn Shape.mark_elastic(edit self, start: Size) { @elastic.push(Span { start, end: @size }) }

// Returns a record's bytes, moved to where another shape of the same layout has them. Groups are
// dropped from the end of a repeat, or added there as spaces.
pub fn Shape.move_to(self, other: Shape, record: [u8]) -> List<u8> {
  claim result.size == other.size
  claim if record.size == @size and other.elastic.size == @elastic.size {
    every position: Position { @has_moved(position, record, other, result) }
  }

  var moved = List<u8>(), at = 0
  for i, span in @elastic {
    invariant at == @segment_start(i) and moved.size == other.segment_start(i)
    invariant every position: Position {
      if position.segment < i { @has_moved(position, record, other, moved) }
    }

    target = other.elastic.get(i) else panic("both shapes have each elastic repeat")
    moved.extend(record.slice(at, span.end) else panic("spans are in order"))
    moved.truncate(target.end)
    moved.grow_to(target.end, space)
    at = span.end
  }

  moved.extend(record.slice(at, record.size) else panic("spans are inside the record"))
  if moved.size != other.size { panic("only elastic repeats change a record's size") }
  moved
}

// Whether `moved` has this shape's byte at a position, or a space if only the other shape has one.
pub spec fn Shape.has_moved(
  self,
  position: Position,
  record: [u8],
  other: Shape,
  moved: [u8],
) -> Bool {
  if not other.holds(position, 1) { return true }

  byte = moved.get(other.offset_of(position)) else return false
  if @holds(position, 1) { record.get(@offset_of(position)) == byte } else { byte == 0x40 }
}

pub fn Shape.read(self, record: [u8]) -> List<Field> {
  require record.size == @size

  claim @reads_as(record, result)

  @places.map(place => Field { name: place.name.bytes, value: place.read(record) })
}

// Whether `fields` has the name and the value of each place, in order.
pub spec fn Shape.reads_as(self, record: [u8], fields: [Field]) -> Bool {
  record.size == @size and fields.size == @places.size and every i, place in @places {
    fields[i].name == place.name.bytes and place.value_in(record) == fields[i].value
  }
}

// Writes each field that `values` names. If that fails, some of them may have been written.
pub fn Shape.write(self, edit record: [u8], values: Map<Text, Value>) fails Problem {
  require record.size == @size

  claim if succeeds {
    every place in @places {
      if values.get(place.name) is some(value) { place.read(record).says(value) }
    }
  }

  claim if succeeds {
    every place in @places { place.is_written(old record, record, values) }
  }

  // It only fails if one of the values is refused.
  claim if fails {
    any place in @places {
      values.get(place.name) is some(value) and not (place.format.bytes_for(value) returns _)
    }
  }

  // A byte only changes if it's in a field that was given a new value.
  claim every at in 0..record.size {
    record[at] == (old record)[at] or any place in @places {
      place.offset <= at < place.end() and place.is_changed(old record, values)
    }
  }

  claim if @places.all(place => not place.is_changed(old record, values)) {
    succeeds and record == old record
  }

  for i, place in @places {
    invariant record.size == @size
    invariant every done in @places[..i] { done.is_written(old record, record, values) }
    invariant every done in @places[..i] {
      if values.get(done.name) is some(value) { done.read(record).says(value) }
    }

    invariant every left in @places[i..] { left.bytes(record) == left.bytes(old record) }

    value = values.get(place.name) else continue
    place.format.write(edit record[place.offset..place.end()], value) catch reason {
      fail :bad_value(BadValue { field: place.name, reason })
    }
  }
}

pub spec fn Place.is_changed(self, record: [u8], values: Map<Text, Value>) -> Bool {
  values.get(@name) is some(value) and @value_in(record) != value
}

// Whether the field reads as `read_after_correction` foretold, or has kept its bytes if it had no
// value.
pub spec fn Place.is_written(self, before: [u8], after: [u8], values: Map<Text, Value>) -> Bool {
  value = values.get(@name) else return @bytes(after) == @bytes(before)
  if not (@value_in(after) is some(found) and found.says(value)) { return false }
  if @value_in(before) is some(current)
      and @format.read_after_correction(current, value) returns foretold {
    @value_in(after) == foretold
  }
}

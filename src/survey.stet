// Follows a layout to cut a record into pieces.

import ./ebcdic { space }
import ./formats { Format, Value }
import ./items { Block, Control, Item, Overlay, Repeat }
import ./pieces { Content, Inspection, Pieces }
import ./shapes { Field, Place, Shape }
import ./walk { groups_for, is_for }

// `scope` has the position in the shape of each field that a Control can refer to.
type Survey {
  record: [u8],
  shape: Shape = Shape.new(),
  scope: List<Size> = [],
  pieces: Pieces = Pieces.new(),
}

// The record has to be one that decodes.
pub fn inspect(root: Block, record: [u8]) -> Inspection {
  var survey = Survey { record }
  survey.block(root, "")
  Inspection { pieces: survey.pieces.list, problems: [] }
}

fn Survey.block(edit self, block: Block, prefix: Str) {
  from block

  outer_scope = @scope.size
  for item in block.items { @item(item, prefix) }
  @scope.truncate(outer_scope)
}

fn Survey.item(edit self, item: Item, prefix: Str) {
  from item

  match item {
    :field(name, format) => @field("{prefix}{name}", format)
    :filler(size) => @skip(size, :filler)
    :repeat(repeat) => @repeat(repeat, prefix)
    :overlay(overlay) => @overlay(overlay, prefix)
  }
}

fn Survey.field(edit self, name: Str, format: read Format) {
  from format

  start = @shape.size
  @scope.push(@shape.places.size)
  @shape.add_field(name, format)
  bytes = @bytes_since(start) else return
  @pieces.add(@shape.size, :answer(Field { name: name.bytes, value: format.read(bytes) }))
}

fn Survey.repeat(edit self, repeat: Repeat, prefix: Str) {
  from repeat

  var used: Size = repeat.slots, is_unsaid = false
  if repeat.count is some(control) {
    count = @value_of(@place_of(control)) else panic("the record decodes")
    used = groups_for(count, repeat.slots) else panic("the record decodes")
    is_unsaid = count is :blank | :refused
  }

  for number in 1..used + 1 { @block(repeat.group, "{prefix}{repeat.name}[{number}].") }
  if repeat.is_elastic { return }

  for number in used + 1..repeat.slots + 1 {
    @spare_slot("{prefix}{repeat.name}[{number}]", repeat.group.size, is_unsaid)
  }
}

fn Survey.spare_slot(edit self, take name: Text, size: Size, is_unsaid: Bool) {
  start = @shape.size
  @shape.add_filler(size)
  bytes = @bytes_since(start) else return
  is_hidden = is_unsaid and bytes.any(byte => byte != space and byte != 0)
  @pieces.add(@shape.size, if is_hidden { :hidden(name) } else { :unused(name) })
}

fn Survey.overlay(edit self, overlay: Overlay, prefix: Str) {
  from overlay

  code = @value_of(@place_of(overlay.type_code)) else panic("the record decodes")
  reading =
    overlay.readings.first_where(reading => is_for(reading, code)) else panic("the record decodes")

  @block(reading.block, "{prefix}{reading.name}.")
  rest = Size.of(overlay.size - reading.block.size) else panic("the parser measured the block")
  @skip(rest, :filler)
}

// Passes over bytes that have no field to list.
fn Survey.skip(edit self, size: Size, take content: Content) {
  start = @shape.size
  @shape.add_filler(size)
  if @bytes_since(start) is not none { @pieces.add(@shape.size, content) }
}

// Returns the bytes that were just passed, or none if the record lacks some of them.
fn Survey.bytes_since(self, start: Size) -> [u8]? { @record.slice(start, @shape.size) }

fn Survey.value_of(self, place: Place) -> Value? {
  if place.end() > @record.size { return none }
  place.read(@record)
}

fn Survey.place_of(self, control: Control) -> read Place {
  position = @scope.get(control) else panic("the parser only refers to a field that's in scope")
  @shape.places.get(position) else panic("a field that's in scope has a place")
}

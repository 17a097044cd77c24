// Follows a layout to find the shape of one record.

import ./formats { Value, Width }
import ./items { Block, Control, Overlay, Reading, Repeat }
import ./problems { Problem }
import ./shapes { Place, Shape }

// `scope` has the position in the shape of each field that a Control can refer to.
type Walk { shape: Shape, scope: List<Size> = [] }

// `value_of` is asked for each count and type code that the shape depends on.
pub fn shape_of(root: Block, value_of: fn(Place) -> Value fails Problem) -> Shape fails Problem {
  var walk = Walk { shape: Shape.new() }
  walk.block(root, "", value_of)
  walk.shape
}

fn Walk.block(edit self, block: Block, prefix: Str, value_of: fn(Place) -> Value fails Problem)
    fails Problem {
  from block

  outer_scope = @scope.size
  for item in block.items {
    match item {
      :field(name, format) => {
        @scope.push(@shape.places.size)
        @shape.add_field("{prefix}{name}", format)
      }
      :filler(size) => @shape.add_filler(size)
      :repeat(repeat) => @repeat(repeat, prefix, value_of)
      :overlay(overlay) => @overlay(overlay, prefix, value_of)
    }
  }

  @scope.truncate(outer_scope)
}

fn Walk.repeat(edit self, repeat: Repeat, prefix: Str, value_of: fn(Place) -> Value fails Problem)
    fails Problem {
  from repeat

  var used: Size = repeat.slots
  if repeat.count is some(control) {
    place = @place_of(control)
    used = groups_for(value_of(place), repeat.slots) else fail :bad_count(place.name)
  }

  start = @shape.size
  for number in 1..=used {
    @block(repeat.group, "{prefix}{repeat.name}[{number}].", value_of)
  }

  if repeat.is_elastic {
    @shape.mark_elastic(start)
  } else {
    @shape.pad(start, repeat.slots * repeat.group.size)
  }
}

// Returns none if the count makes no sense.
fn groups_for(count: Value, slots: Width) -> Size? {
  match count {
    :blank | :refused => 0
    :number(number) if 0 <= number.units <= slots => number.units
    :number(_) | :text(_) | :damaged(_) => none
  }
}

fn Walk.overlay(
  edit self,
  overlay: Overlay,
  prefix: Str,
  value_of: fn(Place) -> Value fails Problem,
) fails Problem {
  from overlay

  place = @place_of(overlay.type_code)
  code = value_of(place)
  reading = overlay.readings.first_where(reading => is_for(reading, code))
    else fail :unknown_code(place.name)

  start = @shape.size
  @block(reading.block, "{prefix}{reading.name}.", value_of)
  @shape.pad(start, overlay.size)
}

// A damaged code could have been any of them, so not even the default reading is for it.
fn is_for(reading: Reading, code: Value) -> Bool {
  if reading.codes.is_empty() { code is not :damaged(_) } else { reading.codes.has(code) }
}

fn Walk.place_of(self, control: Control) -> read Place {
  position = @scope.get(control) else panic("the parser only refers to a field that's in scope")
  @shape.places.get(position) else panic("a field that's in scope has a place")
}

// Finds the count or type code that a repeat or an overlay names, while a layout is being followed.

import ./formats { Format }
import ./items { Control, Item }
import ./samples { Cursor }
import ./shapes { Place, Shape }

// The position in a shape of each field that a Control can refer to.
pub type Scope { pub readonly positions: List<Size> = [] }

pub fn Scope.new() -> Scope { Scope {} }

// Adds a field to the shape, and keeps it in scope until its block ends.
pub fn Scope.add_field(edit self, edit shape: Shape, take name: Text, format: read Format) {
  from format

  @positions.push(shape.places.size)
  shape.add_field(name, format)
}

// Returns what to give `end_block`.
pub fn Scope.start_of_block(self) -> Size { @positions.size }

pub fn Scope.end_block(edit self, start: Size) { @positions.truncate(start) }

pub fn Scope.place_of(self, control: Control, shape: Shape) -> read Place {
  from shape

  position = @positions.get(control) else panic("the parser only refers to a field that's in scope")
  shape.places.get(position) else panic("a field that's in scope has a place")
}

// How far the layout has been followed, once it has given this scope and this shape.
pub spec fn Scope.cursor(self, shape: Shape) -> Cursor {
  Cursor { next: shape.places.size, scope: @positions, position: shape.end() }
}

// Whether this is the scope after an item, given the scope and the shape before it.
pub spec fn Scope.is_past(self, item: Item, before: Scope, shape: Shape) -> Bool {
  @positions
    == if item is :field(_, _) { before.positions + [shape.places.size] } else { before.positions }
}

// Follows a layout to find the shape of one record.

import ./items { Block }
import ./shapes { Shape }

pub fn shape_of(layout: Block) -> Shape {
  var shape = Shape.new()
  for item in layout.items {
    match item {
      :field(name, format) => shape.add_field(name, format)
      :filler(size) => shape.add_filler(size)
    }
  }

  shape
}

// A layout, once its description has been read.

import ./formats { Format, Width }

pub type Item = field(Text, Format) | filler(Width)

// A run of items, and the most bytes that they can take.
pub data Block { items: List<Item>, size: Size }

// Where the fields of one record lie.

import ./formats { Format, Value }

// A named value, which was read from a record or is a correction to one.
pub data Field { name: Text, value: Value }

pub data Place { name: Text, offset: Size, format: read Format }

pub fn Place.end(self) -> Int { @offset + @format.size() }

pub fn Place.read(self, record: [u8]) -> Value {
  require @end() <= record.size

  @format.read(record[@offset..@end()])
}

pub type Shape { pub readonly places: List<Place> = [], pub readonly size: Size = 0 }
  claim every place in @places { place.end() <= @size }
  // No two fields share a byte.
  claim every later in 0..@places.size {
    every earlier in 0..later { @places[earlier].end() <= @places[later].offset }
  }

pub fn Shape.new() -> Shape { Shape {} }

pub fn Shape.add_field(edit self, take name: Text, format: read Format) {
  from format

  offset = @size
  @add_filler(format.size())
  @places.push(Place { name, offset, format })
}

pub fn Shape.add_filler(edit self, size: Size) {
  @size = Size.of(@size + size) else panic("the parser limits a record's size")
}

pub fn Shape.read(self, record: [u8]) -> List<Field> {
  require record.size == @size

  claim result.size == @places.size
  claim every i, place in @places {
    result[i].name == place.name and result[i].value == place.read(record)
  }

  @places.map(place => Field { name: place.name, value: place.read(record) })
}

// What `inspect` makes of a record's bytes.

import ./problems { Problem }
import ./shapes { Field, Shape }

// What a piece is. A `doubtful` field is in a record whose size isn't confirmed, so it's for
// finding the farm and not for totals. `unused` is a slot beyond its count, and `hidden` is one
// that has something in it though its count is blank or refused. Each has the slot's name. An
// overlay is `hidden` too, with its type code's name, if it has something in it though that code is
// blank or refused and its reading is only filler. `unread` is bytes that can't be given a meaning.
// It has the name of the count or type code that's at fault, or none if it's the rest of a record
// whose size isn't confirmed.
pub type Content =
  | answer(Field)
  | doubtful(Field)
  | filler
  | unused(Text)
  | hidden(Text)
  | unread(Text?)

// A run of a record's bytes. Offsets count from 0.
pub data Piece { offset: Size, size: Size, content: Content }

spec fn Piece.end(self) -> Int { @offset + @size }

// Whether the pieces are in order and none is empty, and each of `size` bytes is in exactly one.
pub spec fn covers(pieces: [Piece], size: Int) -> Bool {
  (every i, piece in pieces {
    piece.offset == (if i == 0 { 0 } else { pieces[i - 1].end() })
      and piece.offset < piece.end() <= size
  })
    and size == (if pieces.last() is some(last) { last.end() } else { 0 })
    and every at in 0..size { pieces.count(piece => piece.offset <= at < piece.end()) == 1 }
}

pub spec fn answers_in(pieces: [Piece]) -> [Field] {
  pieces.filter_map(piece => if piece.content is :answer(field) { field } else { none })
}

// The pieces are in byte order, and each of the record's bytes is in just one.
pub data Inspection { pieces: List<Piece>, problems: List<Problem> }

pub spec fn Inspection.blames(self, name: [u8]) -> Bool {
  any problem in @problems { problem.blames(name) }
}

// Whether, read by this shape, `other` only differs from the record in fields that are at fault.
pub spec fn Inspection.is_repair(self, record: [u8], shape: Shape, other: [u8]) -> Bool {
  every place in shape.places {
    @blames(place.name.bytes) or place.value_in(other) == place.value_in(record)
  }
}

// Whether each answer is one of the shape's fields, as the record has it.
pub spec fn Inspection.answers_fit(self, record: [u8], shape: Shape) -> Bool {
  every answer in answers_in(@pieces) {
    any place in shape.places {
      place.name.bytes == answer.name and place.value_in(record) == answer.value
    }
  }
}

// The pieces of a record's first `end` bytes.
pub type Pieces { pub readonly list: List<Piece> = [], pub readonly end: Size = 0 }
  claim covers(@list, @end)

pub fn Pieces.new() -> Pieces { Pieces {} }

// Makes a piece of the bytes up to `end`, if there are any.
pub fn Pieces.add(edit self, end: Size, take content: Content) {
  if end <= @end { return }

  @list.push(Piece { offset: @end, size: end - @end, content })
  @end = end
}

// Makes one piece of those from `first` on.
pub fn Pieces.join(edit self, first: Size, take content: Content) {
  proved require first < @list.size, content is not :answer(_)
  proved require every piece in @list[first..] { piece.content is not :answer(_) }

  claim @end == old @end and answers_in(@list) == answers_in(old @list)

  offset = @list[first].offset
  end = @end
  proof first_pieces_cover(@list, end, first)
  prove answers_in(@list[first..]).is_empty()
  @list.truncate(first)
  @end = offset
  @add(end, content)
}

proof fn first_pieces_cover(pieces: [Piece], size: Int, count: Int) {
  require covers(pieces, size), 0 <= count < pieces.size
  decreases count

  claim covers(pieces[..count], pieces[count].offset)

  if count > 0 { first_pieces_cover(pieces, size, count - 1) }
}

// Returns the pieces that end by `stop`, with each answer made doubtful.
pub fn Pieces.doubted(self, stop: Size) -> Pieces {
  claim result.end <= @end and answers_in(result.list).is_empty()

  var doubted = Pieces.new()
  for piece in @list {
    end = piece.offset + piece.size
    if end > stop { break }
    doubted.add(end, if piece.content is :answer(field) { :doubtful(field) } else { piece.content })
  }

  doubted
}

// Reads and writes fixed-width mainframe census records, for a program in C.

// A panic would end the batch job, so every index and sum has to be proved safe.
must only panic explicitly

import ./src/corrections { Corrections }
import ./src/items { Block }
import ./src/parser
import ./src/problems { Problem, Sizes }
import ./src/shapes { Field, Shape }
import ./src/walk

// A mistake in a layout's description. Lines and columns count from 1.
pub data LayoutError { line: Int, column: Int, message: Text }

// A layout never changes, so one serves any number of records and threads.
pub type Layout { root: Block }

// Reads a layout's description.
export fn Layout.parse(description: Str) -> Layout fails LayoutError {
  root = parser.parse(description) catch e {
    fail LayoutError { line: e.line, column: e.column, message: e.message }
  }

  Layout { root }
}

// Returns one record's values, in the order of their bytes.
export fn Layout.decode(self, record: [u8]) -> List<Field> fails Problem {
  @measure(record).read(record)
}

// Returns the record with its corrections, or fails if any of them is refused. A field that isn't
// named, or is given the value that it has, keeps its bytes. So does filler.
export fn Layout.encode(self, record: [u8], corrections: [Field]) -> List<u8> fails Problem {
  shape = @measure(record)
  var corrected = copy record
  Corrections(corrections).apply(shape, edit corrected)
  corrected
}

fn Layout.measure(self, record: [u8]) -> Shape fails Problem {
  claim if succeeds { result.size == record.size }

  shape = walk.shape_of(@root)
  if shape.size != record.size {
    fail :wrong_size(Sizes { needed: shape.size, given: record.size })
  }

  shape
}

// Why a record couldn't be read or written.

pub data Sizes { needed: Int, given: Int }

pub type Problem = wrong_size(Sizes)

// Says what went wrong, in a line for the job's log.
export fn Problem.message(self) -> Text {
  match self {
    :wrong_size(sizes) => "the record has {sizes.given} bytes, but needs {sizes.needed}"
  }
}

// How large a record and its parts can be.

// This is the longest ordinary record that a mainframe file can have.
export const max_record_size = 32_760

pub type Width = Int where 1 <= it <= max_record_size

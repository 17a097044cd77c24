// Reads and writes fixed-width mainframe census records, for a program in C.

must only panic explicitly

import ./src/numbers

pub type Number = numbers.Number

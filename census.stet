// Reads and writes fixed-width mainframe census records, for a program in C.

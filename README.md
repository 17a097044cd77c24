# Old Farm Census Records

A library for C that reads and writes fixed-width mainframe census records from a layout
description. SPEC.md has the brief, and NOTES.md the rules.

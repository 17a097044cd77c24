# Reviews

## 2027-01-07, at 4584c75
**No bug found.**

### What I tried
All of it was through the C interface, with callers that aren't committed.
- A model in Python, on about 50,000 made-up layouts with every kind of field, mark, repeat and
  overlay, and with keywords as names. It compared `decode`, `encode` and `repair` byte for byte, and
  `inspect` piece for piece on a million records that it had damaged, cut or lengthened at random. I
  wrote it after reading the code, so the two could share a misreading. They only differed on BC in
  code page 273, which is an overline in Python, and a macron here and in iconv.
- Examples from each of the binary ticket's cases, README.md's damaged farm, two records joined
  together, and about 50 odd or mistaken layouts.
- The largest inputs: 32,760 fields, 16,380 overlays or `up to`s, and 200 MB given as one record. No
  call took half a second. With 100,000 codes in each of 5,000 groups, `encode` took 1.6 s.
- Two million rounds of good and bad calls, with no growth in memory and no report from
  AddressSanitizer. Also 49 levels of slots and overlays on a 2 MiB stack, results used after their
  thread ended, null lists, and a bad `kind` inside `census_TRY`.

### For the owner to decide
Each of these is as README.md or NOTES.md says, so none is a bug. But each can put a wrong figure in a
total, or lose one, with no warning. The likeliest to matter come first. Bytes are in hex.

1. **A refusal that's keyed at the right of a zoned field reads as a number.** With
   `workers: zoned 99 refused "X"`, "X " (E7 40) is refused, but " X" (40 E7) is 7 workers. The library
   expects numbers to be keyed at the right, so refusals may be too, and a field has only one mark.
   Should a quoted mark match with its spaces on either side?
2. **An unanswered binary field of low values reads as zero** (open question 1 in NOTES.md). With
   `n: binary 9  repeat c 2 slots counted by n { ha: binary 9(4) }`, 00 00 01 2C 00 41 has n = 0, and
   `inspect` calls both filled slots unused. A packed count of low values would be blank, and its slots
   hidden. Do any files leave binary fields that way?
3. **A real answer that has its mark's bytes reads as refused.** That's -1 in
   `binary S9(4) refused all hex "FF"`, 5 (5C) in `packed S9 refused all "*"`, and -9 (D9) in
   `zoned S9 refused "R"`. The first is the easiest to fall into, since examples/farm.layout has that
   mark on signed packed fields, where it's safe. Should such a layout be a mistake?
4. **A quoted number with a comma isn't caught as a number.** `packed 9(9) refused "9,999"` and
   `zoned 9(5)V99 refused "999,99"` both parse, and a refusal that was keyed as 9999 or 999.99 then
   reads as an answer. Should a comma count as a point does, given that code page 273 is German?
5. **`decode` leaves out filled slots under a blank or refused count.** Only `inspect` shows them, as
   hidden, and it misses a slot whose binary number is 0 or 64 (open question 2). With
   `n: zoned 9  repeat c 2 slots counted by n { ha: binary 9(4) }`, 40 00 40 00 41 has c[1] unused and
   c[2] hidden. Should `decode` warn?
6. **Correcting an `up to`'s count to blank deletes its groups.** With
   `n: zoned 9  repeat c up to 3 counted by n { ha: packed 9 }  z: packed 9`, n=blank turns F2 5F 6F 7F
   into 40 7F. Should that be refused while there are groups?
7. **`otherwise` reads the bytes of a farm that gave no type.** With
   `k: text 1  overlay by k { crop when "C" { ha: packed 9 } other otherwise { head: packed 9 } }`,
   40 7F has other.head = 7. Should a blank or refused code need a reading that names it?
8. **A count or a type code that's wrong but usable turns leftovers into answers,** whether it was
   keyed so or given to `repair`. With `n: zoned 9  repeat c 2 slots counted by n { ha: packed 9 }`,
   repairing F1 5F 6F to n=2 makes the leftover 6F an answer. The bytes can't show that it's wrong.

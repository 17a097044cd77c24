# Reviews

## 2027-01-07, at 4584c75
**No bug found.**

### What I tried
All of it was through the C interface, with callers that aren't committed.
- A model in Python, on about 50,000 made-up layouts with every kind of field, mark, repeat and
  overlay, and with keywords as names. It compared `decode`, `encode` and `repair` byte for byte, and
  `inspect` piece for piece on a million records that it had damaged, cut or lengthened at random. I
  wrote it after reading the code, so the two could share a misreading. They only differed on BC in
  code page 273, which is an overline in Python, and a macron here and in iconv.
- Examples from each of the binary ticket's cases, README.md's damaged farm, two records joined
  together, and about 50 odd or mistaken layouts.
- The largest inputs: 32,760 fields, 16,380 overlays or `up to`s, and 200 MB given as one record. No
  call took half a second. With 100,000 codes in each of 5,000 groups, `encode` took 1.6 s.
- Two million rounds of good and bad calls, with no growth in memory and no report from
  AddressSanitizer. Also 49 levels of slots and overlays on a 2 MiB stack, results used after their
  thread ended, null lists, and a bad `kind` inside `census_TRY`.

### For the owner to decide
Each of these is as README.md or NOTES.md says, so none is a bug. But each can put a wrong figure in a
total, or lose one, with no warning. The likeliest to matter come first. Bytes are in hex.

1. **A refusal that's keyed at the right of a zoned field reads as a number.** With
   `workers: zoned 99 refused "X"`, "X " (E7 40) is refused, but " X" (40 E7) is 7 workers. The library
   expects numbers to be keyed at the right, so refusals may be too, and a field has only one mark.
   Should a quoted mark match with its spaces on either side?
2. **An unanswered binary field of low values reads as zero** (open question 1 in NOTES.md). With
   `n: binary 9  repeat c 2 slots counted by n { ha: binary 9(4) }`, 00 00 01 2C 00 41 has n = 0, and
   `inspect` calls both filled slots unused. A packed count of low values would be blank, and its slots
   hidden. Do any files leave binary fields that way?
3. **A real answer that has its mark's bytes reads as refused.** That's -1 in
   `binary S9(4) refused all hex "FF"`, 5 (5C) in `packed S9 refused all "*"`, and -9 (D9) in
   `zoned S9 refused "R"`. The first is the easiest to fall into, since examples/farm.layout has that
   mark on signed packed fields, where it's safe. Should such a layout be a mistake?
4. **A quoted number with a comma isn't caught as a number.** `packed 9(9) refused "9,999"` and
   `zoned 9(5)V99 refused "999,99"` both parse, and a refusal that was keyed as 9999 or 999.99 then
   reads as an answer. Should a comma count as a point does, given that code page 273 is German?
5. **`decode` leaves out filled slots under a blank or refused count.** Only `inspect` shows them, as
   hidden, and it misses a slot whose binary number is 0 or 64 (open question 2). With
   `n: zoned 9  repeat c 2 slots counted by n { ha: binary 9(4) }`, 40 00 40 00 41 has c[1] unused and
   c[2] hidden. Should `decode` warn?
6. **Correcting an `up to`'s count to blank deletes its groups.** With
   `n: zoned 9  repeat c up to 3 counted by n { ha: packed 9 }  z: packed 9`, n=blank turns F2 5F 6F 7F
   into 40 7F. Should that be refused while there are groups?
7. **`otherwise` reads the bytes of a farm that gave no type.** With
   `k: text 1  overlay by k { crop when "C" { ha: packed 9 } other otherwise { head: packed 9 } }`,
   40 7F has other.head = 7. Should a blank or refused code need a reading that names it?
8. **A count or a type code that's wrong but usable turns leftovers into answers,** whether it was
   keyed so or given to `repair`. With `n: zoned 9  repeat c 2 slots counted by n { ha: packed 9 }`,
   repairing F1 5F 6F to n=2 makes the leftover 6F an answer. The bytes can't show that it's wrong.

## 2027-01-07, at 315a1b0
**No bug found.**

### What I tried
I looked where the review above didn't. All of it was through the C interface of a release build, with
hosts/c/farm.c or with callers that aren't committed.
- Corrections on top of corrections: 50 in a row on each of 4,000 made-up layouts, often changing
  counts and type codes. I kept each farm as plain answers, with no model of its bytes, and it always
  decoded to those. The corrections' order, trailing zeros and making them twice never mattered.
  Leaving out a field that they added was always refused.
- A batch job's process: eight threads on one layout, also under Helgrind and Memcheck, 50,000 short
  threads, a million results freed by another thread, `fork` while busy, and a coroutine's stack. No
  answer changed, and memory stayed under 6 MB. A million example farms took 13 s to decode, encode,
  repair and inspect.
- Running out of memory inside `census_TRY`, at each allocation in turn and at 2,288 heap limits. The
  next call always worked. A stopped call only leaks if it has no heap, as census_rt.h says.
- The example layout and record cut at every length, in read-only memory beside unreadable pages.
- About 70 layouts with slips of typing or encoding, such as `"#"` as a mark, Latin-1 comments, UTF-16,
  COBOL's full stops and a second mark. Each was read as README.md says, or reported.
- `census_Number_to_text` and `census_Number_parse` on two million numbers, and 27 odd spellings.
- The small caller piped into itself, on a full disk, on a folder, and built as C99, static and with
  link-time optimization.

### For the owner to decide
These are as README.md or NOTES.md says too, so none is a bug. They follow on from the eight above, and
the likeliest to matter come first. Bytes are in hex.

9. **A letter that's keyed as a zoned number's last digit reads as a number.** In `zoned S9(3)`, "10O"
   with the letter O (F1 F0 D6) is -106, and in `zoned 9(3)`, "10S" (F1 F0 E2) is 102. The first can't
   be told from a real -106. But the second has the sign E, as S to Z all do, and a mainframe doesn't
   normally write that sign. Should it be damaged in a zoned field?
10. **`otherwise` takes a type code that was miskeyed.** With
    `k: text 1  overlay by k { crop when "C" { ha: packed 9 } other otherwise { head: packed 9 } }`, a
    small "c" (83 7F) has other.head = 7, and `inspect` finds no problem. So does " C" in a `text 2`.
    Without `otherwise`, both would be reported. Should README.md advise listing every code?
11. **README.md's reading for a farm that gave no type hides its figures from `inspect` too.** With the
    layout there that has `unsaid when blank, refused { filler 1 }`, 40 7F is a blank kind and a piece
    of filler, so nothing points to the 7. Slots under a blank count would be hidden. Should filled
    bytes under a blank or refused type code be shown that way?
12. **Slots that `encode` withdrew look like slots that were lost.** With
    `n: zoned 9 refused 9  repeat c 2 slots counted by n { ha: packed 9 }`, correcting F2 5F 6F to
    n=refused gives F9 5F 6F. `inspect` then calls both slots hidden, which invites a `repair` that
    brings them back. After a change of type code, the hidden bytes can even be the old reading's.
    Should `encode` blank those slots?
13. **A wrong guess at an `up to`'s count can make `repair` overwrite a crop.** Take
    `n: zoned 9  repeat a up to 3 counted by n { ha: packed 9 }  m: zoned 9
    repeat b up to 3 counted by m { head: packed 9 }` and E7 5F 6F F1 7F, whose n should be 2.
    Repairing it to n=1 is refused for m, and README.md says to correct such a field in the same call.
    But n=1 m=2 gives F1 5F F2 F1 7F, which decodes and has lost the second crop's 6F. Should README.md
    say to doubt the first count before correcting the second?
14. **Characters in a packed or signed binary field can read as a large number.** With
    `packed S9(5) refused "*"`, a star at the right (40 40 5C) is 40405, much as in 1. In
    `binary S9(4)`, the characters "00" (F0 F0) are -3856. Both are valid numbers, so only a real file
    can show whether that happens.

# Notes

## Open questions about the spec
- **How do the old files mark a refusal?** SPEC.md doesn't say, so the layout gives each field's
  mark, such as all nines. A field with no mark is never read as refused, and can't be set to it.
- **What does a layout look like?** A COBOL copybook says neither which type code picks which
  reading nor what a refusal looks like, so layouts have a small language of their own, which keeps
  COBOL's pictures.
- **Does a blank or refused count mean "no groups"?** We take it so. The count itself still reads as
  blank or refused, and never as zero.
- **Which EBCDIC?** Code page 037, unless the layout names another.

## Rules that must always hold
1. A blank, a refusal and a zero are never mistaken for each other, when read or when written.
2. A record that I write back unchanged has exactly the bytes it came with, filler and sign digits
   included.
3. A correction reads back as the value that I gave, or it's refused. It's never clipped or rounded.
4. A correction changes no other answer and no filler, apart from the groups or the reading that a
   corrected count or type code removes.
5. Leftover bytes never turn into answers: not an unused crop slot, and not a crop's bytes read as
   livestock.
6. A damaged record or a mistaken layout is reported. It's never guessed at, and never crashes the
   batch job.

# Notes

## Open questions
- **Who counts the erases?** The simulated chip does, beside its cells, and the store reports the
  chip's counts. A count that was kept in the cells couldn't be exact after arbitrary power cuts:
  a cut can always fall between an erase and the write that records it. A port to a real chip
  would have to settle for an estimate.
- **May a counter have patch slots too?** The spec gives counters tally bits, which can only count
  up, at one bit for each step. Here a counter also has patch slots, so that a reset at midnight
  or a jump of 5,000 steps doesn't cost an erase.

## Rules that must always hold
1. No write needs a zero to become a one without an erase.
2. An update that the power interrupts reads as exactly the old value or the new one, and every
   other field reads as it did before.
3. An update that was reported as saved is never lost.
4. A field that used up its room gets priority in the next layout.
5. A block is erased only when it must be, and never while it holds a record's current page.
6. The erase counts are the erases that really began, whatever power cuts there were.

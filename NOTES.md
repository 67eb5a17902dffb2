# Notes

## Open questions
- **Who counts the erases?** The simulated chip does, beside its cells, and the store reports the
  chip's counts. A count that was kept in the cells couldn't be exact after arbitrary power cuts:
  a cut can always fall between an erase and the write that records it. A port to a real chip
  would have to settle for an estimate.
- **May a counter have patch slots too?** The spec gives counters tally bits, which can only count
  up, at one bit for each step. Here a counter also has patch slots, so that a reset at midnight
  or a jump of 5,000 steps doesn't cost an erase. Priority then goes by the counter's whole room,
  so one that ran out of slots can gain bytes and still lose a slot to its tally.
- **Should damage that no power cut made be noticed?** The spec only speaks of power cuts, so there's
  no checksum. One stray one in a current header looks like a cut, and the record silently goes
  back to an older page, or vanishes if it has none. Telling the two apart needs a new format.
- **Should idle records move to even out wear?** They don't, so on a full chip one busy record wears
  out two blocks while the rest stay new. Moving them would spread that, at the cost of erases that
  no update needs.
- **May `get` and `show` write?** They never do. So after a kill or a failed disk they can print an
  update that was never reported as saved, and that a power loss would still undo. The next edit
  makes it last. If they did that themselves, they'd need the right to write the image.
- **Must a long script fit in memory?** Its changes are held until the last line has been accepted.
  That's under 100 bytes a line for a small record, but up to two blocks for each rewrite: 4,000
  lines took 254 MB with a record that fills a 64 KB block. Checking the script in one pass and
  saving it in a second would bound that, and double the computing.

## Rules that must always hold
1. No write needs a zero to become a one without an erase.
2. An update that the power interrupts reads as exactly the old value or the new one, and every
   other field reads as it did before.
3. An update that was reported as saved is never lost.
4. A field that used up its room gets priority in the next layout.
5. A block is erased only when it must be, and never while it holds a record's current page.
6. The erase counts are the erases that really began, whatever power cuts there were.

## Other rules
- A field has used up its room if an update didn't fit in it, or if all its slots and tally bits are
  used. Such fields are served first. The others share the rest, about half by their latest use.
- A counter runs from 0 to 4,294,967,295, and an `add` that would pass that is refused. A rise of up
  to 33 goes in the tally and any other change in a patch slot, or in the other if that one is full.
- A new field is 0, off or #000000. Setting a field to the value that it has flips no bits.
- A record's fields are fixed when it's created, and a record can't be removed.
- A name is 1 to 255 ASCII letters, digits, dashes or underscores.
- A chip has 2 to 4,096 blocks of 64 to 65,536 bytes. Each record takes one block, and one block
  always stays a spare. `format` never overwrites a file.
- A rewrite takes the least worn spare that needs no erase, or else the least worn spare. A record
  is never moved just to even out wear.
- An erase that the power interrupts counts as an erase.
- Each line of a script is its own update, so a cut keeps the lines before it. If any line is
  refused, none is saved, but lines after a cut aren't looked at. Blank lines and those that begin
  with # are skipped.
- A command that exits with 2 because the disk failed may still have saved its update.
- Runs on the same image take turns.
- A header that has too many zeros for its seal, or an impossible layout, makes the image unusable,
  with exit code 2. Other damage reads as edits, as a different header or as a torn page.
- Two whole pages with the same record and generation are such damage, even if a later one exists.
- A page at generation 2^56 can be read and edited in place. An update that would rewrite it exits
  with 2, and saves nothing.
- An erase count stops at 2^56 too. A command that would pass that exits with 2, and saves nothing.

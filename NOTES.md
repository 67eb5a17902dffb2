# Notes

## Open questions
- Do the bounds on rewrites have to hold for the very smallest pages too? Four to six counters that
  take turns, in spells of up to 20 adds and blocks of up to 256 bytes, can look as if they were edited
  at random. A few such runs then take over a quarter more rewrites than if chance were ignored. Five
  counters in 152 bytes, with 20,000 adds of 1 in spells of 20, take 867 and not 118, though in 151
  bytes they take 938 either way. Ignoring chance among so few fields breaks the bound on random edits,
  so that one was kept. One busy field among others that are edited at random can also take up to half
  as many again on a nearly full page.

## Rules that must always hold
1. No write needs a zero to become a one without an erase.
2. An update that the power interrupts reads as exactly the old value or the new one, and every
   other field reads as it did before.
3. An update that was reported as saved is never lost.
4. A field that used up its room gets priority in the next layout.
5. A block is erased only when it must be, and never while it holds a record's current page.
6. The erase counts are the erases that really began, whatever power cuts there were.
7. An interrupted `alter`, `remove` or `reset` reads as exactly the old record or the finished
   result, and every other record reads as before.
8. A removed record or a dropped field never comes back, nor do its values, whatever edits, erases
   and power cuts follow.
9. After any history, a chip of N blocks can hold N − 1 records, and keep editing them all.
10. After a `reset` that succeeds, each of its fields reads as zero, and a counter counts on from
    there.
11. A `reset` keeps its record's field names, kinds and order, and the value of every field that
    wasn't reset, in any record.
12. A script that exits with 0 has saved all its edits, and a stopped one never misstates what it
    saved.
13. Old images open with the same values, and can be edited.

## Other rules
The owner has decided these six:
- The simulated chip counts the erases, beside its cells, since no count in the cells could be exact.
- A counter has patch slots as well as a tally, and its priority goes by its whole room.
- There's no checksum.
- Idle records stay put, even if that wears the blocks unevenly.
- `get` and `show` never write.
- A script is held in memory until its last line has been accepted.

The rest:
- A field has used up its room if an update didn't fit in it, or if all its slots and tally bits are
  used. Such fields are served first. The others share the rest, about half by their latest use.
- But where four or more fields of one kind look equally busy, and edited in random order, their shares
  are pooled and split evenly, still after priority. Such a counter's tally also gets the bytes that
  make no whole slot. Runs like that should take at most twice the rewrites of the first layout.
- A counter runs from 0 to 4,294,967,295, and an `add` that would pass that is refused. A rise of up
  to 33 goes in the tally and any other change in a patch slot, or in the other if that one is full.
- A new field is 0, off or #000000. Setting a field to the value that it has flips no bits.
- An `alter` whose names, kinds, order and values all end as they were flips no bits, even if it
  dropped a field and added it again. Any other is one rewrite.
- In an `alter`, every field gets its minimum room, and then the staying fields that had used up
  theirs are served first. If they can't all keep what they had, they share the loss in proportion.
  A new field counts as idle, with the room that `create` would have given it.
- A `reset` ignores the fields that are at zero already. If that leaves one, it's the same as a
  `set` of that field. If it leaves more, it's one rewrite, even if they all have room, since a cut
  between two patches would break rule 7. A field whose zero wouldn't have fitted counts as used up.
- If several of a `reset`'s names are at fault, its message gives the first.
- `remove` writes a tombstone, which is a page with no fields, to a spare. The tombstone's own block
  is a spare again once every older page with that name has been erased.
- A name that's created again counts its rewrites on from the last page with that name that's still
  on the chip, tombstones included, or from 0 if there's none.
- A name is 1 to 255 ASCII letters, digits, dashes or underscores. A name that begins with a dash
  counts as new, and is refused, even if the same `alter` has just dropped or renamed it. A bad
  record's name on `create`'s command line exits with 2, and any other bad name with 1.
- A chip has 2 to 4,096 blocks of 64 to 65,536 bytes. Each record takes one block, and one block
  always stays a spare. `format` never overwrites a file.
- A rewrite takes the least worn spare that needs no erase, or else the least worn spare.
- An erase that the power interrupts counts as an erase.
- Each line of a script is its own update, so a cut keeps the lines before it. If any line is
  refused, none is saved, but lines after a cut aren't looked at. Blank lines and those that begin
  with # are skipped.
- A signal stops a script at the next line that changes the chip, so if only comments or edits that
  change nothing are left, it exits with 0. A second signal doesn't hurry it, and one that was ignored
  at startup, as under nohup, stays ignored.
- If the disk fails after a script's last change is saved, the last line is named, and it exits with 2.
  If it fails while an earlier run's work is being made durable, line 1 is named.
- A command that exits with 2 because the disk failed may still have saved its update.
- Runs on the same image take turns.
- A header that has too many zeros for its seal, or an impossible layout, makes the image unusable,
  with exit code 2. Other damage reads as edits, as a different header or as a torn page.
- Two whole pages with the same record and generation are such damage, even if a later one exists.
- A page at generation 2^56 can be read and edited in place. An update that would rewrite it exits
  with 2, and saves nothing. So does removing it, or creating a name whose tombstone is at 2^56.
- A forged page with two fields of one name can be read, edited and removed. `alter` exits with 2.
  That name means the first of them, but a `reset` that names no field resets both.
- An erase count stops at 2^56 too. A command that would pass that exits with 2, and saves nothing.

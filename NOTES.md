# Notes

## Rules that must always hold
1. No write needs a zero to become a one without an erase.
2. An update that the power interrupts reads as exactly the old record or the finished result, and
   every other field and record reads as it did before.
3. An update that was reported as saved is never lost. A script that exits with 0 has saved all its
   edits, and a stopped one never misstates what it saved.
4. A field that used up its room gets priority in the next layout.
5. A block is erased only when it must be, and never while it holds a record's current page.
6. The erase counts are the erases that really began, whatever power cuts there were.
7. A removed record or a dropped field never comes back, nor do its values, whatever edits, erases
   and power cuts follow.
8. After any history, a chip of N blocks can hold N − 1 records, and keep editing them all.
9. After a `reset` that succeeds, each of its fields reads as zero, and a counter counts on from
   there. Every `reset` keeps its record's field names, kinds and order, and the value of every field
   that wasn't reset, in any record.
10. An image that any earlier version wrote opens with the same values, and can be edited.

## Other rules

### Values and names
- A counter runs from 0 to 4,294,967,295, and an `add` that would pass that is refused.
- A name is 1 to 255 ASCII letters, digits, dashes or underscores. A name that begins with a dash
  counts as new, and is refused, even if the same `alter` has just dropped or renamed it.
- A bad record's name on `create`'s command line exits with 2, and any other bad name with 1.
- If several of a `reset`'s names are at fault, its message gives the first.

### What an edit writes
- A counter's rise of up to 33 goes in its tally and any other change in a patch slot, or in the other
  if that one is full.
- An `alter` changes nothing if the names, kinds, order and values all end as they were, even if it
  dropped a field and added it again. Any other is one rewrite.
- A `reset` ignores the fields that are at zero already. If that leaves one, it's the same as a `set`
  of that field. Any more take a rewrite, since a cut between two patches would break rule 2.
- `remove` writes a tombstone to a spare. That block is a spare again once every older page with the
  record's name has been erased.
- A name that's created again counts its rewrites on from the last page with that name that's still
  on the chip, tombstones included, or from 0 if there's none.

### Room in a new page
- Once the fields that used up their room are served, the others share the rest, about half by their
  latest use.
- Where four or more fields of one kind look equally busy, and edited in random order, their shares
  are pooled and split evenly, still after priority.
- When a `set`, an `add` or a `reset` rewrites the page, such a counter's tally also gets the spare
  bytes of its room, which make no whole slot. An `alter` doesn't give them.
- In an `alter`, every field gets its minimum room first. If the staying fields that had used up theirs
  can't then all keep it, they share the loss in proportion. A new field counts as idle, with the room
  that `create` would have given it.
- In a `reset`, a field whose zero wouldn't have fitted counts as having used up its room.

### Scripts
- Blank lines and those that begin with # are skipped. Lines after a power cut aren't looked at.
- A signal stops a script at the next line that changes the chip, so if only comments or edits that
  change nothing are left, it exits with 0. A second signal doesn't hurry it, and one that was ignored
  at startup, as under nohup, stays ignored.
- If the disk fails after a script's last change is saved, the last line is named, and it exits with 2.
  If it fails while an earlier run's work is being made durable, line 1 is named.

### Damaged and forged images
- A header that has too many zeros for its seal, or an impossible layout, makes the image unusable,
  with exit code 2. So do two whole pages with the same record and generation, even if a later one
  exists. Other damage reads as edits, as a different header or as a torn page.
- A forged page at generation 2^56 can be read and edited in place. An update that would rewrite it
  exits with 2, and saves nothing. So does removing it, or creating a name whose tombstone is at 2^56.
- A forged page with two fields of one name can be read, edited and removed. `alter` exits with 2.
  That name means the first of them, but a `reset` that names no field resets both.
- An erase count stops at 2^56 too. A command that would pass that exits with 2, and saves nothing.

# flashrec

A record store for simulated flash, which saves small edits without erasing. A record has counters,
flags and colors, and fills one page. A counter counts by clearing tally bits, and any other edit
goes in a reserved patch slot. When a field runs out of room, the page is rewritten through a spare
block, and its space is divided again by how it was used. The chip is kept in one image file.

## Using it
Build it with `stet build -o flashrec`, and then:

    $ ./flashrec format watch.img
    $ ./flashrec create watch.img face steps:counter dark:flag accent:color
    $ ./flashrec add watch.img face steps 12
    $ ./flashrec set watch.img face accent ff8800
    $ ./flashrec set watch.img face accent 0044cc --cut-after 9
    flashrec: the power was cut
    $ ./flashrec show watch.img
    face steps 12
    face dark off
    face accent #ff8800
    erases: 0 (0 0 0 0 0 0 0 0)

Twenty thousand color changes cost ten erases, and the color ends up with most of the page:

    $ seq -f 'set face accent %06g' 20000 | ./flashrec run watch.img
    $ ./flashrec layout watch.img
    face: block 1, rewritten 17 times
      steps (counter): 214 B, 0/760 tally bits, 0/28 slots
      dark (flag): 7 B, 0/56 slots
      accent (color): 3809 B, 590/1218 slots

| Command | What it does |
|-|-|
| `format IMAGE` | Makes a blank chip, with `--blocks` (8) of `--block-size` (4096) bytes. It never overwrites a file |
| `create IMAGE RECORD NAME:KIND...` | Adds a record. A kind is `counter`, `flag` or `color` |
| `alter IMAGE RECORD CHANGE...` | Changes a record's fields, by `add:NAME:KIND`, `drop:NAME` and `rename:OLD:NEW` |
| `remove IMAGE RECORD` | Removes a record. Its space and its name can be used again |
| `get IMAGE RECORD FIELD` | Prints a value |
| `set IMAGE RECORD FIELD VALUE` | Sets a counter to a number, a flag to `on` or `off`, or a color to six hex digits |
| `add IMAGE RECORD FIELD [AMOUNT]` | Adds to a counter, by default 1 |
| `reset IMAGE RECORD [FIELD...]` | Puts the named fields back to 0, off or #000000, or all of the record's if none is named |
| `run IMAGE` | Carries out `create`, `alter`, `remove`, `set`, `add` and `reset` lines from standard input, written without IMAGE |
| `show IMAGE` | Prints every value, and the erase counts in total and for each block |
| `layout IMAGE` | Prints each field's room, and how much of it is used |

An `alter`'s changes apply from left to right, and together are one update. A new field goes last, at
zero, and the fields that stay keep their kinds, values and order:

    $ ./flashrec alter watch.img face drop:dark rename:accent:tint add:hands:color

A `reset` is one update too, however many fields it changes:

    $ ./flashrec reset watch.img face steps tint

A new name can't begin with a dash. If an older image has such a name, use it in a script, or put `--`
before the record's name and after any options. `alter` can rename such a field:

    $ ./flashrec add old.img -- face -h 12
    $ ./flashrec reset old.img -- face --
    $ ./flashrec alter old.img face rename:-h:hours

Each line of a script is its own update, so a power cut keeps the lines before it. If any line is
refused, none is saved.

Every line of a script has to end with LF or CR LF, and may have no other CR, even if it's a comment.
One UTF-8 byte order mark at the start is skipped.

`create`, `alter`, `remove`, `set`, `add`, `reset` and `run` take `--cut-after N`, which cuts the
power once N bits have flipped, even in the middle of a write or an erase. `--seed` picks which of
that operation's bits they are.

The exit code is 0 when the work is saved, 1 for a request that's refused, 2 for a wrong command line
or a file that can't be used, standard output included, and 3 for a power cut. Commands on the same
image take turns.

If a disk failure, SIGINT, SIGTERM or SIGHUP stops `run` while it saves, it says "stopped at line N".
Every line before N is saved, and none after it.
- After a signal, line N isn't saved, so `tail -n +N` gives the rest of the script. `run` ends by that
  signal, or exits with 0 if every line was saved. Before saving begins, a signal just ends it.
- After a disk failure, line N may be saved or not, so look at its record before you go on.

## Limits
- **Damage that no power cut made can go unnoticed, and bring back old data.** There's no checksum.
  One stray bit in a header can look like a power cut, and the record then silently goes back to an
  older page, or vanishes if it has none. That can bring back old values, a dropped field or a
  removed record. A stray bit elsewhere in a page can read as an edit.
- Removing or dropping doesn't wipe anything. The old bytes stay in the image until their block is
  erased for another page.
- A command that exits with 2 because the disk failed may still have saved its update.
- A chip has 2 to 4,096 blocks of 64 to 65,536 bytes.
- A chip of N blocks holds N − 1 records, and each has to fit in one block. A record needs 17 bytes,
  plus 16 for each counter, 11 for each flag and 14 for each color, plus the length of every name.
- A `reset` that changes two or more fields rewrites the page, so that a cut can't leave it half
  done. That can cost an erase, even if every field has room.
- Idle records never move, so on a full chip one busy record wears out two blocks while the rest
  stay new.
- The simulated chip counts the erases. A real chip could only keep an estimate.
- Priority goes by a counter's whole room, so one that ran out of patch slots can gain bytes and
  still lose a slot to its tally.
- Random edits of equally busy fields of one kind should take at most twice the rewrites of keeping
  the first layout, but priority comes first. Each field that fills up has to gain a slot, which on a
  nearly full page leaves others a slot short. So 20,000 edits of 25 colors in 512 bytes take about
  2,000 rewrites, where the first layout would take 1,200.
- A layout goes by just the last page's use, so uneven use can be taken for chance. That should add at
  most a quarter to the rewrites of fields that are edited in turn or in spells, of one busy field, or
  of a watch's year of saves. The bounds needn't hold for nearly full or very small pages:
  - On a nearly full page, uneven random use can take twice the rewrites, and one busy field among
    others that are edited at random can take half as many again.
  - Four to six counters that take turns, in spells of up to 20 adds and blocks of up to 256 bytes,
    can take up to ten times as many at a few block sizes.
- `get` and `show` never write. After a kill or a failed disk they can print an update that was never
  reported as saved, and that a power loss would still undo. The next edit makes it last.
- A script that's cut short just after a newline looks whole, and is carried out.
- A kill or a real power loss can't name the line at which it stopped a script.
- A script is held in memory until it ends. That's up to two blocks for each page that it writes:
  4,000 lines took 254 MB with a record that fills a 64 KB block.
- Many resets need much memory, even for a small record, since each can write a page. With 64 KB
  blocks, a script with 5,000 resets of four fields took 340 MB.
- Slow syncs slow a long script, and other commands wait for it. The 20,000 color changes above make
  40,000 syncs, so they take two minutes at 3 ms each.
- Copying over an image during a save can give false values, with no warning.
- Help that can't be written exits with 101.

## What's proved
These rules are about the simulated chip in memory, and not the image file. They hold after any
number of power cuts, where a cut leaves each bit as it was or as it was going to be. They don't
cover other damage (see Limits), or a command that's stopped by a check at run time (see below).

**Edits**
- `set` and `add` give the named field its new value, and `get` reads it.
- `reset` leaves each of its fields at zero, and `add` counts on from there.
- `set`, `add` and `reset` keep the record's field names, kinds and order, and every other value.
- `create` makes a record with the declared fields, all at zero.
- `alter` leaves just the fields that its changes give. Those that stay keep their kinds, values and
  order, and new ones are zero.
- `remove` leaves no such record.
- No edit changes another record.
- A record appears only by a `create` of its name, and a field only by a `create` or an `alter` that
  names it. So nothing that was removed or dropped comes back.
- `create` and `alter` never bring in a name that begins with a dash.
- A `set`, a `reset` or an `alter` that would change nothing flips no bits.

**Power cuts**
- An edit that's cut leaves the record as it was, with all its old values. A `create` that's cut
  leaves no record.
- Whether an edit finishes or is cut, the chip can be read when the power is back, and gives the
  same records and values.
- A page that was written in full reads back. One whose header was left half written or half erased
  is never taken for whole.
- A record is read from its newest whole page, unless that page says that it was removed. Finding
  those pages writes nothing, and no bytes on the chip can make that search crash.

**Refusals**
- A refused edit flips no bits.
- While the power stays on, a valid edit is carried out, even on a full chip. The only exceptions
  are two kinds of forged page, which NOTES.md describes.
- `reset` is refused just when the record or a named field is missing, or a field is named twice.
- `create` is refused for lack of a block only when a chip of N blocks has N − 1 records.

**Erases**
- No write needs a zero to become a one.
- A `set`, an `add` or a `reset` erases nothing if it changes just one field, and the change fits in
  a blank patch slot or in the counter's tally. Any other edit erases at most once.
- A block is erased only if no spare can take the new page as it is. So none is erased while the
  chip has a blank block.
- A block is never erased while it holds a record's current page.
- A rewrite takes the least worn spare that needs no erase, or else the least worn spare. The
  record's old block becomes a spare, and its count of rewrites rises by one.
- An erase adds one to its block's count once it has begun, and nothing else changes a count.

**Room**

A field has used up its room if an update didn't fit in it, or if all its patch slots and tally bits
are used. Priority is proved in bytes, so a counter may still end up with fewer slots.
- When a `set`, an `add` or a `reset` rewrites the page, a field that used up its room loses no
  bytes. It gains at least a slot's worth, unless no field that had room left can spare that much.
- In an `alter` it gains in the same way. It may also lose bytes, but only once all the fields that
  hadn't used up their room are at their minimum.
- Every field of a new page has at least one patch slot.

## What's only tested
- That the image file holds the chip's bits and erase counts, and so that a saved update is never
  lost. The tests include kills, power losses and disk failures of the real machine, edits that
  follow a command that failed, and several runs at once. Just the order of the steps is proved: an
  edit succeeds only after a save, and a save syncs each change that it's given before the next.
- That a stopped script has saved just what it says, at any signal or disk failure. Two parts are
  proved: a save that returns has synced the changes that it counts, and the line that's named is the
  one that such a count falls in. Noting where each line's changes begin is only tested.
- The command line, scripts, exit codes, and what `show` and `layout` print. That includes
  `--cut-after` cutting at the right bit, and a refused script saving none of its lines.
- Turning text into values, declarations and changes, and values back into text.
- That the bytes are in the format that saved images have.
- That the rest of a page's space, and a counter's split between tally and slots, follow the use,
  and that wear is spread over time. So is the number of rewrites that a run of edits takes.

## What's checked at run time
That a new layout exactly fills its page, and that indexes and numbers are in range. A failed check
stops the command before it saves anything. It isn't proved that these checks always pass.

## How it's built
src/store.stet is the place to start. It rests on page.stet, field.stet and area.stet for edits in
place, layout.stet and usage.stet for resizing, and header.stet and seal.stet for a page's header.
chance.stet says when differences in use are only chance, and shouldn't be followed.
plan.stet works out an alter's fields. A removal writes a page with no fields, called a tombstone, and
label.stet says which of those aren't spares yet, because they still hide an older page.
chip.stet and power.stet are the simulated flash, and image.stet keeps it in a file.
script.stet runs a script, and progress.stet and interrupts.stet let its save stop at a named line.
census.stet defines the terms of the claims about a restart.

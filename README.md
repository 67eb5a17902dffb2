# flashrec

flashrec stores small values that change often, such as a watch face's step counts, flags and colors,
on a simulated flash chip. It erases the chip as seldom as it can, and an edit that a power cut
interrupts reads as exactly the old value or the new one. You can cut the power at any bit, and then
see the values and the erase counts. The chip is kept in one file, which is called its *image*.

## Why a small edit is costly
A write to flash can only turn ones into zeros. The only way to turn a zero back into a one is to erase
the whole *block* that it's in, which usually has thousands of bytes. Erases are slow, and each one
wears the block. So overwriting a step count in the ordinary way would cost an erase almost every time.

flashrec leaves blank room for later edits instead. A *record* is a named group of *fields*, and each
field is a counter, a flag or a color. A record is stored as a *page*, which fills one block and gives
each field some room. A counter counts up by clearing the bits of its *tally*. Any other change is
written to one of the field's blank *patch slots*.

When a field runs out of room, the page is *rewritten* to a free block, which is called a *spare*, and
that may take an erase. The new page's room is divided by how the old page was used, and the fields
that ran out are served first.

## Trying it
You need the Stet toolchain. Build the program from the top of this project:

    $ stet build -o flashrec

Then make a chip, give it a record, and edit two of its fields:

    $ ./flashrec format watch.img
    $ ./flashrec create watch.img face steps:counter dark:flag accent:color
    $ ./flashrec add watch.img face steps 12
    $ ./flashrec set watch.img face accent ff8800

Now cut the power after nine bits of the next edit. The color keeps its old value, and none of the
eight blocks has been erased:

    $ ./flashrec set watch.img face accent 0044cc --cut-after 9
    flashrec: the power was cut
    $ ./flashrec show watch.img
    face steps 12
    face dark off
    face accent #ff8800
    erases: 0 (0 0 0 0 0 0 0 0)

`run` takes a script with an edit on each line. Twenty thousand color changes cost ten erases, and the
color ends up with most of the page:

    $ seq -f 'set face accent %06g' 20000 | ./flashrec run watch.img
    $ ./flashrec layout watch.img
    face: block 1, rewritten 17 times
      steps (counter): 214 B, 0/760 tally bits, 0/28 slots
      dark (flag): 7 B, 0/56 slots
      accent (color): 3809 B, 590/1218 slots

You can also change which fields a record has, and put values back to zero:

    $ ./flashrec alter watch.img face drop:dark rename:accent:tint add:hands:color
    $ ./flashrec reset watch.img face steps
    $ ./flashrec show watch.img
    face steps 0
    face tint #020000
    face hands #000000
    erases: 11 (2 2 2 1 1 1 1 1)

## Commands
| Command | What it does |
|-|-|
| `format IMAGE` | Makes a blank chip, with `--blocks` (8) of `--block-size` (4096) bytes. It never overwrites a file |
| `create IMAGE RECORD NAME:KIND...` | Adds a record. A kind is `counter`, `flag` or `color` |
| `alter IMAGE RECORD CHANGE...` | Changes a record's fields, by `add:NAME:KIND`, `drop:NAME` and `rename:OLD:NEW` |
| `remove IMAGE RECORD` | Removes a record. Its space and its name can be used again |
| `get IMAGE RECORD FIELD` | Prints a value |
| `set IMAGE RECORD FIELD VALUE` | Sets a counter to a number, a flag to `on` or `off`, or a color to six hex digits |
| `add IMAGE RECORD FIELD [AMOUNT]` | Adds to a counter, by default 1 |
| `reset IMAGE RECORD [FIELD...]` | Puts the named fields back to zero, or all of the record's if none is named |
| `run IMAGE` | Carries out `create`, `alter`, `remove`, `set`, `add` and `reset` lines from standard input, written without IMAGE |
| `show IMAGE` | Prints every value, and the erase counts in total and for each block |
| `layout IMAGE` | Prints each field's room, and how much of it is used |

A new field starts at zero, which is 0, off or #000000. An `alter`'s changes apply from left to right.
A field that it adds goes last, and those that stay keep their kinds, values and order. An `alter` or a
`reset` is one update, however many fields it changes.

Each line of a script is its own update, so a power cut keeps the lines before it. If any line is
refused, none is saved. Every line has to end with LF or CR LF, and may have no other CR, even if it's
a comment. One UTF-8 byte order mark at the start is skipped.

`create`, `alter`, `remove`, `set`, `add`, `reset` and `run` take `--cut-after N`, which cuts the
power once N bits have flipped, even in the middle of a write or an erase. `--seed` picks which of
that operation's bits they are.

The exit code is 0 when the work is saved, 1 for a request that's refused, 2 for a wrong command line
or a file that can't be used, standard output included, and 3 for a power cut. Commands on the same
image take turns.

### If a script is stopped
If a disk failure, SIGINT, SIGTERM or SIGHUP stops `run` while it saves, it says "stopped at line N".
Every line before N is saved, and none after it.
- After a signal, line N isn't saved, so `tail -n +N` gives the rest of the script. `run` ends by that
  signal, or exits with 0 if every line was saved. Before saving begins, a signal just ends it.
- After a disk failure, line N may be saved or not, so look at its record before you go on.

### If an old image has a name that begins with a dash
A new name can't begin with a dash, but earlier versions allowed it. Use such a name in a script, or
put `--` before the record's name and after any options. `alter` can rename such a field. These lines
aren't part of the example above, and only work on an old image with fields named `-h` and `--`:

    ./flashrec add old.img -- face -h 12
    ./flashrec reset old.img -- face --
    ./flashrec alter old.img face rename:-h:hours

## Limits

### Data can be lost or wrong
- **Damage that no power cut made can go unnoticed, and bring back old data.** There's no checksum.
  One stray bit in a page's header can look like a power cut, and the record then silently goes back to
  an older page, or vanishes if it has none. That can bring back old values, a dropped field or a
  removed record. A stray bit elsewhere in a page can read as an edit.
- Damage that is noticed, even in an old page, makes the whole image unusable. No command repairs it.
- Copying over an image during a save can give false values, with no warning.
- A script that's cut short just after a newline looks whole, and is carried out.
- A kill or a real power loss can't name the line at which it stopped a script.
- A command that exits with 2 because the disk failed may still have saved its update.
- `get` and `show` never write. After a kill or a failed disk they can print an update that was never
  reported as saved, and that a power loss would still undo. The next edit makes it last.

### What a chip holds
- A chip has 2 to 4,096 blocks of 64 to 65,536 bytes.
- A chip of N blocks holds N − 1 records, since one block always stays a spare.
- Each record has to fit in one block. It needs 17 bytes, plus 16 for each counter, 11 for each flag
  and 14 for each color, plus the length of every name.
- Removing or dropping doesn't wipe anything. The old bytes stay in the image until their block is
  erased for another page.

### Erases and wear
- A `reset` that changes two or more fields rewrites the page, so that a cut can't leave it half
  done. That can cost an erase, even if every field has room.
- Idle records never move, so on a full chip one busy record wears out two blocks while the rest
  stay new.
- The simulated chip counts the erases, apart from its blocks. A real chip could only keep an estimate.
- Priority for room goes by a counter's whole room, so one that ran out of patch slots can gain bytes
  and still lose a slot to its tally.
- Random edits of equally busy fields of one kind should take at most twice the rewrites of keeping
  the first layout, but priority comes first. Each field that fills up has to gain a slot, which on a
  nearly full page leaves others a slot short. So 20,000 edits of 25 colors in 512 bytes take about
  2,000 rewrites, where the first layout would take 1,200.
- A layout goes by just the last page's use, so uneven use can be taken for chance, and get an even
  split. That should add at most a quarter to the rewrites of fields that are edited in turn or in
  spells, of one busy field, or of a watch's year of saves.
- Those bounds on rewrites needn't hold for nearly full or very small pages. On a nearly full page,
  taking uneven use for chance can double the rewrites, and one busy field among others that are edited
  at random can take half as many again. Four to six counters that take turns, in spells of up to 20
  adds and blocks of up to 256 bytes, can take up to ten times as many at a few block sizes.

### Memory and time
- A script is held in memory until its last line has been accepted. That's up to two blocks for each
  page that it writes: 4,000 lines took 254 MB with a record that fills a 64 KB block.
- Many resets need much memory, even for a small record, since each can write a page. With 64 KB
  blocks, a script with 5,000 resets of four fields took 340 MB.
- Each change is synced to the disk, so slow syncs slow a long script, and other commands wait for it.
  The 20,000 color changes above make 40,000 syncs, which take two minutes at 3 ms each.

### Output
- If the text of `--help` can't be written, the program exits with 101.

## What's proved
`stet prove --thorough` proves the rules below for every input, from the claims in the source.
They're about the simulated chip in memory, and not the image file. They hold after any
number of power cuts, where a cut leaves each bit as it was or as it was going to be. They don't
cover other damage (see Limits), or a command that's stopped by a check at run time (see below).

**Edits**
- `set` and `add` give the named field its new value, and `get` reads it.
- `reset` leaves each of its fields at zero, and `add` counts on from there.
- `set`, `add` and `reset` keep the record's field names, kinds and order, and every other value.
- `create` makes a record with the declared fields, all at zero.
- `alter` leaves just the fields that its changes give. Those that stay keep their kinds, values and
  order, and new ones are zero.
- `remove` leaves no such record.
- No edit changes another record.
- A record appears only by a `create` of its name, and a field only by a `create` or an `alter` that
  names it. So nothing that was removed or dropped comes back.
- `create` and `alter` never bring in a name that begins with a dash.
- A `set`, a `reset` or an `alter` that would change nothing flips no bits.

**Power cuts**
- An edit that's cut leaves the record as it was, with all its old values. A `create` that's cut
  leaves no record.
- Whether an edit finishes or is cut, the chip can be read when the power is back, and gives the
  same records and values.
- A page that was written in full reads back. One whose header was left half written or half erased
  is never taken for whole.
- A record is read from its newest whole page, unless that page says that it was removed. Finding
  those pages writes nothing, and no bytes on the chip can make that search crash.

**Refusals**
- A refused edit flips no bits.
- While the power stays on, a valid edit is carried out, even on a full chip. The only exceptions
  are two kinds of forged page, which NOTES.md describes.
- `reset` is refused just when the record or a named field is missing, or a field is named twice.
- `create` is refused for lack of a block only when a chip of N blocks has N − 1 records.

**Erases**
- No write needs a zero to become a one.
- A `set`, an `add` or a `reset` erases nothing if it changes just one field, and the change fits in
  a blank patch slot or in the counter's tally. Any other edit erases at most once.
- A block is erased only if no spare can take the new page as it is. So none is erased while the
  chip has a blank block.
- A block is never erased while it holds a record's current page.
- A rewrite takes the least worn spare that needs no erase, or else the least worn spare. The
  record's old block becomes a spare, and its count of rewrites rises by one.
- An erase adds one to its block's count once it has begun, and nothing else changes a count.

**Room**

A field has used up its room if an update didn't fit in it, or if all its patch slots and tally bits
are used. Priority is proved in bytes, so a counter may still end up with fewer slots.
- When a `set`, an `add` or a `reset` rewrites the page, a field that used up its room loses no
  bytes. It gains at least a slot's worth, unless no field that had room left can spare that much.
- In an `alter` it gains in the same way. It may also lose bytes, but only once all the fields that
  hadn't used up their room are at their minimum.
- Every field of a new page has at least one patch slot.

## What's only tested
`stet test --thorough --scripts` tries the following on many cases, but they aren't proved.
- The image file holds the chip's bits and erase counts, and so a saved update is never lost. The
  tests include kills, power losses and disk failures of the real machine, edits that follow a command
  that failed, and several runs at once. Just the order of the steps is proved: an edit succeeds only
  after a save, and a save syncs each change that it's given before the next.
- A stopped script has saved just what it says, at any signal or disk failure. Two parts are proved: a
  save that returns has synced the changes that it counts, and such a count is turned into the line
  that it falls in. Noting where each line's changes begin is only tested.
- The command line, scripts, exit codes, `show` and `layout` work as described above. For example,
  `--cut-after` cuts at the right bit, and a refused script saves none of its lines.
- Text is turned into the right values, declarations and changes, and values back into text.
- The bytes are in the format that saved images have.
- The rest of a page's space, and a counter's split between tally and slots, follow the use.
- Wear is spread over time, and a run of edits stays within the bounds on rewrites that Limits gives.

## What's checked at run time
The program checks that each new layout exactly fills its page, and that indexes and numbers are in
range. A failed check stops the command before it saves anything. It isn't proved that these checks
always pass.

## How it's built
NOTES.md has the rules that must always hold. The code is in src/, and store.stet is the place to start.

| Files | Their job |
|-|-|
| main.stet, report.stet | They read the command line, and print the answers and messages |
| saving.stet, job.stet | They open an image, carry out an edit or a script, and save it |
| script.stet, progress.stet, interrupts.stet | They run a script, and let its save stop at a named line |
| commands.stet, plan.stet | They turn names and text into edits, and work out an `alter`'s fields |
| store.stet | It finds each record's page, and rewrites it to a spare |
| label.stet | A removal writes a page with no fields, called a *tombstone*. This says which of those aren't spares yet, because they still hide an older page |
| page.stet, field.stet, area.stet | They put a page together, and edit it in place |
| header.stet, seal.stet | They write a page's header, and tell a whole one from a torn one |
| usage.stet, chance.stet | They see how each field was used, and which differences are only chance |
| layout.stet, tally.stet | They divide a page among its fields, and a counter's room between tally and slots |
| chip.stet, power.stet, image.stet | They simulate the flash and its power, and keep it in a file |
| census.stet | It defines the terms of the claims about a restart |

A module's tests are beside it, and wear.tests counts the rewrites of long runs. main.tests and
src/end_to_end/ run the whole program on a simulated machine, and the scripts in test/ run the built one.

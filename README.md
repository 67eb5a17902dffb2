# flashrec

A record store for simulated flash, which saves small edits without erasing. A record has counters,
flags and colors, and fills one page. A counter counts by clearing tally bits, and any other edit
goes in a reserved patch slot. When a field runs out of room, the page is rewritten through a spare
block, and its space is divided again by how it was used. The chip is kept in one image file.

## Using it
Build it with `stet build -o flashrec`, and then:

    $ ./flashrec format watch.img
    $ ./flashrec create watch.img face steps:counter dark:flag accent:color
    $ ./flashrec add watch.img face steps 12
    $ ./flashrec set watch.img face accent ff8800
    $ ./flashrec set watch.img face accent 0044cc --cut-after 9
    flashrec: the power was cut
    $ ./flashrec show watch.img
    face steps 12
    face dark off
    face accent #ff8800
    erases: 0 (0 0 0 0 0 0 0 0)

Twenty thousand color changes cost ten erases, and the color ends up with most of the page:

    $ seq -f 'set face accent %06g' 20000 | ./flashrec run watch.img
    $ ./flashrec layout watch.img
    face: block 1, rewritten 17 times
      steps (counter): 214 B, 0/760 tally bits, 0/28 slots
      dark (flag): 7 B, 0/56 slots
      accent (color): 3809 B, 590/1218 slots

| Command | What it does |
|-|-|
| `format IMAGE` | Makes a blank chip, with `--blocks` (8) of `--block-size` (4096) bytes |
| `create IMAGE RECORD NAME:KIND...` | Adds a record. A kind is `counter`, `flag` or `color` |
| `get IMAGE RECORD FIELD` | Prints a value |
| `set IMAGE RECORD FIELD VALUE` | Sets a counter to a number, a flag to `on` or `off`, or a color to six hex digits |
| `add IMAGE RECORD FIELD [AMOUNT]` | Adds to a counter, by default 1 |
| `run IMAGE` | Carries out `create`, `set` and `add` lines from standard input, written without IMAGE |
| `show IMAGE` | Prints every value, and the erase counts in total and for each block |
| `layout IMAGE` | Prints each field's room, and how much of it is used |

`create`, `set`, `add` and `run` take `--cut-after N`, which cuts the power once N bits have flipped,
even in the middle of a write or an erase. `--seed` picks which of that operation's bits they are.

The exit code is 0 when the work is saved, 1 for a request that's refused, 2 for a wrong command line
or a file that can't be used, standard output included, and 3 for a power cut.

## What's proved
These are about the simulated chip, where a cut leaves each bit as it was or as it was going to be.
They hold after any number of cuts.

- No write needs a zero to become a one.
- An update that finishes gives its field the new value, and one that the power interrupts leaves
  the old value. Every other field of every record keeps its own. `set`, `add` and `get` are proved
  to do this for the record and field that they name.
- That's also what is read once the power is back. However an update or a create ends, the cells
  that it leaves can be mounted, and give the same pages and values that the store held.
- Mounting takes each record's whole page with the highest generation. It writes nothing, and no
  bytes in the cells can make it panic.
- A page that's written in full reads back, header and all. One whose header an interrupted write or
  erase left with extra ones is never taken for whole.
- A record that moves keeps its name and its fields' names, kinds and values. Its generation rises
  by one, and its old block becomes a spare.
- In that new page, a field that used up its room has lost no bytes. It gains at least a slot's
  worth, unless every field with room left ends up within that much of its minimum.
- Every field of a new page has at least one patch slot.
- A new record has the declared fields, all at zero, and a create that's cut leaves no record.
- A valid request is carried out unless the power fails, and one that's refused flips no bits. The
  one exception is a forged page that's at the last generation, which can't be rewritten.
- An update that fits in a blank slot or in its counter's tally erases nothing, and any other
  erases at most once. A block is erased only if no spare can take the new page as it is, and never
  while it holds a current page. The least worn spare is taken, of those that need no erase if any.
- An erase adds one to its block's count once it has begun, and nothing else changes a count.
- A command that edits only succeeds after a save, which syncs each change that it's given before
  the next.

## What's only tested
The proofs stop at the chip in memory, and at values as numbers.

- That the image file holds the chip's cells and erase counts, and so that a saved update is never
  lost. The tests include kills, power losses and disk failures of the real machine, edits that
  follow a command that failed, and several runs at once.
- The command line, scripts, exit codes, what `show` and `layout` print, and turning text into
  values and declarations and back.
- That the bytes are in the format that saved images have, that the rest of a layout and a
  counter's split between tally and slots follow the use, and that wear is spread over time.

## What's checked at run time
That a new layout exactly fills its page, and the ranges of indexes and numbers. A failed check
stops the command before it saves anything. The proofs about an edit cover those that aren't stopped.

## How it's built
src/store.stet is the place to start. It rests on page.stet, field.stet and area.stet for edits in
place, layout.stet and usage.stet for resizing, and header.stet and seal.stet for a page's header.
chip.stet and power.stet are the simulated flash, and image.stet keeps it in a file.
census.stet defines the terms of the claims about a restart.

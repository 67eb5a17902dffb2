# flashrec

A record store for simulated flash, which saves small edits without erasing. A record has counters,
flags and colors, and fills one page. A counter counts by clearing tally bits, and any other edit
goes in a reserved patch slot. When a field runs out of room, the page is rewritten through a spare
block, and its space is divided again by how it was used. The chip is kept in one image file.

## Using it
Build it with `stet build -o flashrec`, and then:

    $ ./flashrec format watch.img
    $ ./flashrec create watch.img face steps:counter dark:flag accent:color
    $ ./flashrec add watch.img face steps 12
    $ ./flashrec set watch.img face accent ff8800
    $ ./flashrec set watch.img face accent 0044cc --cut-after 9
    flashrec: the power was cut
    $ ./flashrec show watch.img
    face steps 12
    face dark off
    face accent #ff8800
    erases: 0 (0 0 0 0 0 0 0 0)

Twenty thousand color changes cost ten erases, and the color ends up with most of the page:

    $ seq -f 'set face accent %06g' 20000 | ./flashrec run watch.img
    $ ./flashrec layout watch.img
    face: block 1, rewritten 17 times
      steps (counter): 214 B, 0/760 tally bits, 0/28 slots
      dark (flag): 7 B, 0/56 slots
      accent (color): 3809 B, 590/1218 slots

| Command | What it does |
|-|-|
| `format IMAGE` | Makes a blank chip, with `--blocks` (8) of `--block-size` (4096) bytes |
| `create IMAGE RECORD NAME:KIND...` | Adds a record. A kind is `counter`, `flag` or `color` |
| `get IMAGE RECORD FIELD` | Prints a value |
| `set IMAGE RECORD FIELD VALUE` | Sets a counter to a number, a flag to `on` or `off`, or a color to six hex digits |
| `add IMAGE RECORD FIELD [AMOUNT]` | Adds to a counter, by default 1 |
| `run IMAGE` | Carries out `create`, `set` and `add` lines from standard input, written without IMAGE |
| `show IMAGE` | Prints every value, and the erase counts in total and for each block |
| `layout IMAGE` | Prints each field's room, and how much of it is used |

`create`, `set`, `add` and `run` take `--cut-after N`, which cuts the power once N bits have flipped,
even in the middle of a write or an erase. `--seed` picks which of that operation's bits they are.

The exit code is 0 when the work is saved, 1 for a request that's refused, 2 for a wrong command line
or a file that can't be used, and 3 for a power cut.

## What's proved
- No write needs a zero to become a one.
- An update that finishes gives its field the new value, and one that the power interrupts leaves
  the old value. The record's other fields keep theirs, and other records aren't touched. This is
  about the page that the store holds as current. Finding that page after a restart is only tested.
- A page header that an interrupted write or erase left with extra ones is never taken for whole.
- A field that used up its room never loses any in the next layout. It gains at least a slot's
  worth, unless every field with room left is already within that much of its minimum.
- An update that fits in a blank slot or in its counter's tally erases nothing. A block is erased
  only if no spare can take the new page as it is, and never while it holds a current page.
- An erase adds one to its block's count once it has begun, and a write adds nothing.

## What's only tested
- Values and erase counts after a restart: with a cut at every bit of edits, erases and rewrites,
  and against a plain model through thousands of random cuts.
- That a header reads back, that the rest of a layout follows the use, and that wear is spread.
- The commands and the image file, including kills, power losses and disk failures of the real
  machine, and several runs at once.

That a layout exactly fills its page, and that a store has a spare, are checked at run time.

## How it's built
src/store.stet is the place to start. It rests on page.stet, field.stet and area.stet for edits in
place, layout.stet and usage.stet for resizing, and header.stet and seal.stet for a page's header.
chip.stet and power.stet are the simulated flash, and image.stet keeps it in a file.

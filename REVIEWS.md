# Reviews

## 2027-01-07, at cd09c57 (after `reset`)
**No bug found.**

### What was tried
- 400,000 random commands and scripts on chips of 2 to 6 small blocks, 61,000 of them cut, against a
  separate model and a separate reader of the image. Values, exit codes and printed erase counts
  agreed. No zero became a one without a counted erase, refusals and edits that changed nothing left
  the file as it was, and each cut that began no erase had flipped exactly `--cut-after` bits.
- 13,000 scripts on records from one field to a full 64 KB block, many with stray zeros: no panic.
- 200 real kills, and 400 runs at once: no lost step, and no half-done reset.
- An image that's cut short, reached through links, piped into `run`, or written by the program from
  before `reset`. An edit whose image was replaced while it waited for its turn exits with 2.
- Numbers at and past their limits, odd names and bytes, CR LF, and closed standard streams.
- Full chips of 4,096 blocks, and scripts of up to 300,000 lines. The slowest took 24 s.
- Not tried: a real power loss or disk failure, and so the known gap in `get` and `show` after one.

### For the owner to decide
None of these breaks a rule as it's written, but each could hurt a user.

1. **A nightly `reset` costs about an erase a night, where the `set`s that it replaces can cost
   none.** On the default chip, `create f s:counter g:flag c:color l:counter`, and then 365 times
   `add f s 9000`, `add f l 10`, `set f g on` and `reset f s l g`, cost 358 erases. With three `set`s
   in place of the `reset`, they cost 0. With 400 small adds a day, it was 358 against 91. That's the
   price of never leaving a reset half done, and README.md warns of it. But it's the ticket's main
   use, and SPEC.md says "erasing only when it must".
2. **One stray bit can silently undo a reset, or lock every record.** There's no checksum, as was
   decided. After 9,412 steps and a reset of steps and a flag, flipping one bit gave these:
   - A one in the new page's header: `show` prints 9412 again, and exits with 0.
   - A zero in the new page's tally: `show` prints 1073 steps, and exits with 0.
   - A zero in the header of the *old* page, which is no longer needed: the whole image is refused,
     with exit code 2, and no command repairs it.
3. **A script that's cut short can reset more than it named.** A last line needs no newline, so
   `printf 'reset face steps goal\n' | head -c 10 | flashrec run w.img` resets all of `face`, its
   colors too, and exits with 0. In the same way, `set face steps 9412` can be saved as 94.
4. **A name may look like an option.** On the command line, such a name needs `--` before it, which
   README.md doesn't say. Without that, `add w.img face -h` prints help, saves nothing and exits with
   0, and `reset w.img face --`, meant for a field named `--`, resets every field.
5. **A script of resets needs much memory, even for a small record.** With 64 KB blocks, 40,000 lines
   with 10,000 resets of the four-field record above took 633 MB. That's within README.md's bound,
   though its example suggests that it takes a large record.
6. **A full chip wears unevenly,** as was decided. With seven records on eight blocks, 100,000 color
   changes gave erase counts of 38 0 0 0 0 0 0 37.

## 2027-01-07, at 9cbdd59 (where the first review didn't look)
**No bug found.**

### What was tried
- 41,000 images that a real power loss could leave, made by tearing the built program's traced writes
  in 480 scripts. Each read as some number of its script's first lines, with every erase counted.
  Each that had a record could be edited again.
- 15,800 runs with one system call made to fail, or met by Ctrl-C: each read, write, sync and lock in
  turn. No line was half done, and no run exited with 0 unless all was saved.
- A `format` that fails or is killed: it leaves a whole image or none.
- Erase counts for 2 to 200 fields, edited in turn, in bursts and at random (see 1 below), and wear
  after 20,000 creates and removes, which was even.
- An image that's replaced or overwritten during a save (see 3), and `show` piped into 4,500 `set`s.
- Odd paths and devices, `--cut-after` and `--seed` at their limits, a year of resets that name 4,500
  fields (8 s), and an `alter` of 400,000 changes (0.1 s).
- Not tried: failing hardware itself, or a user who lacks permission for the image or its folder.

### For the owner to decide
None of these breaks a rule as it's written. The first review's six are still open.

1. **On a crowded page, resizing can cost 16 times the rewrites of never resizing.** On the default
   chip, create colors `c0` to `c99`, and give a random one a new value 20,000 times. Each starts with
   8 slots. Though all are as busy, 36 end with one slot and one with 48, and it costs 941 erases.
   Six seeds gave 866 to 952 rewrites. That's NOTES.md's "about half by their latest use", but it
   works against SPEC.md's aim of saving erases, and README.md doesn't warn of it. Roomy pages are
   fine, and so are fields that are edited in turn. The last column is from a model, on the same edits.

   | Block size | Fields | Rewrites | If the first layout were kept |
   |-|-|-|-|
   | 4,096 | 50 colors | 35 | 30 |
   | 4,096 | 100 colors | 948 | 59 |
   | 4,096 | 80 counters, with adds of 1 to 100 | 912 | 73 |
   | 1,024 | 30 colors | 1,170 | 242 |
   | 256 | 10 colors | 2,245 | 1,317 |
2. **A script that's stopped while it saves keeps some lines, and doesn't say how many.** 100 lines
   of `add f s`, with the 42nd write failing, printed "the disk is full", exited with 2 and left 40.
   Running the script again gave 140. Ctrl-C does the same. Only a simulated cut names its line.
3. **Copying a backup over an image while a script saves gives false values, with no warning.** The
   backup had `f s 500` and `f c #000000`, and `s` had since been dropped. `cp backup w.img` during
   1,000 `set`s of `c`, with syncs slowed, left `f s 855648818` and `f c #ffffff`, which neither ever
   had. `run` and `show` both exited with 0. With `mv`, the backup is intact and `run` exits with 2.
4. **A long script takes minutes on a disk that's slow to sync.** README.md's 20,000 color changes
   make 40,005 syncs. They took 1.5 s here, and 133 s with 3 ms added to each. A `get` waits all that
   time, and advises "end the run that has it", which leads to 2.
5. **A script's byte order mark or line ends can mislead.** With a byte order mark, a good first line
   is refused with "expected set RECORD FIELD VALUE, …". With CR alone for line ends, a script that
   begins with a comment saves nothing, and exits with 0.

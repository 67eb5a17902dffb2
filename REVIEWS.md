# Reviews

## 2027-01-07, at cd09c57 (after `reset`)
**No bug found.**

### What was tried
- 400,000 random commands and scripts on chips of 2 to 6 small blocks, 61,000 of them cut, against a
  separate model and a separate reader of the image. Values, exit codes and printed erase counts
  agreed. No zero became a one without a counted erase, refusals and edits that changed nothing left
  the file as it was, and each cut that began no erase had flipped exactly `--cut-after` bits.
- 13,000 scripts on records from one field to a full 64 KB block, many with stray zeros: no panic.
- 200 real kills, and 400 runs at once: no lost step, and no half-done reset.
- An image that's cut short, reached through links, piped into `run`, or written by the program from
  before `reset`. An edit whose image was replaced while it waited for its turn exits with 2.
- Numbers at and past their limits, odd names and bytes, CR LF, and closed standard streams.
- Full chips of 4,096 blocks, and scripts of up to 300,000 lines. The slowest took 24 s.
- Not tried: a real power loss or disk failure, and so the known gap in `get` and `show` after one.

### For the owner to decide
None of these breaks a rule as it's written, but each could hurt a user.

1. **A nightly `reset` costs about an erase a night, where the `set`s that it replaces can cost
   none.** On the default chip, `create f s:counter g:flag c:color l:counter`, and then 365 times
   `add f s 9000`, `add f l 10`, `set f g on` and `reset f s l g`, cost 358 erases. With three `set`s
   in place of the `reset`, they cost 0. With 400 small adds a day, it was 358 against 91. That's the
   price of never leaving a reset half done, and README.md warns of it. But it's the ticket's main
   use, and SPEC.md says "erasing only when it must".
2. **One stray bit can silently undo a reset, or lock every record.** There's no checksum, as was
   decided. After 9,412 steps and a reset of steps and a flag, flipping one bit gave these:
   - A one in the new page's header: `show` prints 9412 again, and exits with 0.
   - A zero in the new page's tally: `show` prints 1073 steps, and exits with 0.
   - A zero in the header of the *old* page, which is no longer needed: the whole image is refused,
     with exit code 2, and no command repairs it.
3. **A script that's cut short can reset more than it named.** A last line needs no newline, so
   `printf 'reset face steps goal\n' | head -c 10 | flashrec run w.img` resets all of `face`, its
   colors too, and exits with 0. In the same way, `set face steps 9412` can be saved as 94.
4. **A name may look like an option.** On the command line, such a name needs `--` before it, which
   README.md doesn't say. Without that, `add w.img face -h` prints help, saves nothing and exits with
   0, and `reset w.img face --`, meant for a field named `--`, resets every field.
5. **A script of resets needs much memory, even for a small record.** With 64 KB blocks, 40,000 lines
   with 10,000 resets of the four-field record above took 633 MB. That's within README.md's bound,
   though its example suggests that it takes a large record.
6. **A full chip wears unevenly,** as was decided. With seven records on eight blocks, 100,000 color
   changes gave erase counts of 38 0 0 0 0 0 0 37.

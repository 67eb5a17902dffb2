# flashrec

A record store for simulated flash, which saves small edits without erasing. See SPEC.md.

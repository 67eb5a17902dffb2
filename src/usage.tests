import ./chip { Chip }

// It has 160 tally bits and four patch slots.
pub const steps = Field { kind: :counter, base: 0, at: 0, split: 20, end: 37 }

pub fn after_setting(values: [u32]) -> List<u8> {
  var chip = Chip.blank(1, 64)
  for value in values { expect steps.update(edit chip, 0, value) }
  chip.cells(0)
}

test "a counter's steps can be read back from its room" {
  cells = after_setting([1, 11, 511, 513, 0])
  expect counter_steps(steps, cells) == [1, 10, 2, 500, -513]
  expect observe(steps, cells, overflowed: false) == Usage {
    kind: :counter,
    room: 37,
    used: 10,
    is_used_up: false,
    activity: Activity { edits: 5, bits: 79, squares: 2283 },
  }
}

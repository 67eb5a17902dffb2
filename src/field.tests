import ./power { Power }

// It has 40 tally bits and two patch slots.
const steps = Field { kind: :counter, base: 100, at: 0, split: 5, end: 14 }

// Sets the counter, and returns how much of its tally and how many of its slots are then used.
fn set_steps(edit chip: Chip, value: u32) -> (Int, Int)? {
  fits = steps.can_take(chip.cells(0), value)
  expect steps.update(edit chip, 0, value) == fits
  if not fits { return none }
  expect steps.value(chip.cells(0)) == value
  (steps.tally().used(chip.cells(0)), steps.patches().used(chip.cells(0)))
}

test "small steps go in the tally, and jumps and resets in patch slots" {
  var chip = Chip.blank(1, 64)
  expect set_steps(edit chip, 100) == (0, 0)
  expect set_steps(edit chip, 103) == (3, 0)
  expect set_steps(edit chip, 137) == (3, 1)
  expect set_steps(edit chip, 0) == (3, 2)
  expect set_steps(edit chip, 33) == (36, 2)
}

test "a rise of 33 is the largest that goes in the tally" {
  var chip = Chip.blank(1, 64)
  expect set_steps(edit chip, 134) == (0, 1)
  expect set_steps(edit chip, 167) == (33, 1)
}

test "a counter uses all of its room before it gives up" {
  var chip = Chip.blank(1, 64)
  expect set_steps(edit chip, 0xffff_ffff) == (0, 1)
  expect set_steps(edit chip, 0) == (0, 2)
  expect set_steps(edit chip, 41) is none
  expect set_steps(edit chip, 40) == (40, 2)
  expect set_steps(edit chip, 41) is none

  chip.erase(0)
  expect set_steps(edit chip, 130) == (30, 0)
  expect set_steps(edit chip, 140) == (40, 0)
  expect set_steps(edit chip, 141) == (40, 1)
}

test "a flag flips eight times in a byte" {
  var chip = Chip.blank(1, 64)
  flag = Field { kind: :flag, base: 1, at: 2, split: 2, end: 3 }
  for flip in 0..8 {
    expect flag.update(edit chip, 0, u32(flip % 2))
    expect flag.value(chip.cells(0)) == flip % 2
  }

  expect flag.update(edit chip, 0, 1) and not flag.update(edit chip, 0, 0)
}

test "a half-written slot can take only a value that has its zeros" {
  var chip = Chip.blank(1, 64)
  color = Field { kind: :color, base: 7, at: 0, split: 0, end: 4 }
  chip.power = Power.cut_after(5, seed: 0)
  expect color.update(edit chip, 0, 1) fails PowerCut {}
  expect color.can_take(chip.cells(0), 0) and not color.can_take(chip.cells(0), 0xff_ffff)
}

test "a field keeps its last finished update" (kind: Kind, updates: List<(u32, u8)>, seed: Int) {
  var chip = Chip.blank(1, 64), expected = u32(0)
  field = Field { kind, base: 0, at: 0, split: if kind is :counter { 8 } else { 0 }, end: 64 }
  for (number, flips) in updates {
    value = number & kind.max
    chip.power = Power.cut_after(flips, seed)
    is_saved = field.update(edit chip, 0, value) catch _ { false }
    if is_saved { expected = value }
    expect field.value(chip.cells(0)) == expected
  }
}

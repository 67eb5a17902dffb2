fn after(edits: Size, bits_each: Size) -> Activity {
  var field = Activity {}
  field.add(edits, bits_each)
  field
}

fn among_colors(counts: [Size]) -> EquallyBusy {
  find_equally_busy(counts.map(edits => after(edits, bits_each: 25)))
}

test among_colors {
  [3, 7, 2, 4, 9, 1, 5, 3]   => :all_fields
  [1, 0, 0, 2, 0, 1, 0, 1]   => :all_fields
  [30, 0, 24, 37, 0, 28, 33] => :edited_fields
  [3, 7, 2, 4, 40, 1, 5, 3]  => :no_fields  // One is busier.
  [6, 6, 5, 5, 4, 4, 3, 3]   => :no_fields  // They go in order.
  [2, 1, 2, 1, 2, 1, 1, 1]   => :no_fields  // They take turns.
  [3, 0, 3, 0, 3, 0, 2, 0]   => :no_fields  // Each has a spell.
  [1, 0, 0, 1, 0, 0, 0, 0]   => :no_fields
  [0, 0, 0, 0, 0, 0, 0, 0]   => :no_fields
  []                         => :no_fields
}

test "a field with no edit isn't taken for idle where many had just one" {
  busy: List<Size> = [1, 5, 1, 4, 2, 1, 6, 3, 1, 4]
  expect among_colors(busy + List.filled(90, Size(0))) == :all_fields
}

test "counters that are edited as often aren't equally busy if one needs more bits" {
  counts: List<Size> = [30, 41, 25, 36, 28, 39]
  var counters = counts.map(edits => after(edits, bits_each: 1))
  expect find_equally_busy(counters) == :all_fields
  counters[2] = after(25, bits_each: 33)
  expect find_equally_busy(counters) == :no_fields
}

test "more fields and bits than any page has can be weighed" {
  var flags = List.filled_by(6000, i => after(i % 7, bits_each: 1))
  flags[0] = after(8 * 65_536, bits_each: 1)
  expect find_equally_busy(flags) == :no_fields
}

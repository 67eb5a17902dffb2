import ./usage { after_setting, observe, steps }

test "small steps earn more tally, even when they have spilled into the slots" {
  cells = after_setting([32, 64, 96, 128, 160, 161, 162, 163, 164])
  expect observe(steps, cells, overflowed: false).is_used_up
  expect next_size(steps, cells, room: 37, takes_spare_bytes: false) == 24
}

test "large steps earn more slots, even when they have spilled into the tally" {
  cells = after_setting([80, 160, 240, 320, 400, 480])
  expect observe(steps, cells, overflowed: false).is_used_up
  expect next_size(steps, cells, room: 37, takes_spare_bytes: false) == 9
}

test with_spare_bytes {
  1, 6  => 1
  1, 9  => 4
  1, 10 => 1
  9, 37 => 12
}

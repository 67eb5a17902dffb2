test "a failing supply flips exactly as many bits as it has left" (
  pairs: List<(u8, u8)>,
  flips: u8,
  seed: Int,
) {
  from = pairs.map(pair => pair.0)
  to = pairs.map(pair => pair.1)
  needed = pairs.sum(pair => (pair.0 ^ pair.1).count_ones())

  var power = Power.cut_after(flips, seed)
  reached = power.drive(from, to)
  var flipped = 0
  for i, byte in reached { flipped += (byte ^ from[i]).count_ones() }
  expect flipped == min(Int(flips), needed)
  expect power.is_off() == (flips <= needed)
}

test "a cut can leave any subset of the bits flipped" {
  var seen = Set<u8>()
  for flips in 0..=4 {
    for seed in 0..60 {
      var power = Power.cut_after(flips, seed)
      seen.add(power.drive([0x0f], [0x00])[0])
    }
  }

  expect seen.size == 16
}

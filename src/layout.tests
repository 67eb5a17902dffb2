fn color(room: Size, used: Size) -> Usage {
  Usage { kind: :color, room, used, is_used_up: used == room }
}

test "the first layout has room for about as many patches of each field" {
  expect first_rooms([:counter, :flag, :color], 11) == [6, 1, 4]
  expect first_rooms([:counter, :flag, :color], 11 + 590) == [6 + 330, 1 + 10, 4 + 250]
}

test "room moves from an idle field to the one that ran out" {
  expect next_rooms([color(400, used: 0), color(400, used: 400)], 800).rooms == [200, 600]
}

test "a field that ran out gains even from one that nearly did" {
  expect next_rooms([color(400, used: 399), color(400, used: 400)], 800).rooms == [396, 404]
}

test "in a tight page, each field that ran out gains a slot before any gains two" {
  usages = [color(400, used: 400), color(4, used: 4), color(14, used: 13)]
  expect next_rooms(usages, 418).rooms == [404, 10, 4]
}

test "if every field ran out, nothing moves" {
  expect next_rooms([color(40, used: 40), color(8, used: 8)], 48).rooms == [40, 8]
}

test "an idle field still has a cushion after twenty rewrites" {
  var rooms: List<Size> = [2000, 2000]
  for _ in 0..20 {
    rooms = next_rooms([color(rooms[0], used: 0), color(rooms[1], used: rooms[1])], 4000).rooms
  }

  expect rooms[0] >= 100
}

test "new space is all handed out, even if every field ran out" {
  expect next_rooms([color(40, used: 40), color(40, used: 40)], 160).rooms == [80, 80]
  expect next_rooms([color(400, used: 0), color(400, used: 400)], 1600).rooms == [400, 1200]
}

test "as the space shrinks, the fields that ran out are the last to lose" {
  usages = [color(44, used: 44), color(100, used: 99), color(24, used: 24)]
  expect next_rooms(usages, 100).rooms == [48, 24, 28]
  expect next_rooms(usages, 72).rooms == [44, 4, 24]
  expect next_rooms(usages, 42).rooms == [24, 4, 14]
  expect next_rooms(usages, 12).rooms == [4, 4, 4]
}

test "only the fields that shared evenly are said to be equally busy" {
  counts: List<Size> = [30, 0, 24, 37, 0, 28, 33]
  usages = counts.map(edits => {
    var usage = color(400, used: 4 * edits)
    usage.activity.add(edits, bits_each: Kind.color.patch_bits())
    usage
  })

  expect next_rooms(usages, 2800).is_equally_busy == counts.map(edits => edits > 0)
}

fn color(room: Size, used: Size) -> Usage {
  Usage { kind: :color, room, used, is_used_up: used == room }
}

test "the first layout has room for about as many patches of each field" {
  expect first_rooms([:counter, :flag, :color], 11) == [6, 1, 4]
  expect first_rooms([:counter, :flag, :color], 11 + 590) == [6 + 330, 1 + 10, 4 + 250]
}

test "room moves from an idle field to the one that ran out" {
  expect next_rooms([color(400, used: 0), color(400, used: 400)]) == [200, 600]
}

test "a field that ran out gains even from one that nearly did" {
  expect next_rooms([color(400, used: 399), color(400, used: 400)]) == [396, 404]
}

test "in a tight page, each field that ran out gains a slot before any gains two" {
  usages = [color(400, used: 400), color(4, used: 4), color(14, used: 13)]
  expect next_rooms(usages) == [404, 10, 4]
}

test "if every field ran out, nothing moves" {
  expect next_rooms([color(40, used: 40), color(8, used: 8)]) == [40, 8]
}

test "an idle field still has a cushion after twenty rewrites" {
  var rooms: List<Size> = [2000, 2000]
  for _ in 0..20 {
    rooms = next_rooms([color(rooms[0], used: 0), color(rooms[1], used: rooms[1])])
  }

  expect rooms[0] >= 100
}

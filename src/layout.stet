// Divides a page's space among its fields. All sizes are in bytes.
import ./chance { Activity, find_equally_busy }
import ./kind { Kind }

// How a field used its room in the page that's being replaced.
pub data Usage {
  kind: Kind,
  room: Size,
  used: Size,
  is_used_up: Bool,
  activity: Activity = Activity {},
} where kind.min_room <= room

// With no use to go by, each field gets room for about the same number of patches.
pub fn first_rooms(kinds: [Kind], space: Size) -> List<Size> {
  proved require kinds.size > 0 and kinds.sum(kind => kind.min_room) <= space
  claim result.size == kinds.size and result.sum() == space
  claim every i, kind in kinds { result[i] >= kind.min_room }

  minimums = kinds.map(kind => kind.min_room)
  plus(minimums, divide(space - minimums.sum(), kinds.map(kind => kind.patch_bits())))
}

// Each field's room in the next page, and whether it shared evenly with others that were as busy.
pub data Division { rooms: List<Size>, is_equally_busy: List<Bool> }

// The fields that used up their room are served first, and the others share what's left. The space
// may be more or less than they had, if the record is being altered.
pub fn next_rooms(usages: [Usage], space: Size) -> Division {
  proved require usages.size > 0 and usages.sum(usage => usage.kind.min_room) <= space

  // The page is divided exactly, and every field has room for an update.
  claim result.rooms.size == usages.size and result.rooms.sum() == space
  claim every i, usage in usages { result.rooms[i] >= usage.kind.min_room }

  // A field that used up its room loses none unless the space has shrunk, and even then only once
  // every field with room left is at its minimum.
  claim every i, usage in usages {
    if usage.is_used_up and result.rooms[i] < usage.room {
      space < usages.sum(other => other.room)
        and every j, other in usages { other.is_used_up or result.rooms[j] == other.kind.min_room }
    }
  }

  // It gains a slot's worth or more, unless the fields with room left don't have that much to give.
  claim every i, usage in usages {
    if usage.is_used_up and result.rooms[i] < usage.room + usage.kind.min_room {
      every j, other in usages {
        other.is_used_up or result.rooms[j] - other.kind.min_room < usage.kind.min_room
      }
    }
  }

  var rooms = usages.map(usage => usage.guaranteed_room())
  proof sum_le(usages, usage => usage.guaranteed_room(), usage => usage.room)
  var is_equally_busy = List.filled(usages.size, false)
  if rooms.sum() > space {
    return Division { rooms: squeezed_rooms(usages, space), is_equally_busy }
  }

  var fair = fair_shares(
    space,
    before: usages.map(usage => usage.room),
    used: usages.map(usage => usage.used),
    guess: usages.map(usage => usage.kind.patch_bits()),
  )

  for kind in Kind.all {
    pooled = equally_busy(usages, kind)
    fair = even_out(fair, among: pooled)
    for i, is_pooled in pooled {
      if is_pooled { is_equally_busy[i] = true }
    }
  }

  var left: Size = space - rooms.sum()
  add_one_slot_each(usages, edit rooms, edit left)
  top_up(usages, fair, edit rooms, edit left)

  weights = List.filled_by(usages.size, i => {
    if usages[i].is_used_up { Size(0) } else { Size(max(fair[i] - rooms[i], 1)) }
  })

  prove weights.sum() > 0 or every usage in usages { usage.is_used_up }
  prove fair.sum() == space
  prove weights.sum() > 0 or left == 0 by {
    if weights.sum() == 0 and left > 0 { larger_parts_larger_sum(fair, rooms) }
  }

  Division { rooms: plus(rooms, divide(left, weights)), is_equally_busy }
}

proof fn larger_parts_larger_sum(smaller: [Size], larger: [Size]) {
  require smaller.size == larger.size and every i in 0..smaller.size { smaller[i] <= larger[i] }
  claim smaller.sum() <= larger.sum()

  if smaller.size > 0 { larger_parts_larger_sum(smaller[1..], larger[1..]) }
}

fn Usage.guaranteed_room(self) -> Size {
  if @is_used_up { @room } else { @kind.min_room }
}

// When the fields that used up their room can't all keep it, they share all that's above the
// minimums, in proportion to what they had there.
fn squeezed_rooms(usages: [Usage], space: Size) -> List<Size> {
  proved require usages.sum(usage => usage.kind.min_room) <= space
  proved require space < usages.sum(usage => usage.guaranteed_room())
  claim result.size == usages.size and result.sum() == space
  claim every i, usage in usages {
    result[i] >= usage.kind.min_room and (usage.is_used_up or result[i] == usage.kind.min_room)
  }

  minimums = usages.map(usage => usage.kind.min_room)
  weights = usages.map(usage => Size(usage.guaranteed_room() - usage.kind.min_room))

  plus(minimums, divide(space - minimums.sum(), weights))
}

// Each field that used up its room gains one slot before any gains two, so that the first of them
// can't take all that there is.
fn add_one_slot_each(usages: [Usage], edit rooms: [Size], edit left: Size) {
  require rooms.size == usages.size
  claim rooms.sum() + left == (old rooms).sum() + old left and left <= old left
  claim every i, usage in usages {
    rooms[i] == (old rooms)[i] + usage.kind.min_room and usage.is_used_up
      or rooms[i] == (old rooms)[i] and (not usage.is_used_up or left < usage.kind.min_room)
  }

  for at, usage in usages {
    if usage.is_used_up and usage.kind.min_room <= left {
      rooms[at] += usage.kind.min_room
      left -= usage.kind.min_room
    }
  }
}

// Brings each field that used up its room to its fair share, while there's space left.
fn top_up(usages: [Usage], fair: [Size], edit rooms: [Size], edit left: Size) {
  require rooms.size == usages.size, fair.size == usages.size
  claim rooms.sum() + left == (old rooms).sum() + old left and left <= old left
  claim every i, usage in usages {
    if usage.is_used_up { rooms[i] >= (old rooms)[i] } else { rooms[i] == (old rooms)[i] }
  }

  claim left == 0 or every i, usage in usages { not usage.is_used_up or rooms[i] >= fair[i] }

  for at, usage in usages {
    if usage.is_used_up and rooms[at] < fair[at] {
      extra = min(fair[at] - rooms[at], left)
      rooms[at] += extra
      left -= extra
    }
  }
}

// What each part would get if none had priority. Half of the space follows the latest use. Most of
// the rest stays where it was, so that one burst doesn't strip the other parts, and a sixteenth
// follows the first guess, as a cushion for parts that seldom change.
pub fn fair_shares(space: Size, before: [Size], used: [Size], guess: [Size]) -> List<Size> {
  require before.size == used.size, before.size == guess.size
  claim result.size == before.size
  claim if before.sum() > 0 and guess.sum() > 0 { result.sum() == space }

  by_use = divide(space / 2, if used.sum() > 0 { used } else { before })
  by_guess = divide(space / 16, guess)
  plus(plus(by_use, by_guess), divide(space - space / 2 - space / 16, before))
}

// Says of each field whether it's one of those of this kind whose use differs only by chance.
fn equally_busy(usages: [Usage], kind: Kind) -> List<Bool> {
  claim result.size == usages.size
  claim every i, usage in usages { usage.kind == kind or not result[i] }

  found = find_equally_busy(usages.filter(usage => usage.kind == kind).map(usage => usage.activity))
  usages.map(usage => usage.kind == kind and found.includes(usage.activity))
}

// Pools some of the shares, and splits them evenly.
fn even_out(shares: [Size], among: [Bool]) -> List<Size> {
  require among.size == shares.size
  claim result.size == shares.size and result.sum() == shares.sum()

  weights = among.map(is_pooled => Size(if is_pooled { 1 } else { 0 }))
  if weights.sum() == 0 { return shares }

  kept = List.filled_by(shares.size, i => if among[i] { Size(0) } else { shares[i] })
  plus(kept, divide(shares.sum() - kept.sum(), weights))
}

// Divides an amount in proportion to the weights, and loses none of it to rounding.
fn divide(amount: Size, weights: [Size]) -> List<Size> {
  claim result.size == weights.size
  claim result.sum() == if weights.sum() > 0 { amount } else { 0 }
  claim every share in result { share <= amount }
  claim every i, weight in weights { weight > 0 or result[i] == 0 }

  var shares = List<Size>(), left = amount, weight_left = weights.sum()
  for at, weight in weights {
    invariant weight_left == weights[at..].sum() and shares.sum() + left == amount
    invariant weight_left > 0 or left == if weights.sum() > 0 { 0 } else { amount }

    share = if weight == 0 { 0 } else { left * weight / weight_left }
    shares.push(share)
    left -= share
    weight_left -= weight
  }

  shares
}

fn plus(first: [Size], second: [Size]) -> List<Size> {
  require first.size == second.size
  claim result.size == first.size and result.sum() == first.sum() + second.sum()
  claim every i in 0..first.size { result[i] == first[i] + second[i] }

  var sums = List<Size>()
  for i in 0..first.size { sums.push(first[i] + second[i]) }

  sums
}

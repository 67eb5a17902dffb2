// These tests count the rewrites that long runs of edits take.
import random
import ./chip { BlockSize, Chip }
import ./kind { Kind }
import ./page { Declaration }
import ./store { Store }

// A counter rises by `step`, and any other field gets a new value.
data Edit { field: Size, step: Size = 1 }

fn declare(kinds: [Kind]) -> List<Declaration> {
  List.filled_by(kinds.size, i => Declaration { name: "c{i}", kind: kinds[i] })
}

// Its one record is in block 0.
fn new_store(kinds: [Kind], block_size: BlockSize) -> Store {
  var flash = Store.mount(Chip.blank(2, block_size))
  flash.create("f", declare(kinds))
  flash
}

// Makes the edits, and returns how many rewrites they took.
fn rewrites(edit flash: Store, edits: [Edit]) -> Int {
  var block = flash.find("f") else panic("the record is lost")
  var count = 0
  for next in edits {
    kind = flash.page(block).fields[next.field].kind
    value = (flash.value(block, next.field) + u32(next.step)) & kind.max
    moved_to = flash.set(block, next.field, value)
    if moved_to != block { count += 1 }
    block = moved_to
  }

  count
}

// A plain model of a new store that never resizes.
fn rewrites_in_first_layout(flash: Store, edits: [Edit]) -> Int {
  blank = flash.page(0).fields.map(field => (field.tally().slots(), field.patches().slots()))
  var left = copy blank, count = 0
  for next in edits {
    (tally_bits, slots) = left[next.field]
    if next.step <= tally_bits and (next.step <= 33 or slots == 0) {
      left[next.field].0 -= next.step
    } else if slots > 0 {
      left[next.field].1 -= 1
    } else {
      left = copy blank
      count += 1
    }
  }

  count
}

fn random_edits(count: Size, fields: Size, largest_step: Size, seed: Int) -> List<Edit> {
  var rng = random.new(seed)
  List.filled_by(count, _ => Edit { field: rng.below(fields), step: 1 + rng.below(largest_step) })
}

test "random edits of a crowded page take at most twice the first layout's rewrites" {
  (kind, fields, block_size, largest_step) = each(
    (Kind.color, 100, 4096, 1),
    (Kind.color, 30, 1024, 1),
    (Kind.counter, 80, 4096, 100),
    (Kind.counter, 700, 16_384, 10),
    (Kind.counter, 4, 106, 1),
  )
  var flash = new_store(List.filled(fields, kind), block_size)
  edits = random_edits(20_000, fields, largest_step, seed: 1)
  limit = 2 * rewrites_in_first_layout(flash, edits)
  expect rewrites(edit flash, edits) <= limit
}

table Sample     | kind: Kind | largest_step: Size {
  colors         | :color     | 1
  flags          | :flag      | 1
  slow_counters  | :counter   | 1
  brisk_counters | :counter   | 10
  fast_counters  | :counter   | 100
}

test "random edits of any kind and number of fields take at most twice the first layout's rewrites" {
  set_time_limit(120s)
  (sample, block_size) = (each(Sample.all), each(128, 256, 512))

  // That holds beside idle fields too, and after a burst of edits to one field.
  (idle_percent, burst) = each((0, 0), (25, 0), (0, 3000))
  for fields in 2..block_size {
    kinds = List.filled(fields, sample.kind)
    if page.size_needed("f", declare(kinds)) > block_size { break }

    var flash = new_store(kinds, block_size)
    busy = fields - fields * idle_percent / 100

    // There are enough edits to fill the page twenty times.
    capacity = flash.page(0).fields
      .sum(field => field.tally().slots() / sample.largest_step + field.patches().slots())
    edits = random_edits(20 * capacity, busy, sample.largest_step, seed: fields)
    limit = 2 * rewrites_in_first_layout(flash, edits)
    _ = rewrites(edit flash, List.filled(burst, Edit { field: 0 }))
    expect rewrites(edit flash, edits) <= limit
  }
}

// `usual` is what following the latest use takes, with no allowance for chance.
fn expect_within_a_quarter(taken: [Int], usual: [Int]) {
  for i, count in taken { expect 4 * count <= 5 * usual[i] }
}

// Each field in turn is busy for so many edits. With the last, only one ever is.
const spells: List<Size> = [1, 20, 200, 6000]

test "fields that take turns, or are busy for a spell, still get the room that they need" {
  (sample, fields, block_size, usual) = each(
    (Sample.colors, 100, 4096, [7, 300, 59, 9]),
    (Sample.colors, 30, 1024, [33, 494, 89, 38]),
    (Sample.colors, 10, 512, [58, 539, 119, 57]),
    (Sample.flags, 22, 512, [4, 5, 53, 5]),
    (Sample.slow_counters, 8, 256, [13, 17, 57, 10]),
    (Sample.fast_counters, 80, 4096, [12, 300, 59, 9]),
  )
  var rng = random.new(1)
  taken = spells.map(spell => {
    var flash = new_store(List.filled(fields, sample.kind), block_size)
    edits = List.filled_by(6000, i => {
      Edit { field: i / spell % fields, step: 1 + rng.below(sample.largest_step) }
    })

    rewrites(edit flash, edits)
  })

  expect_within_a_quarter(taken, usual)
}

// Each edit goes to a random one of `busy`.
fn edits_among(busy: [Size], count: Size) -> List<Edit> {
  var rng = random.new(count)
  List.filled_by(count, _ => Edit { field: busy[rng.below(busy.size)] })
}

test "the layout follows a designer whose habits change" {
  var flash = new_store(List.filled(8, Kind.color), block_size: 1018)

  // The page has room for about 290 patches, so 6,000 colors can't take fewer than 20 rewrites. If
  // each field kept its first room, one busy field would need about 160.
  expect rewrites(edit flash, edits_among([0], count: 6000)) <= 30
  expect rewrites(edit flash, edits_among([5, 6, 6, 6], count: 6000)) <= 30
  expect rewrites(edit flash, edits_among([0, 1, 2, 3, 4, 5, 6, 7], count: 6000)) <= 35
}

// Of five counters, five flags and five colors, the first of each kind is the busiest.
fn year_of_saves() -> List<Edit> {
  var rng = random.new(365), edits = List<Edit>()
  for _ in 0..365 * 100 {
    rank = rng.below(1 + rng.below(5))
    edits.push(match rng.below(20) {
      0 => Edit { field: 5 + rank }
      1 => Edit { field: 10 + rank }
      2..=7 => Edit { field: rank }
      else => Edit { field: 0, step: 1 + rng.below(200) }
    })
  }

  edits
}

test "a watch's year of saves still gets the room that it needs" {
  (kinds, edits) = (Kind.all.flat_map(kind => List.filled(5, kind)), year_of_saves())
  taken = [512, 1024, 4096].map(block_size => {
    var flash = new_store(kinds, block_size)
    rewrites(edit flash, edits)
  })

  expect_within_a_quarter(taken, usual: [484, 149, 36])
}

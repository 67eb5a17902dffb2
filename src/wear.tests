// These tests count the rewrites that long runs of edits take.
import random
import ./chip { BlockSize, Chip }
import ./kind { Kind }
import ./page { Declaration }
import ./store { Store }

// A counter rises by `step`, and any other field gets a new value.
data Edit { field: Size, step: Size = 1 }

fn declare(kinds: [Kind]) -> List<Declaration> {
  List.filled_by(kinds.size, i => Declaration { name: "c{i}", kind: kinds[i] })
}

// Its one record is in block 0.
fn new_store(kinds: [Kind], block_size: BlockSize) -> Store {
  var flash = Store.mount(Chip.blank(2, block_size))
  flash.create("f", declare(kinds))
  flash
}

// Makes the edits, and returns how many rewrites they took.
fn rewrites(edit flash: Store, edits: [Edit]) -> Int {
  var block = flash.find("f") else panic("the record is lost")
  var count = 0
  for next in edits {
    kind = flash.page(block).fields[next.field].kind
    value = (flash.value(block, next.field) + u32(next.step)) & kind.max
    moved_to = flash.set(block, next.field, value)
    if moved_to != block { count += 1 }
    block = moved_to
  }

  count
}

// A plain model of a new store that never resizes.
fn rewrites_in_first_layout(flash: Store, edits: [Edit]) -> Int {
  blank = flash.page(0).fields.map(field => (field.tally().slots(), field.patches().slots()))
  var left = copy blank, count = 0
  for next in edits {
    (tally_bits, slots) = left[next.field]
    if next.step <= tally_bits and (next.step <= 33 or slots == 0) {
      left[next.field].0 -= next.step
    } else if slots > 0 {
      left[next.field].1 -= 1
    } else {
      left = copy blank
      count += 1
    }
  }

  count
}

fn random_edits(count: Size, fields: Size, largest_step: Size, seed: Int) -> List<Edit> {
  var rng = random.new(seed)
  List.filled_by(count, _ => Edit { field: rng.below(fields), step: 1 + rng.below(largest_step) })
}

test "random edits of a crowded page take at most twice the first layout's rewrites" {
  (kind, fields, block_size, largest_step) =
    each((Kind.color, 100, 4096, 1), (Kind.color, 30, 1024, 1), (Kind.counter, 80, 4096, 100))
  var flash = new_store(List.filled(fields, kind), block_size)
  edits = random_edits(20_000, fields, largest_step, seed: 1)
  limit = 2 * rewrites_in_first_layout(flash, edits)
  expect rewrites(edit flash, edits) <= limit
}

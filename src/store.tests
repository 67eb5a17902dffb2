import random
import ./chip { Block }
import ./kind { Kind }

const face = [
  Declaration { name: "steps", kind: :counter },
  Declaration { name: "dark", kind: :flag },
  Declaration { name: "accent", kind: :color },
]

// What the store finds when the power comes back.
fn Store.restarted(self) -> Store { Store.mount(Chip.new(@chip.block_size, @chip.blocks)) }

fn Store.erases(self) -> List<Int> { @chip.blocks.map(block => block.erases) }

fn Store.block_of(self, record: Str) -> Size { @find(record) else panic("{record} is lost") }

fn Store.values(self, record: Str) -> List<u32> {
  block = @block_of(record)
  List.filled_by(@page(block).fields.size, index => @value(block, index))
}

fn Store.rooms(self, record: Str) -> List<Size> {
  @page(@block_of(record)).fields.map(field => field.room())
}

type Action = create | set(index: Size, value: u32) | alter([FieldChange]) | reset([Bool]) | remove

// Returns false if the power failed first.
fn Store.attempt(edit self, record: Name, action: Action) -> Bool {
  {
    match action {
      :create => @create(record, face)
      :set(index, value) => _ = @set(@block_of(record), index, value)
      :alter(changes) => _ = @alter(@block_of(record), changes)
      :reset(chosen) => _ = @reset(@block_of(record), chosen)
      :remove => @remove(@block_of(record))
    }
  } catch PowerCut(_) {
    return false
  }

  true
}

fn store_with(records: [Name], blocks: Size, block_size: Size) -> Store {
  var store = Store.mount(Chip.blank(blocks, block_size))
  for record in records { store.create(record, face) }
  store
}

test "records are found again, and one block stays a spare" {
  var store = Store.mount(Chip.blank(3, 128))
  store.create("a", face)
  store.create("b", face[..1])
  expect store.create("c", face) fails CreateError.no_block
  expect store.restarted().pages == store.pages
  expect (store.find("a"), store.find("b"), store.find("c")) == (0, 1, none)
}

test "a record that can't be created changes nothing" {
  var store = Store.mount(Chip.blank(3, 64))
  store.create("a", face[..1])
  before = copy store.chip.blocks
  expect store.create("a", face[..1]) fails CreateError.exists
  expect store.create("b", []) fails CreateError.no_fields
  expect store.create("b", [face[1], face[1]]) fails CreateError.repeated_field("dark")
  expect store.create("b", face) fails CreateError.too_large(74)
  expect store.chip.blocks == before
}

test "a chip that no power cut could have left is refused" {
  var store = Store.mount(Chip.blank(3, 128))
  store.create("a", face)
  store.create("b", face)
  [a, b, blank] = store.chip.blocks else panic("it has three blocks")

  zeroed = Block { cells: List.filled(128, u8(0)) }
  expect Store.mount(Chip.new(128, [a, zeroed, blank])) fails Damaged { block: 1 }
  expect Store.mount(Chip.new(128, [a, blank, a])) fails Damaged { block: 2 }
  expect Store.mount(Chip.new(128, [a, b])) fails Damaged { block: 1 }
}

// The blocks of a store's first three pages of one record, from the oldest to the newest.
fn three_generations() -> List<Block> {
  var store = store_with(["a"], blocks: 3, block_size: 74)
  for color in 1..=4 { expect store.attempt("a", :set(2, u32(color))) }
  expect store.page(2).header.generation == 2
  store.chip.blocks
}

test "the highest generation is current, in any order of blocks" {
  blocks = three_generations()
  order = each([0, 1, 2], [0, 2, 1], [1, 0, 2], [1, 2, 0], [2, 0, 1], [2, 1, 0])
  store = Store.mount(Chip.new(74, order.map(generation => blocks[generation])))
  expect store.pages.map(held => held is not none) == order.map(generation => generation == 2)
  expect store.values("a") == [0, 0, 4]
}

// If this chip were mounted, erasing the page between the twins would leave one that couldn't be.
test "a generation that's there twice is damage, even if it has been replaced" {
  blocks = three_generations()
  expect Store.mount(Chip.new(74, [blocks[0], blocks[1], blocks[0]])) fails Damaged { block: 2 }
}

test "blank spares are used before any erase, and then the wear is even" {
  var store = store_with(["a"], blocks: 4, block_size: 80)
  for color in 1..=500 {
    expect store.attempt("a", :set(2, u32(color)))
    rewrites = store.page(store.block_of("a")).header.generation
    expect store.erases().sum() == max(rewrites - 3, 0)
  }

  expect store.erases().sum() > 100
  expect store.erases().all(erases => erases <= store.erases().sum().ceil_div(4))
}

fn Store.values_if_found(self, record: Str) -> List<u32>? {
  if @find(record) is none { none } else { @values(record) }
}

// Tries a cut after each bit that an action on record "a" flips. After each, it checks what's found
// on restarting, and that the action can then be finished. That has to leave the `wanted` values,
// or for none no such record. Returns the finished store of each trial.
fn check_every_cut(
  store: Store,
  action: Action,
  wanted: List<u32>?,
  seed: Int = 0,
) -> ignorable List<Store> {
  var finished = List<Store>()
  for flips in 0..10_000 {
    var trial = copy store
    trial.set_power(Power.cut_after(flips, seed + flips))
    is_saved = trial.attempt("a", action)
    expect trial.restarted().labels == trial.labels
    trial = trial.restarted()
    expect trial.erases().sum() <= store.erases().sum() + 1
    if not is_saved {
      expect trial.pages == store.pages
      for record in ["a", "b"] {
        expect trial.values_if_found(record) == store.values_if_found(record)
      }

      expect trial.attempt("a", action)
      trial = trial.restarted()
    }

    expect trial.values_if_found("a") == wanted
    expect trial.values_if_found("b") == store.values_if_found("b")
    finished.push(trial)
    if is_saved { return finished }
  }

  panic("the action never finished")
}

test "an interrupted create leaves no record, and trying again needs no erase" {
  blank = Store.mount(Chip.blank(2, 128))
  for finished in check_every_cut(blank, :create, wanted: [0, 0, 0]) {
    expect finished.find("a") == 0 and finished.erases() == [0, 0]
  }
}

test "a cut at any bit of an edit, an erase or a rewrite leaves the old value" {
  var store = store_with(["a", "b"], blocks: 3, block_size: 80)
  expect store.attempt("b", :set(0, 77))
  updates: List<(Size, u32)> = [(0, 3), (1, 1), (2, 0xff8800), (0, 900), (2, 0x112233), (0, 0)]
  for (index, value) in List.filled(5, updates).flat_map(round => round) {
    var wanted = store.values("a")
    wanted[index] = value
    check_every_cut(store, :set(index, value), wanted, seed: value)
    expect store.attempt("a", :set(index, value))
  }

  expect store.erases().sum() >= 3
}

// Its one spare has an old page of "a", so the next rewrite begins with an erase.
fn full_chip(steps: u32, dark: u32) -> Store {
  var store = store_with(["a", "b"], blocks: 3, block_size: 74)
  for color in 1..=5 { expect store.attempt("a", :set(2, u32(color))) }
  expect store.attempt("a", :set(0, steps)) and store.attempt("a", :set(1, dark))
  expect store.attempt("b", :set(0, 77))
  expect store.values("a") == [steps, dark, 5] and store.values("b") == [77, 0, 0]
  store
}

test "a cut at any bit of a removal from a full chip leaves the record" {
  check_every_cut(full_chip(steps: 0, dark: 0), :remove, wanted: none)
}

test "a cut at any bit of an alter on a full chip leaves the old record" {
  changes: List<FieldChange> = [:drop("steps"), :rename("accent", "tint"), :add("steps", :counter)]
  check_every_cut(full_chip(steps: 9, dark: 1), :alter(changes), wanted: [1, 5, 0])
}

test "a cut at any bit of a reset on a full chip leaves all the old values" {
  store = full_chip(steps: 3, dark: 1)
  chosen = [each(false, true), each(false, true), each(false, true)]
  wanted = List.filled_by(3, i => if chosen[i] { u32(0) } else { store.values("a")[i] })
  check_every_cut(store, :reset(chosen), wanted)
}

test "a tombstone outlasts its record's pages, though its block is the least worn" {
  var blocks = three_generations()
  for edit block in blocks { block.erases = 50 }
  var store = Store.mount(Chip.new(74, blocks + [Block.blank(74)]))
  expect store.attempt("a", :remove)

  for block, record in ["b", "c", "d"] {
    store.create(record, face)
    store = store.restarted()
    expect store.find(record) == block and store.find("a") is none
  }

  for color in 1..=2 { expect store.attempt("b", :set(2, u32(color))) }
  expect store.find("b") == 3 and store.restarted().find("a") is none
}

test "a name that's created again starts at zero, on the smallest chip or a roomy one" {
  var store = store_with(["a"], blocks: each(2, 3, 9), block_size: 74)
  for _ in 0..10 {
    expect store.attempt("a", :set(0, 77)) and store.attempt("a", :remove)
    store.create("a", face)
    expect store.restarted().values("a") == [0, 0, 0]
  }
}

test "an alter flips no bits if the fields and their values end as they were" {
  var store = store_with(["a"], blocks: 2, block_size: 128)
  again: List<FieldChange> = [:drop("accent"), :add("accent", :color)]
  before = copy store.chip.blocks
  expect store.attempt("a", :alter(again)) and store.chip.blocks == before

  expect store.attempt("a", :set(2, 7)) and store.attempt("a", :alter(again))
  expect store.values("a") == [0, 0, 0] and store.page(1).header.generation == 1
}

test "a field that had used up its room is served first, under its new name too" {
  var store = store_with(["a"], blocks: 2, block_size: 128)
  expect store.rooms("a") == [36, 1, 28]
  for color in 1..=8 { expect store.attempt("a", :set(2, u32(color))) }

  (name_size, rooms) =
    each((1, [11, 2, 39, 2]), (18, [6, 1, 28, 2]), (30, [6, 1, 17, 1]), (43, [6, 1, 4, 1]))
  expect store.attempt("a", :alter([
    :rename("accent", "shadow"),
    :add("n".repeat(name_size), :flag),
  ]))
  expect store.rooms("a") == rooms
}

test "a new field gets about the room that it would have in a new record" {
  var store = store_with(["a"], blocks: 3, block_size: 4096)
  store.create("b", face[1..])
  expect store.attempt("b", :alter([:add("steps", :counter)]))
  expect store.rooms("b")[2] > store.rooms("a")[0] / 2
}

test "a reset flips no bits if its fields are zero, even by a patch" {
  var store = store_with(["a"], blocks: 2, block_size: 128)
  expect store.attempt("a", :set(0, 3))
    and store.attempt("a", :set(0, 0))
    and store.attempt("a", :set(2, 7))
  before = copy store.chip.blocks
  expect store.attempt("a", :reset([true, true, false])) and store.chip.blocks == before
}

test "a reset that changes one field writes just what a set would" {
  index = each(0..3)
  var store = store_with(["a"], blocks: 2, block_size: 100)
  for _ in 0..200 {
    expect store.attempt("a", :set(index, 1))
    var by_set = copy store
    expect store.attempt("a", :reset([true, true, true])) and by_set.attempt("a", :set(index, 0))
    expect store.chip.blocks == by_set.chip.blocks
  }

  expect store.erases().sum() > 0
}

test "a reset's rewrite favors a field that used up its room, whether or not it's reset" {
  var store = store_with(["a"], blocks: 2, block_size: 128)
  for color in 1..=8 { expect store.attempt("a", :set(2, u32(color))) }
  expect store.attempt("a", :set(0, 3))
    and store.attempt("a", :set(1, 1))
    and store.rooms("a") == [36, 1, 28]

  expect store.attempt("a", :reset([true, true, each(false, true)]))
  expect store.rooms("a")[2] >= 28 + Kind.color.min_room and store.page(1).header.generation == 1
}

type Edit = step(u8) | jump(u32) | flip | paint(u32)
data Update { is_second: Bool, change: Edit, cut_after: u16? }

fn changed(values: [u32], change: Edit) -> (Size, u32) {
  match change {
    :step(steps) => (0, values[0] +% u32(steps))
    :jump(count) => (0, count)
    :flip => (1, 1 - values[1])
    :paint(color) => (2, color & 0xff_ffff)
  }
}

// Each cut meets what the earlier ones left behind. The erases are counted from outside: a block
// has been erased if any of its zeros has become a one.
fn check_against_model(updates: [Update], blocks: Size, block_size: Size, seed: Int) -> Store {
  var store = store_with(["a", "b"], blocks, block_size)
  var model: List<List<u32>> = [[0, 0, 0], [0, 0, 0]]
  for update in updates {
    (record, number) = if update.is_second { ("b", 1) } else { ("a", 0) }
    (index, value) = changed(model[number], update.change)
    before = copy store.chip.blocks

    if update.cut_after is some(flips) { store.set_power(Power.cut_after(flips % 900, seed)) }
    if store.attempt(record, :set(index, value)) { model[number][index] = value }
    expect store.restarted().pages == store.pages
    store = store.restarted()
    expect [store.values("a"), store.values("b")] == model

    for i, block in store.chip.blocks {
      new_erases = block.erases - before[i].erases
      has_risen = any at in 0..block_size { block.cells[at] & ~before[i].cells[at] != 0 }
      expect new_erases == if has_risen { 1 } else { 0 }
    }
  }

  store
}

test "the store agrees with a plain list of values" (updates: List<Update>, extra: u8, seed: Int) {
  _ = check_against_model(updates, blocks: 3 + extra % 3, block_size: 74 + extra / 3, seed)
}

test "it still agrees after thousands of updates and cuts" {
  var rng = random.new(2027), updates = List<Update>()
  for _ in 0..4000 {
    number = u32.wrap(rng.next())
    changes: List<Edit> = [:step(u8(number % 50)), :jump(number), :flip, :paint(number)]
    flips = rng.below(if rng.chance(0.5) { 30 } else { 900 })
    updates.push(Update {
      is_second: rng.chance(0.3),
      change: changes[rng.below(4)],
      cut_after: if rng.chance(0.5) { u16(flips) } else { none },
    })
  }

  expect check_against_model(updates, blocks: 4, block_size: 100, seed: 1).erases().sum() > 300
}

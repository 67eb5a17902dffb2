import ./chip { Block }

const face = [
  Declaration { name: "steps", kind: :counter },
  Declaration { name: "dark", kind: :flag },
  Declaration { name: "accent", kind: :color },
]

// What the store finds when the power comes back.
fn Store.restarted(self) -> Store { Store.mount(Chip.new(@chip.block_size, @chip.blocks)) }

fn Store.erases(self) -> List<Int> { @chip.blocks.map(block => block.erases) }

test "records are found again, and one block stays a spare" {
  var store = Store.mount(Chip.blank(3, 128))
  store.create("a", face)
  store.create("b", face[..1])
  expect store.create("c", face) fails CreateError.no_block
  expect store.restarted().pages == store.pages
  expect (store.find("a"), store.find("b"), store.find("c")) == (0, 1, none)
}

test "a record that can't be created changes nothing" {
  var store = Store.mount(Chip.blank(3, 64))
  store.create("a", face[..1])
  before = copy store.chip.blocks
  expect store.create("a", face[..1]) fails CreateError.exists
  expect store.create("b", []) fails CreateError.no_fields
  expect store.create("b", [face[1], face[1]]) fails CreateError.repeated_field("dark")
  expect store.create("b", face) fails CreateError.too_large(74)
  expect store.chip.blocks == before
}

test "an interrupted create leaves no record, and trying again needs no erase" {
  for flips in 0..10_000 {
    var store = Store.mount(Chip.blank(2, 128))
    store.set_power(Power.cut_after(flips, seed: flips))
    is_saved = {
      store.create("a", face)
      true
    } catch PowerCut(_) {
      false
    }

    store = store.restarted()
    expect (store.find("a") is not none) == is_saved
    if is_saved { return }

    store.create("a", face)
    expect store.find("a") == 0 and store.erases() == [0, 0]
  }

  panic("the create never finished")
}

test "a chip that no power cut could have left is refused" {
  var store = Store.mount(Chip.blank(3, 128))
  store.create("a", face)
  store.create("b", face)
  [a, b, blank] = store.chip.blocks else panic("it has three blocks")

  zeroed = Block { cells: List.filled(128, u8(0)) }
  expect Store.mount(Chip.new(128, [a, zeroed, blank])) fails Damaged { block: 1 }
  expect Store.mount(Chip.new(128, [a, blank, a])) fails Damaged { block: 2 }
  expect Store.mount(Chip.new(128, [a, b])) fails Damaged { block: 1 }
}

import ./chip { Block }

const face = [
  Declaration { name: "steps", kind: :counter },
  Declaration { name: "dark", kind: :flag },
  Declaration { name: "accent", kind: :color },
]

fn first_face(size: BlockSize) -> Page { Page.first("face", face, size) else panic("it fits") }

fn chip_with(page: Page) -> Chip { Chip.new(page.size, [Block { cells: page.image() }]) }

fn values(page: Page, chip: Chip) -> List<u32> {
  page.fields.map(field => field.value(chip.cells(0)))
}

test "a page reads back, before and after edits in place" {
  page = first_face(each(77, 256, 65_536))
  var chip = chip_with(page)
  expect Page.read(chip.cells(0)) == page and values(page, chip) == [0, 0, 0]

  for (index, value) in [(0, u32(5000)), (1, u32(1)), (2, u32(0xff8800))] {
    expect page.update(edit chip, 0, index, value)
  }

  expect Page.read(chip.cells(0)) == page and values(page, chip) == [5000, 1, 0xff8800]
}

test "a record needs room for its header and one update of each field" {
  expect size_needed("face", face) == 77
  expect Page.first("face", face, 76) is none
}

test "a header whose rooms don't fill the page is refused" {
  expect Page.of(first_face(256).header, each(255, 257)) fails Malformed {}
}

test "a header with an impossible entry is refused" {
  var too_large = first_face(256).header, tallied = first_face(256).header
  too_large.entries[1].base = 2
  tallied.entries[2].tally_size += 1
  tallied.entries[2].patch_size -= 1
  expect Page.of(too_large, 256) fails Malformed {}
  expect Page.of(tallied, 256) fails Malformed {}
}

test "a successor carries every value over, and gives the field that ran out more room" {
  page = first_face(256)
  var chip = chip_with(page), color = u32(1)
  expect page.update(edit chip, 0, 0, 7) and page.update(edit chip, 0, 1, 1)
  while page.update(edit chip, 0, 2, color) { color += 1 }

  next = page.successor(chip.cells(0), page.one_update(2, color))
  expect Page.read(next.image()) == next and next.header.generation == 1
  expect values(next, chip_with(next)) == [7, 1, color]
  expect next.fields[2].patches().slots() > page.fields[2].patches().slots()
  expect next.fields[0].room() < page.fields[0].room()
}

test "a successor takes several updates, and favors only a field whose own didn't fit" {
  page = first_face(256)
  var chip = chip_with(page), steps = u32(1000)
  expect page.update(edit chip, 0, 1, 1) and page.update(edit chip, 0, 2, 7)
  while page.update(edit chip, 0, 0, steps) { steps += 1000 }
  expect not usage.is_full(page.fields[0], chip.cells(0))

  next = page.successor(chip.cells(0), [0, none, 0])
  expect values(next, chip_with(next)) == [0, 1, 0]
  expect next.fields[0].room() > page.fields[0].room()

  alone = page.successor(chip.cells(0), page.one_update(0, 0))
  expect next.fields.map(field => field.room()) == alone.fields.map(field => field.room())
}

// The whole bytes of each field's patch area that no slot uses.
fn spare_bytes(page: Page) -> List<Int> {
  page.fields.map(field => {
    field.end - field.split - (field.patches().slots() * field.kind.patch_bits()).ceil_div(8)
  })
}

test "equally busy counters get their spare bytes from a successor, but not from an alter" {
  adds = [3, 7, 2, 4, 9, 1, 5, 3]
  counters = List.filled_by(adds.size, i => Declaration { name: "c{i}", kind: :counter })
  page = Page.first("laps", counters, 512) else panic("it fits")
  var chip = chip_with(page)
  for index, count in adds {
    for value in 1..=count { expect page.update(edit chip, 0, index, u32(value)) }
  }

  next = page.successor(chip.cells(0), page.one_update(0, 4))
  renamed = plan.plan_fields(page.header.entries, [:rename("c0", "d0")])
  altered = page.altered(chip.cells(0), renamed) else panic("it fits")
  expect next.fields.map(field => field.room()) == altered.fields.map(field => field.room())
  expect spare_bytes(next).sum() == 0 and spare_bytes(altered).sum() > 0
}

test "a tombstone is the next generation's header, with no fields" {
  tombstone = first_face(each(77, 65_536)).tombstone()
  expect Page.read(tombstone.image()) == tombstone
  expect tombstone.label() == Label { record: "face", generation: 1, is_tombstone: true }

  // Images that are already saved depend on these bytes.
  expect tombstone.image().starts_with(seal.wrap(concat([[1, 0, 0, 0, 0, 0, 0, 0, 4], "face"])))
}

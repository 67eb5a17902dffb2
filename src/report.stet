// What `show` and `layout` print.
import ./area { Area }
import ./store { Store }
import ./usage

// Every value, by record name, and then every block's erase count.
pub fn values_and_erases(flash: Store) -> Text {
  var text = ""
  for (record, block) in records(flash) {
    page = flash.page(block)
    for index, entry in page.header.entries {
      text.add("{record} {entry.name} {entry.kind.format(flash.value(block, index))}\n")
    }
  }

  counts = flash.chip.blocks.map(block => block.erases)
  total = counts.sum(count => i128(count))
  text + "erases: {total} ({counts.map(count => "{count}").join(" ")})\n"
}

// Where each record is, and how much of each field's room is used.
pub fn layouts(flash: Store) -> Text {
  var text = ""
  for (record, block) in records(flash) {
    page = flash.page(block)
    cells = flash.chip.cells(block)
    text.add(
      "{record}: block {block}, rewritten {page.header.generation.with_noun("time", "times")}\n"
    )

    for index, field in page.fields {
      var parts: List<Text> = ["{field.room()} B"]
      if field.kind is :counter { parts.push("{fill(field.tally(), cells)} tally bits") }
      parts.push("{fill(field.patches(), cells)} slots")
      if usage.is_full(field, cells) { parts.push("used up") }
      text.add("  {page.header.entries[index].name} ({field.kind.name}): {parts.join(", ")}\n")
    }
  }

  text
}

fn fill(area: Area, cells: [u8]) -> Text { "{area.used(cells)}/{area.slots()}" }

// Each record's name and block. They're in order of name, since a rewrite moves a record.
fn records(flash: Store) -> List<(Text, Size)> {
  var found = List<(Text, Size)>()
  for block, held in flash.pages {
    if held is some(page) { found.push((page.header.record, block)) }
  }

  found.sorted()
}

// Works out from a page's own bits how a field was used, so that nothing has to be stored for it.
import ./chance { Activity }
import ./field { Field, patch_number, suits_tally }
import ./layout { Usage }

// A field has used up its room if an update didn't fit in it, or if it has nothing left.
pub fn observe(field: Field, cells: [u8], overflowed: Bool) -> Usage {
  require field.end <= cells.size, field.room() >= field.kind.min_room
  claim result.kind == field.kind and result.room == field.room()
  claim result.is_used_up == (overflowed or is_full(field, cells))

  room = field.room()
  is_used_up = overflowed or is_full(field, cells)
  bits = field.tally().used(cells) + field.patches().used(cells) * field.kind.patch_bits()
  Usage {
    kind: field.kind,
    room,
    used: if is_used_up { room } else { bits.ceil_div(8) },
    is_used_up,
    activity: activity(field, cells, overflowed),
  }
}

// An update that didn't fit counts as one more edit, of the field's average size.
fn activity(field: Field, cells: [u8], overflowed: Bool) -> Activity {
  require field.end <= cells.size

  patch_bits = field.kind.patch_bits()
  var seen = Activity {}
  if field.kind is :counter {
    for step in counter_steps(field, cells) {
      seen.add(1, bits_each: if suits_tally(step) { step } else { patch_bits })
    }
  } else {
    seen.add(field.patches().used(cells), bits_each: patch_bits)
  }

  if overflowed {
    seen.add(1, bits_each: if seen.edits == 0 { patch_bits } else { seen.bits / seen.edits })
  }

  seen
}

pub fn is_full(field: Field, cells: [u8]) -> Bool {
  require field.end <= cells.size

  // The claims about priority rest on this, so it's also stated in terms of the marks.
  claim result == every area in [field.tally(), field.patches()] {
    area.slots() == 0 or area.is_marked(cells, area.slots() - 1)
  }

  field.tally().used(cells) == field.tally().slots()
    and field.patches().used(cells) == field.patches().slots()
}

// The size of each change that a counter has had in this page, with those in its tally first.
pub fn counter_steps(field: Field, cells: [u8]) -> List<Int> {
  require field.end <= cells.size

  var steps = List<Int>(), tallied = 0, patched = field.base
  for slot in field.tally().marked_slots(cells) {
    steps.push(slot + 1 - tallied)
    tallied = slot + 1
  }

  for slot in field.patches().marked_slots(cells) {
    next = patch_number(field.patches().data(cells, slot))
    steps.push(i32.wrap(next -% patched))
    patched = next
  }

  steps
}

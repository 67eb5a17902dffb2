// What the store remembers of each whole page on the chip, even one that has been replaced. A list
// of labels has one for each block, or none if the block is blank or torn.
import ./name { Name }

pub data Label { record: Name, generation: Size, is_tombstone: Bool }

// The block and the generation of the record's newest page.
pub fn find_newest(labels: [Label?], record: Str) -> (Size, Size)? {
  claim if result is some((block, generation)) {
    block < labels.size
      and labels[block] is some(label)
      and label.record == record
      and label.generation == generation
  }

  claim every held in labels {
    if held is some(label) and label.record == record {
      result is some((_, generation)) and label.generation <= generation
    }
  }

  var newest: (Size, Size)? = none
  for block, held in labels {
    label = held else continue
    if label.record != record { continue }
    if newest is some((_, generation)) and generation > label.generation { continue }
    newest = (block, label.generation)
  }

  newest
}

// Whether the block has a tombstone, and an older page of its record is still on the chip. Erasing
// that tombstone could bring the older page back.
pub spec fn hides_a_page(labels: [Label?], block: Int) -> Bool {
  require 0 <= block < labels.size

  labels[block] is some(label) and label.is_tombstone and any held in labels {
    held is some(older) and older.record == label.record and older.generation < label.generation
  }
}

// Says of each block whether it hides a page.
pub fn needed_tombstones(labels: [Label?]) -> List<Bool> {
  claim result.size == labels.size
  claim every block in 0..labels.size { result[block] == hides_a_page(labels, block) }

  // Every rewrite asks this, and on a large chip, indexing the names takes longer than the rest.
  if not labels.any(held => held is some(label) and label.is_tombstone) {
    return List.filled(labels.size, false)
  }

  oldest = oldest_generations(labels)
  labels.map(held => {
    held is some(label) and label.is_tombstone and oldest.get(label.record) != label.generation
  })
}

fn oldest_generations(labels: [Label?]) -> Map<Text, Size> {
  claim every held in labels {
    if held is some(label) {
      result.get(label.record) is some(generation) and generation <= label.generation
    }
  }

  claim every record, generation in result {
    any held in labels {
      held is some(label) and label.record == record and label.generation == generation
    }
  }

  var oldest = Map<Text, Size>()
  for held in labels {
    label = held else continue
    if oldest.get(label.record) is some(generation) and generation < label.generation { continue }
    oldest[label.record] = label.generation
  }

  oldest
}

// Which pages a chip holds, and which of them are current. These are the terms of the claims about
// a restart, and none of this runs.
import ./chip { Block }
import ./label { Label, hides_a_page }
import ./page { Page, holds }

// Whether no block is damaged.
pub spec fn are_readable(blocks: [Block]) -> Bool {
  every block in blocks { holds(block.cells, page_in(block.cells)) }
}

// Each block's whole page, if it has one. That includes the pages that have been replaced.
pub spec fn pages_in(blocks: [Block]) -> List<Page?> {
  claim result.size == blocks.size
  claim every i, block in blocks { result[i] == page_in(block.cells) }

  blocks.map(block => page_in(block.cells))
}

pub spec fn page_in(cells: [u8]) -> Page? {
  opaque

  claim every found: Page? {
    if holds(cells, found) { result == found }
  }

  if 64 <= cells.size <= 65_536 {
    Page.read(cells) catch _ { none }
  } else {
    none
  }
}

pub spec fn are_labels_of(labels: [Label?], found: [Page?]) -> Bool {
  labels.size == found.size and every block, held in found { labels[block] == held?.label() }
}

// Whether `current` has, of the pages that were found, each record's highest generation and no
// other. If that one is a tombstone, it has none of the record's.
pub spec fn are_newest(current: [Page?], found: [Page?]) -> Bool {
  current.size == found.size
    and (every block, held in current { held is none or held == found[block] })
    and (every block, held in found {
      if held is some(page) {
        if current[block] is none {
          page.is_tombstone() or is_replaced(page, found)
        } else {
          not page.is_tombstone()
        }
      }
    })
    and every block in 0..found.size {
      every other in 0..found.size {
        if block != other
            and found[block] is some(page)
            and found[other] is some(rival)
            and page.header.record == rival.header.record {
          page.header.generation != rival.header.generation
            and (current[block] is none or page.header.generation > rival.header.generation)
        }
      }
    }
}

pub spec fn is_replaced(page: Page, found: [Page?]) -> Bool {
  any held in found {
    held is some(later)
      and later.header.record == page.header.record
      and later.header.generation > page.header.generation
  }
}

pub spec fn has_record(pages: [Page?], record: Str) -> Bool {
  any held in pages { held is some(page) and page.header.record == record }
}

// The cells leave no choice of current pages.
pub proof fn newest_are_unique(first: [Page?], second: [Page?], found: [Page?]) {
  require are_newest(first, found), are_newest(second, found)
  claim first == second
}

// Whether `fresh` is a later generation of the page that it replaces, or else a new record's that's
// later than any page left with its name.
pub spec fn may_install(current: [Page?], found: [Page?], fresh: Page, replaces: Size?) -> Bool {
  if replaces is some(retired) {
    retired < current.size
      and current[retired] is some(page)
      and fresh.header.record == page.header.record
      and fresh.header.generation > page.header.generation
  } else {
    not has_record(current, fresh.header.record) and every held in found {
      if held is some(page) and page.header.record == fresh.header.record {
        fresh.header.generation > page.header.generation
      }
    }
  }
}

// The current pages once `fresh` is in `block`, and the block that it replaces is a spare.
pub spec fn after_install(
  current: [Page?],
  block: Int,
  fresh: Page,
  replaces: Size?,
) -> List<Page?> {
  require 0 <= block < current.size and (replaces else 0) < current.size

  added = current.with_item_at(block, if fresh.is_tombstone() { none } else { fresh })
  if replaces is some(retired) { added.with_item_at(retired, none) } else { added }
}

// A page that's later than any other of its record takes over, whatever its spare held.
pub proof fn a_later_page_takes_over(
  current: [Page?],
  found: [Page?],
  block: Size,
  fresh: Page,
  replaces: Size?,
) {
  require are_newest(current, found), block < current.size and current[block] is none
  require are_newest(current, found.with_item_at(block, none))
  require may_install(current, found, fresh, replaces)
  claim are_newest(after_install(current, block, fresh, replaces), found.with_item_at(block, fresh))
}

// Nothing depends on what a spare holds.
pub proof fn a_spare_may_be_torn(current: [Page?], found: [Page?], labels: [Label?], block: Size) {
  require are_newest(current, found), block < current.size and current[block] is none
  require are_labels_of(labels, found), not hides_a_page(labels, block)
  claim are_newest(current, found.with_item_at(block, none))
}

// The record store. Each record has one current page. Any other block is a spare, which a new page
// may take, unless it holds a tombstone that's still needed.
//
// An update goes in place if it can. If not, the whole record is written to a spare as the next
// generation, which takes over at the moment that its header is whole. The old page is just left
// behind, and is only erased when a later rewrite needs its block.
//
// A record is removed in the same way, with a tombstone as its next generation. The tombstone is
// needed while an older page of its record is left. The oldest of those is always in a spare, so
// tombstones never cost the chip a record.
import ./bits { can_become, erased_byte }
import ./census { are_labels_of, are_newest, are_readable, has_record, page_in, pages_in }
import ./chip { Change, Chip, counts_its_erases, differ_only_in, max_blocks }
import ./header { Malformed, last_generation }
import ./label { Label, find_newest, hides_a_page, needed_tombstones }
import ./name { Name }
import ./page { Declaration, Page, declarations, holds }
import ./plan { Conflict, FieldChange, after_changes, has_twin_fields, plan_fields }
import ./power { Power, PowerCut }
import ./seal

// `pages` has each block's current page, if it has one. A tombstone is never current.
pub type Store { pub readonly chip: Chip, pub readonly pages: List<Page?>, labels: List<Label?> }
  claim @pages.size == @chip.blocks.size <= max_blocks
  claim every held in @pages {
    if held is some(current) { current.size == @chip.block_size }
  }

  // `pages` is just what the cells hold: each record's whole page with the highest generation. That
  // has to be so whenever a method ends, even in a power cut.
  claim are_readable(@chip.blocks) and are_newest(@pages, pages_in(@chip.blocks))
  claim are_labels_of(@labels, pages_in(@chip.blocks))
  claim @pages.has(none)

  // No erase goes uncounted, no count rises without one, and a call erases at most once.
  claim every method { counts_its_erases(old @chip.blocks, @chip.blocks) }
  claim every method { Chip.erase.calls.size <= 1 }
  claim every method {
    every block, was in old @chip.blocks {
      @chip.blocks[block].erases == was.erases or Chip.erase(block: block) called
    }
  }

// A block holds something that no power cut could have left there.
pub data Damaged { block: Size }

pub type CreateError =
  | exists
  | no_fields
  | repeated_field(Name)
  | too_large(needed: Size)
  | no_block

pub type AlterError = conflict(Conflict) | no_fields | too_large(needed: Size)

// Finds each record's current page. Recovering from a power cut takes nothing more, and no writes.
pub fn Store.mount(take chip: Chip) -> Store fails Damaged {
  require 0 < chip.blocks.size <= max_blocks
  spec whole = pages_in((old chip).blocks)
  claim terminates
  claim never panics
  claim if succeeds { result.chip == old chip }

  // It takes each record's whole page with the highest generation, unless that's a tombstone.
  claim if succeeds {
    are_readable(result.chip.blocks) and are_newest(result.pages, whole)
  }

  // It accepts every chip that has such pages and a spare, and no damaged block.
  claim every current: List<Page?> {
    if are_readable((old chip).blocks) and are_newest(current, whole) and current.has(none) {
      succeeds
    }
  }

  // So it finds the pages of any store that was running on these cells.
  claim every running: Store {
    if running.chip.blocks == (old chip).blocks { succeeds and result.pages == running.pages }
  }

  var pages = List<Page?>(), labels = List<Label?>()
  var newest = Map<Text, (Size, Size)>(), seen = Set<(Text, Size)>()
  for block in 0..chip.blocks.size {
    invariant pages.size == block
    invariant are_readable(chip.blocks[..block])
    invariant are_newest(pages, whole[..block])
    invariant are_labels_of(labels, whole[..block])
    invariant every held in whole[..block] {
      if held is some(earlier) {
        newest.get(earlier.header.record) is some((_, generation))
          and earlier.header.generation <= generation
      }
    }

    invariant every record, (at, generation) in newest {
      at < block
        and whole[at] is some(latest)
        and latest.header.record == record
        and latest.header.generation == generation
    }

    invariant every held in whole[..block] {
      if held is some(earlier) { seen.has((earlier.header.record, earlier.header.generation)) }
    }

    invariant every (record, generation) in seen {
      any held in whole[..block] {
        held is some(earlier)
          and earlier.header.record == record
          and earlier.header.generation == generation
      }
    }

    found = Page.read(chip.cells(block)) catch _ { fail Damaged { block } }
    prove found == whole[block]
    pages.push(none)
    labels.push(found?.label())
    candidate = found else continue
    (record, generation) = (candidate.header.record, candidate.header.generation)

    // No generation is written twice, so even two that have been replaced are damage.
    if seen.has((record, generation)) { fail Damaged { block } }
    seen.add((record, generation))

    if newest.get(record) is some((rival, rival_generation)) {
      if rival_generation > generation { continue }
      pages[rival] = none
    }

    newest[record] = (block, generation)
    if not candidate.is_tombstone() { pages[block] = candidate }
  }

  prove every current: List<Page?> {
    if are_newest(current, whole) { current == pages }
  } by {
    if are_newest(current, whole) { census.newest_are_unique(current, pages, whole) }
  }

  if not pages.has(none) { fail Damaged { block: pages.size - 1 } }
  Store { chip, pages, labels }
}

// When the power comes back, mounting succeeds and finds the same pages and values. So all that's
// claimed below of a store after a cut is also true of what the next command reads.
pub proof fn Store.survives_a_restart(self, chip: Chip) {
  require chip.blocks == @chip.blocks
  claim Store.mount(chip).pages == @pages
  claim every block, held in @pages {
    if held is some(current) {
      every index in 0..current.fields.size {
        Store.mount(chip).value(block, index) == @value(block, index)
      }
    }
  }
}

pub fn Store.set_power(edit self, power: Power) { @chip.power = power }

pub fn Store.take_changes(edit self) -> List<Change> { @chip.take_changes() }

// Returns the block that has the record's current page.
pub fn Store.find(self, record: Str) -> Size? {
  claim if result is some(block) {
    block < @pages.size and @pages[block] is some(current) and current.header.record == record
  } else {
    not has_record(@pages, record)
  }

  // There's only one such block.
  claim every block, held in @pages {
    if held is some(current) and current.header.record == record { result == block }
  }

  try @pages.find_where(held => held is some(current) and current.header.record == record)
}

pub fn Store.create(edit self, record: Name, declared: [Declaration])
    fails CreateError | PowerCut | Damaged {
  claim keeps_current_pages(old self, @chip)

  // If it finishes, a spare has become the record, with the declared fields and every value zero.
  claim if succeeds {
    any block, held in @pages {
      held is some(first)
        and (old @pages)[block] is none
        and @pages == (old @pages).with_item_at(block, first)
        and first.is_new(record, declared)
        and (first.header.generation == 0 or has_record(pages_in((old @chip).blocks), record))
        and every field in first.fields { field.value(@chip.cells(block)) == 0 }
    }
  }

  // A cut leaves no record, and a refusal changes nothing at all.
  claim if fails { @pages == old @pages }
  claim if fails PowerCut(_) { not has_record(@pages, record) }
  claim if fails CreateError(_) { @chip == old @chip }

  // It's refused for just these reasons. Otherwise only a failing supply can stop it, or a forged
  // page of that name that can't have a successor.
  claim if old @chip.power is :steady { never fails PowerCut(_) }
  claim if fails Damaged(_) {
    @chip == old @chip and any held in @labels {
      held is some(last) and last.record == record and last.generation == last_generation
    }
  }

  claim (fails CreateError(_))
    == (has_record(old @pages, record)
      or declared.is_empty()
      or repeats_a_name(declared)
      or not page.fits(record, declared, @chip.block_size)
      or (old @pages).count(held => held is none) < 2)

  if @find(record) is not none { fail CreateError.exists }
  if declared.is_empty() { fail CreateError.no_fields }
  var names = Set<Text>()
  for at, field in declared {
    invariant not repeats_a_name(declared[..at])
    invariant every earlier in declared[..at] { names.has(earlier.name) }
    invariant every name in names {
      any earlier in 0..at { declared[earlier].name == name }
    }

    if names.has(field.name) { fail CreateError.repeated_field(field.name) }
    names.add(field.name)
  }

  needed = page.size_needed(record, declared)
  if needed > @chip.block_size { fail CreateError.too_large(needed) }

  // One block always stays a spare, or a record that ran out of room could never change again.
  if @pages.count(held => held is none) < 2 { fail CreateError.no_block }
  first = Page.first(record, declared, @chip.block_size, @next_generation(record)) else never
  _ = @install(first, replaces: none)
}

// A name that's used again has to outrank its tombstone.
fn Store.next_generation(self, record: Str) -> Size fails Damaged {
  (block, generation) = find_newest(@labels, record) else return 0
  if generation == last_generation { fail Damaged { block } }
  generation + 1
}

spec fn repeats_a_name(declared: [Declaration]) -> Bool {
  any later in 0..declared.size {
    any earlier in 0..later { declared[earlier].name == declared[later].name }
  }
}

pub fn Store.page(self, block: Size) -> read Page {
  require block < @pages.size and @pages[block] is not none
  claim @pages[block] == result

  @pages[block] else never
}

// The value of the field at `index` in the record that's in `block`.
pub fn Store.value(self, block: Size, index: Size) -> u32 {
  require block < @pages.size and @pages[block] is some(current) and index < current.fields.size
  claim never panics

  @page(block).fields[index].value(@chip.cells(block))
}

// Sets that field, and returns the block that the record is in afterward.
pub fn Store.set(edit self, block: Size, index: Size, value: u32) -> Size fails PowerCut | Damaged {
  require block < @pages.size and @pages[block] is not none
  spec was = (old self).page(block)
  spec now_at = if succeeds { result } else { block }

  // If it finishes, that field has the new value. Wherever the power fails, it has the old one. The
  // record's other fields keep theirs.
  claim now_at < @pages.size
    and @pages[now_at] is some(now)
    and now.fields.size == was.fields.size
    and every i in 0..was.fields.size {
      now.fields[i].value(@chip.cells(now_at))
        == if i == index and succeeds {
          value
        } else {
          was.fields[i].value((old @chip).cells(block))
        }
    }

  // A record that moves goes to a spare, and its old block becomes one. The new page has the same
  // names and kinds, and gives priority to the fields that used up their room.
  claim if now_at == block {
    @pages == old @pages
  } else {
    (old @pages)[now_at] is none
      and @pages[now_at] is some(now)
      and @pages == (old @pages).with_item_at(now_at, now).with_item_at(block, none)
      and now.carries_on(was, (old @chip).cells(block), was.one_update(index, value))
      and not was.fields[index].can_take((old @chip).cells(block), value)
      and now.gives_priority(was, (old @chip).cells(block), was.one_update(index, value))
  }

  // No other record is touched, and no block is erased while it has a current page.
  claim keeps_other_records(old self, self, block)
  claim @chip.blocks[block].erases == (old @chip).blocks[block].erases

  // Only a failing supply can stop it, or a forged page that can't have a successor.
  claim if old @chip.power is :steady { never fails PowerCut(_) }
  claim if fails Damaged(_) {
    was.header.generation == last_generation and @chip == old @chip
  }

  // Setting a field to the value that it has flips no bits.
  claim if value == (old self).value(block, index) { succeeds and @chip == old @chip }

  // An update that fits in its field's room is made there.
  claim if was.fields[index].has_room_for((old @chip).cells(block), value) {
    now_at == block and Chip.erase never called
  }

  current = @pages[block] else never
  if current.update(edit @chip, block, index, value) { return block }

  rewrite(edit self, block, (last, cells) => last.successor(cells, last.one_update(index, value)))
}

// Sets the chosen fields of the record that's in `block` to zero, as one update. Returns the block
// that the record is in afterward.
pub fn Store.reset(edit self, block: Size, chosen: [Bool]) -> Size fails PowerCut | Damaged {
  require block < @pages.size and @pages[block] is some(held) and chosen.size == held.fields.size
  spec was = (old self).page(block)
  spec before = (old @chip).cells(block)
  spec now_at = if succeeds { result } else { block }

  // If it finishes, they're all zero. Wherever the power fails, they all have their old values. The
  // record's other fields keep theirs.
  claim now_at < @pages.size
    and @pages[now_at] is some(now)
    and now.fields.size == was.fields.size
    and every i in 0..was.fields.size {
      now.fields[i].value(@chip.cells(now_at))
        == if chosen[i] and succeeds { 0 } else { was.fields[i].value(before) }
    }

  // A record that moves does so as it would for a `set`, and no other record is touched.
  claim if now_at == block {
    @pages == old @pages
  } else {
    (old @pages)[now_at] is none
      and @pages[now_at] is some(now)
      and @pages == (old @pages).with_item_at(now_at, now).with_item_at(block, none)
      and now.carries_on(was, before, zero_updates(chosen))
      and now.gives_priority(was, before, zero_updates(chosen))
  }

  claim keeps_other_records(old self, self, block)
  claim @chip.blocks[block].erases == (old @chip).blocks[block].erases

  // Only a failing supply can stop it, or a forged page that can't have a successor.
  claim if old @chip.power is :steady { never fails PowerCut(_) }
  claim if fails Damaged(_) {
    was.header.generation == last_generation and @chip == old @chip
  }

  // If they're all zero already, no bits flip.
  claim if (every i, field in was.fields { not chosen[i] or field.value(before) == 0 }) {
    succeeds and @chip == old @chip
  }

  // If just one of them isn't, and its room can take a zero, it's changed there.
  claim every index, only in was.fields {
    if only.has_room_for(before, 0)
        and (every i, field in was.fields {
          i == index or not chosen[i] or field.value(before) == 0
        }) {
      now_at == block and Chip.erase never called
    }
  }

  (current, cells) = (@page(block), @chip.cells(block))
  changing = List.filled_by(chosen.size, i => chosen[i] and current.fields[i].value(cells) != 0)
  first = changing.find(true) else return block
  if not changing[first + 1..].has(true) { return @set(block, first, 0) }

  // Each patch takes effect by its own mark, so only a new page can change several fields at once.
  rewrite(edit self, block, (last, its_cells) => last.successor(its_cells, zero_updates(chosen)))
}

fn zero_updates(chosen: [Bool]) -> List<u32?> {
  chosen.map(is_chosen => if is_chosen { u32(0) } else { none })
}

// Makes the changes to the record that's in `block`, as one update. Returns the block that the
// record is in afterward.
pub fn Store.alter(edit self, block: Size, changes: [FieldChange]) -> Size
    fails AlterError | PowerCut | Damaged {
  require block < @pages.size and @pages[block] is not none
  spec was = (old self).page(block)
  spec before = (old @chip).cells(block)
  spec wanted = after_changes(was.header.entries, changes)
  claim keeps_current_pages(old self, @chip)

  // If it finishes, the record has the planned fields and values. A cut leaves it as it was.
  claim if succeeds {
    result < @pages.size
      and @pages[result] is some(now)
      and now.header.record == was.header.record
      and wanted is some(fields)
      and now.follows(@chip.cells(result), fields, was, before)
  }

  claim if fails { @pages == old @pages }

  // If it already had them, no bits flip. Otherwise it's one rewrite.
  claim if succeeds and wanted is some(fields) {
    if was.follows(before, fields, was, before) {
      result == block and @chip == old @chip and @pages == old @pages
    } else {
      (old @pages)[result] is none
        and @pages[result] is some(now)
        and @pages == (old @pages).with_item_at(result, now).with_item_at(block, none)
        and now.header.generation == was.header.generation + 1
        and now.serves_full_fields_first(fields, was, before)
    }
  }

  // It's refused for just these reasons. Otherwise only a failing supply or a forged page stops it.
  claim if not has_twin_fields(was.header.entries) {
    (fails AlterError(_))
      == not (wanted is some(fields)
        and not fields.is_empty()
        and page.fits(was.header.record, declarations(fields), was.size))
  }

  claim if fails AlterError(_) { @chip == old @chip }
  claim if old @chip.power is :steady { never fails PowerCut(_) }
  claim if fails Damaged(_) {
    @chip == old @chip
      and (was.header.generation == last_generation or has_twin_fields(was.header.entries))
  }

  current = @page(block)
  planned = plan_fields(current.header.entries, changes) catch failure {
    match failure {
      Conflict(conflict) => fail AlterError.conflict(conflict)
      Malformed(_) => fail Damaged { block }
    }
  }

  if planned.is_empty() { fail AlterError.no_fields }
  needed = page.size_needed(current.header.record, declarations(planned))
  if needed > current.size { fail AlterError.too_large(needed) }
  if current.is_unchanged_by(@chip.cells(block), planned) { return block }

  rewrite(edit self, block, (last, cells) => last.altered(cells, planned) else never)
}

// Removes the record that's in `block`.
pub fn Store.remove(edit self, block: Size) fails PowerCut | Damaged {
  require block < @pages.size and @pages[block] is not none
  spec was = (old self).page(block)
  claim keeps_current_pages(old self, @chip)

  // If it finishes, that page is gone and no other has taken its place. A cut leaves it as it was.
  claim @pages == if succeeds { (old @pages).with_item_at(block, none) } else { old @pages }
  claim if succeeds { not has_record(@pages, was.header.record) }

  // Only a failing supply can stop it, or a forged page that can't have a successor.
  claim if old @chip.power is :steady { never fails PowerCut(_) }
  claim if fails Damaged(_) {
    was.header.generation == last_generation and @chip == old @chip
  }

  _ = rewrite(edit self, block, (last, _) => last.tombstone())
}

// Replaces the page in `block` with the one that `next` makes from that page and its cells, and
// returns the new one's block. A forged page may be at the last generation, and so have no next.
// It isn't a method, since Store's claims would then need proving for any `next` at all.
inline fn rewrite(edit flash: Store, block: Size, next: fn(Page, [u8]) -> Page) -> Size
    fails PowerCut | Damaged {
  current = flash.page(block)
  if current.header.generation == last_generation { fail Damaged { block } }
  flash.install(next(current, flash.chip.cells(block)), replaces: block)
}

// Writes a page to a spare, and returns that block. The block that it replaces becomes a spare.
fn Store.install(edit self, fresh: Page, replaces: Size?) -> Size fails PowerCut {
  require fresh.size == @chip.block_size
  proved require census.may_install(@pages, pages_in(@chip.blocks), fresh, replaces)
  proved require replaces is not none or @pages.count(held => held is none) >= 2
  claim keeps_current_pages(old self, @chip)
  claim if old @chip.power is :steady { succeeds }
  claim if fails { @pages == old @pages }
  claim if succeeds {
    result < @pages.size
      and (old @pages)[result] is none
      and @pages == census.after_install(old @pages, result, fresh, replaces)
      and every field in fresh.fields { field.value(@chip.cells(result)) == field.base }
  }

  // It takes the spare that was chosen for its wear.
  claim if succeeds { Store.choose_spare returned result }

  // A block is erased only if no spare can take the page as it is.
  claim before Chip.erase(chip, _) {
    every block, held in old @pages {
      held is not none or not can_become(chip.cells(block), fresh.image())
    }
  }

  claim before Chip.erase(chip, _) { not chip.has_a_blank_block() }

  image = fresh.image()
  block = @choose_spare(image)

  // If the power fails, only this spare has changed. If it lasts, the fresh page takes over.
  spec found = pages_in(@chip.blocks)
  proof census.a_spare_may_be_torn(@pages, found, @labels, block)
  proof census.a_later_page_takes_over(@pages, found, block, fresh, replaces)

  // Keeping a tombstone never costs an erase, since its block would have needed one too.
  prove every other in 0..@pages.size {
    if hides_a_page(@labels, other) { not can_become(@chip.cells(other), image) }
  } by {
    if found[other] is some(kept) { kept.cannot_be_overwritten(@chip.cells(other), fresh, image) }
  }

  write_page(edit @chip, block, fresh, image) catch cut {
    // An erase may have stopped before it reached the old page's header.
    if seal.open(@chip.cells(block)) is :torn { @labels[block] = none }
    fail cut
  }

  @labels[block] = fresh.label()
  if not fresh.is_tombstone() { @pages[block] = fresh }
  if replaces is some(retired) { @pages[retired] = none }
  block
}

// Erases the block if it has to, and writes the page, whose image is given.
fn write_page(edit chip: Chip, block: Size, fresh: Page, image: [u8]) fails PowerCut {
  require block < chip.blocks.size, fresh.size == chip.block_size, image.size == fresh.size
  spec before = (old chip).cells(block)
  spec found = pages_in((old chip).blocks)
  proved require holds(image, fresh) and are_readable(chip.blocks)
  proved require every i in fresh.header_size..fresh.size { image[i] == erased_byte }
  claim differ_only_in(old chip, chip, block, 0, fresh.size)
  claim if succeeds { chip.cells(block) == image }
  claim if old chip.power is :steady { succeeds }

  // A cut leaves what was there or a torn block, and never the new page.
  claim if fails {
    holds(chip.cells(block), page_in(before)) or holds(chip.cells(block), none)
  } by {
    if can_become(chip.cells(block), before) {
      page.erasing_only_tears(before, chip.cells(block), page_in(before))
    }

    if can_become(chip.cells(block)[..fresh.header_size], image[..fresh.header_size]) {
      fresh.lasts_while_its_header_does(image, chip.cells(block))
    }
  }

  claim if succeeds {
    are_readable(chip.blocks) and pages_in(chip.blocks) == found.with_item_at(block, fresh)
  }

  claim if fails {
    are_readable(chip.blocks)
      and (pages_in(chip.blocks) == found
        or pages_in(chip.blocks) == found.with_item_at(block, none))
  }

  if not can_become(chip.cells(block), image) { chip.erase(block) }
  chip.write(block, 0, image[..fresh.header_size])
}

spec fn Store.is_spare(self, block: Int) -> Bool {
  0 <= block < @pages.size and @pages[block] is none and not hides_a_page(@labels, block)
}

// Chooses the least worn of the spares that can take the image without an erase, or else of them
// all.
fn Store.choose_spare(self, image: [u8]) -> Size {
  claim @is_spare(result)
  claim can_become(@chip.cells(result), image) or every block in 0..@pages.size {
    not @is_spare(block) or not can_become(@chip.cells(block), image)
  }

  claim every block in 0..@pages.size {
    if @is_spare(block)
        and can_become(@chip.cells(block), image) == can_become(@chip.cells(result), image) {
      @chip.blocks[result].erases <= @chip.blocks[block].erases
    }
  }

  is_needed = needed_tombstones(@labels)
  var spares = List<Size>()
  for block, held in @pages {
    invariant every earlier in 0..block { not @is_spare(earlier) or spares.has(earlier) }

    if held is none and not is_needed[block] { spares.push(block) }
  }

  spares.sort_by_int(spare => @chip.blocks[spare].erases)
  spares.first_where(spare => can_become(@chip.cells(spare), image)) else spares.first() else never
}

// Whether each block that had a current page has the same cells in `chip`, and no more erases.
spec fn keeps_current_pages(before: Store, chip: Chip) -> Bool {
  chip.block_size == before.chip.block_size
    and chip.blocks.size == before.pages.size
    and every block, held in before.pages {
      held is none or chip.blocks[block] == before.chip.blocks[block]
    }
}

// Whether each record but the one that was in `block` has the same page, cells and erase count.
spec fn keeps_other_records(before: Store, after: Store, block: Int) -> Bool {
  after.pages.size == before.pages.size and every other, held in before.pages {
    held is none
      or other == block
      or (after.pages[other] == held and after.chip.blocks[other] == before.chip.blocks[other])
  }
}

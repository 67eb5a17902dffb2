// Tells which fields of one kind look equally busy, and edited in random order. A crowded page is
// rewritten after only a few edits of each field, so their use can differ widely by chance alone.
//
// The thresholds here were found by trial, and wear.tests checks what they cost.

// A field's edits in one page. `squares` adds up the square of the bits that each of them needed.
pub data Activity { edits: Size = 0, bits: Size = 0, squares: Size = 0 }

pub fn Activity.add(edit self, edits: Size, bits_each: Size) {
  @edits += edits
  @bits += edits * bits_each
  @squares += edits * bits_each * bits_each
}

pub type EquallyBusy = all_fields | edited_fields | no_fields

pub fn EquallyBusy.includes(self, field: Activity) -> Bool {
  match self {
    :all_fields => true
    :edited_fields => field.edits > 0
    :no_fields => false
  }
}

// With fewer fields, chance does little harm. With fewer of them edited, there's nothing to go by.
const min_fields = 4
const min_edited = 3

// Where this many fields had just one edit, others that are as busy may well have had none.
const many_single_edits = 4

pub fn find_equally_busy(fields: [Activity]) -> EquallyBusy {
  counts = fields.map(field => field.edits)
  edited = fields.filter(field => field.edits > 0)
  if edited.size < min_edited or are_neighbors_alike(counts) or do_many_share_a_count(counts) {
    return :no_fields
  }

  if is_within_chance(fields) { return :all_fields }
  if not is_within_chance(edited) { return :no_fields }
  if counts.count(count => count == 1) >= many_single_edits { :all_fields } else { :edited_fields }
}

// Whether the fields' bits are spread no more widely than random edits would leave them, give or
// take about two standard deviations.
fn is_within_chance(fields: [Activity]) -> Bool {
  // Both of these are the variance, times the square of the number of fields.
  total = fields.sum(field => field.bits)
  observed = fields.size * fields.sum(field => field.bits.pow(2)) - total.pow(2)
  expected = fields.size * fields.sum(field => field.squares)

  root = fields.size.isqrt()
  fields.size >= min_fields and observed * root <= expected * (root + 3)
}

// This is a sign that the fields are edited in their order. At random, these squares would add up
// to about twice the edits.
fn are_neighbors_alike(counts: [Size]) -> Bool {
  var squares = 0
  for i in 1..counts.size { squares += (counts[i] - counts[i - 1]).pow(2) }
  squares <= counts.sum()
}

// Whether half of the edited fields have the same count, which is a sign that they take turns. But
// while any field is idle, it's also usual at random for many to have had one edit.
fn do_many_share_a_count(counts: [Size]) -> Bool {
  edited = counts.filter(count => count > 0)
  var fields_with = Map<Size, Int>()
  for count in edited { fields_with.increment(count) }
  fields_with.any((count, fields) => {
    2 * fields >= edited.size and (count > 1 or edited.size == counts.size)
  })
}

fn page(record: Name, generation: Size) -> Label? {
  Label { record, generation, is_tombstone: false }
}

fn tombstone(record: Name, generation: Size) -> Label? {
  Label { record, generation, is_tombstone: true }
}

test "a record's newest page may be its tombstone" {
  labels = [page("a", 1), none, tombstone("a", 2), page("b", 7), page("a", 0)]
  expect find_newest(labels, "a") == (2, 2)
  expect find_newest(labels, "b") == (3, 7)
  expect find_newest(labels, "c") is none
}

test "a tombstone is needed only while its record has an older page" {
  expect needed_tombstones([tombstone("a", 5), page("a", 1), page("a", 4)]) == [true, false, false]
  expect needed_tombstones([tombstone("a", 5), page("b", 1), none]) == [false, false, false]
  expect needed_tombstones([tombstone("a", 5), page("a", 6)]) == [false, false]
}

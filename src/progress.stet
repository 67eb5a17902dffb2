// Says which of a script's lines made each of the chip's changes.

// `starts` has, for each line that was begun, how many changes came before it.
pub type Progress { starts: List<Size> }
  claim every later in 0..@starts.size {
    every earlier in 0..later { @starts[earlier] <= @starts[later] }
  }

pub fn Progress.new() -> Progress { Progress { starts: [] } }

pub fn Progress.begin_line(edit self, changes_before: Size) {
  if @starts.last() is some(start) and start > changes_before { panic("changes only add up") }
  @starts.push(changes_before)
}

// The line that's being saved once this many changes have been. That's the last if they all have,
// and the first if no line has been begun.
pub fn Progress.line_at(self, saved: Size) -> Int {
  claim 1 <= result <= max(@starts.size, 1)

  // The lines before it have had all their changes saved, and those after it none.
  claim result == 1 or @starts[result - 1] <= saved
  claim every later in result..@starts.size { saved < @starts[later] }

  max(@starts.partition_point(start => start <= saved), 1)
}

pub fn Progress.is_between_lines(self, saved: Size) -> Bool {
  claim result == @starts.has(saved)

  @starts.get(@line_at(saved) - 1) == saved
}

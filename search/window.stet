// The largest of the values in a window that only slides forward. Each value is asked for at most
// twice, so the window's width doesn't matter.

pub type Window {
  // Going back from `split`, the largest value so far at each position that's still in the window.
  older: List<Int>,
  split: Size,

  // The largest value from `split` up to `end`.
  newer: Int,
  end: Size,
} where split <= end

pub fn Window.new() -> Window { Window { older: [], split: 0, newer: 0, end: 0 } }

pub fn Window.clear(edit self) { @older.clear() }

// Returns the largest value from `first` up to `end`, and at least 0. Until the window is cleared,
// neither of its ends may move back, and the values in it may not change.
pub inline fn Window.slide(edit self, first: Size, end: Size, value_at: fn(Int) -> Int) -> Int {
  @older.truncate(max(@split - first, 0))
  if @older.last() is some(largest) {
    for at in @end..end { @newer = max(@newer, value_at(at)) }

    @end = max(@end, end)
    return max(largest, @newer)
  }

  var largest = 0
  for at in reverse first..end {
    largest = max(largest, value_at(at))
    @older.push(largest)
  }

  (@split, @end, @newer) = (end, end, 0)
  largest
}

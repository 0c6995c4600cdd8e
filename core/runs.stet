// A set of numbers that's kept as runs, so that one search finds the nearest number that's absent,
// however many lie between.

import sorted { SortedMap }

// Maps the start of each run to the number after its last. Runs never touch.
pub type Runs { ends: SortedMap<Int, Int> }

pub fn Runs.new() -> Runs { Runs { ends: SortedMap.new() } }

pub fn Runs.add(edit self, number: Size) {
  if @run_around(number) is not none { return }
  start = @run_around(number - 1)?.start else number
  end = @ends.remove(number + 1) else { number + 1 }
  _ = @ends.put(start, end)
}

// The least number that's absent, and is at least `number`.
pub fn Runs.absent_at_least(self, number: Size) -> Size { @run_around(number)?.end else number }

// The greatest number that's absent, is less than `number`, and isn't negative.
pub fn Runs.absent_below(self, number: Size) -> Size? {
  start = @run_around(number - 1)?.start else number
  Size.of(start - 1)
}

data Run { start: Int, end: Int }

fn Runs.run_around(self, number: Int) -> Run? {
  var earlier = @ends.iter().at_most(number).descending()
  entry = try earlier.next()
  if number < entry.value { Run { start: entry.key, end: entry.value } } else { none }
}

// A sorted list of numbers that can quickly say how many of them are at most a given one.
//
// The numbers' range is cut into equal buckets, about as many as there are numbers, and a search
// looks in just one. That takes constant time if the numbers are spread out, and is a binary search
// if they're bunched together.

// A number's bucket is `number >> shift`. `starts` has the position in `values` at which each
// bucket begins, followed by the position at which the last one ends.
pub type Ranks {
  pub readonly values: List<Size>,
  starts: List<Size>,
  shift: Int where 0 <= it < 64,
}
  claim @values.is_sorted() and @starts.last() == @values.size
  claim every bucket, start in @starts {
    start <= @values.size
      and every position, value in @values { (position < start) == ((value >> @shift) < bucket) }
  }

pub fn Ranks.new(take values: List<Size>) -> Ranks {
  require values.is_sorted()
  claim result.values == old values

  largest = values.last() else 0
  shift = max(u64(largest).bit_width() - u64(values.size).bit_width(), 0)
  var starts = List<Size>()
  for position, value in values {
    invariant starts.size == if position == 0 { 0 } else { (values[position - 1] >> shift) + 1 }
    invariant every bucket, start in starts {
      start <= position
        and every at, other in values { (at < start) == ((other >> shift) < bucket) }
    }

    starts.grow_to((value >> shift) + 1, position)
  }

  starts.push(values.size)
  Ranks { values, starts, shift }
}

pub fn Ranks.count_at_most(self, limit: Size) -> Size {
  claim result <= @values.size
  claim every position, value in @values { (position < result) == (value <= limit) }

  bucket = limit >> @shift
  if bucket + 1 >= @starts.size { return @values.size }
  start = @starts[bucket]
  start + @values[start..@starts[bucket + 1]].partition_point(value => value <= limit)
}

// A sorted list of numbers that can quickly say how many of them are at most a given one.
//
// The numbers' range is cut into equal buckets, and a search looks in just one. If the numbers are
// spread out then no bucket has two of them, and that takes one comparison. If they're bunched
// together, it's a binary search.

must not panic

const max_buckets_per_value = 2

// A number's bucket is `number >> shift`.
pub type Ranks {
  pub readonly values: List<Size>,
  buckets: List<Bucket>,
  shift: Int where 0 <= it < 64,
}
  claim every value in @values { value >> @shift < @buckets.size }
  claim @values.is_sorted()
  claim every number, bucket in @buckets { bucket.describes(@values, @shift, number) }

// `before` is how many values the earlier buckets have. `only` is this bucket's value, unless it
// has none or several.
data Bucket { before: Size, only: Int }

spec fn Bucket.describes(self, values: [Size], shift: Int, number: Int) -> Bool {
  @before <= values.size
    and (every position, value in values { (position < @before) == ((value >> shift) < number) })
    and (if @only == no_value {
      every value in values { value >> shift != number }
    })
    and (if @only != no_value and @only != several_values {
      @before < values.size
        and values[@before] == @only
        and @only >> shift == number
        and (@before + 1 == values.size or values[@before + 1] >> shift > number)
    })
}

pub spec fn Ranks.covers(self, limit: Int) -> Bool {
  0 <= limit and limit >> @shift < @buckets.size
}

const no_value = Int.max_value()
const several_values = -1

// It can be asked about the numbers up to `largest`.
pub fn Ranks.new(take values: List<Size>, largest: Size) -> Ranks {
  proved require values.is_sorted(), every value in values { value <= largest }
  claim result.values == old values and result.covers(largest)

  shift = bucket_width(values, largest).bit_width() - 1
  var buckets = List<Bucket>(), before = 0
  buckets.reserve_exact((largest >> shift) + 1)
  for number in 0..(largest >> shift) + 1 {
    invariant buckets.size == number and 0 <= before <= values.size
    invariant every position, value in values { (position < before) == ((value >> shift) < number) }
    invariant every earlier, bucket in buckets { bucket.describes(values, shift, earlier) }

    var end = before
    while end < values.size and values[end] >> shift == number {
      invariant before <= end <= values.size
      invariant every position in before..end { values[position] >> shift == number }

      end += 1
    }

    only = if end == before {
      no_value
    } else if end == before + 1 {
      values[before]
    } else {
      several_values
    }

    buckets.push(Bucket { before, only })
    before = end
  }

  Ranks { values, buckets, shift }
}

// The smallest gap between the values, unless that would make too many buckets.
fn bucket_width(values: [Size], largest: Size) -> Int {
  proved require values.is_sorted()
  claim result > 0

  var gap = largest
  for position in 1..values.size { gap = min(gap, values[position] - values[position - 1]) }
  max(gap, 2 * largest / (max_buckets_per_value * (values.size + 1)) + 1)
}

pub inline fn Ranks.count_at_most(self, limit: Size) -> Int {
  proved require @covers(limit)
  claim 0 <= result <= @values.size
  claim every position, value in @values { (position < result) == (value <= limit) }

  bucket = @buckets[limit >> @shift]
  if bucket.only != several_values { return bucket.before + Int(bucket.only <= limit) }
  @search(limit)
}

// Gives the same answer by a binary search of one bucket.
pub fn Ranks.search(self, limit: Size) -> Size {
  proved require @covers(limit)
  claim result <= @values.size
  claim every position, value in @values { (position < result) == (value <= limit) }

  number = limit >> @shift
  start = @buckets[number].before
  end = @buckets.get(number + 1)?.before else @values.size
  start + @values[start..end].partition_point(value => value <= limit)
}

import random

type Small = Int where 0 <= it < 24

test "it finds the same gaps as a search of a list" (numbers: List<Small>) {
  var map = PackedMap(26, 0)
  for number in numbers { map.put(number, 0) }
  absent = List.filled_by(26, number => number).filter(number => not numbers.any(n => n == number))
  for from in 0..26 {
    expect absent.first_where(number => number >= from) == map.absent_at_least(from)
    expect absent.last_where(number => number < from) == map.absent_below(from)
  }
}

test "a number joins the runs on both sides of it" {
  var map = PackedMap(5000, 0)
  for number in 0..5000 by 2 { map.put(number, 0) }
  for number in 1..5000 by 2 { map.put(number, 0) }
  expect map.size() == 5000
  expect map.absent_at_least(17) == 5000 and map.absent_below(5000) is none
}

test "it agrees with a Map, for numbers of any width" (seed: u64) {
  var rng = random.new(seed), model = Map<Int, Int>()
  max_key = rng.between(0, 1 << rng.between(0, 56))
  max_value = rng.between(0, 1 << rng.between(0, 57))
  var map = PackedMap(max_key, max_value)

  // The keys come in runs, which may be long enough to fill a leaf.
  for _ in 0..rng.below(12) {
    first = rng.between(0, max_key)
    step = 1 << (rng.below(2) * rng.below(50))
    for key in first..=min(first + step * rng.below(1 << rng.below(11)), max_key) by step {
      model[key] = rng.between(0, max_value)
      map.put(key, model[key])
    }
  }

  keys = model.keys().sorted()
  expect map.keys() == keys and map.size() == keys.size
  for key, value in model { expect map.get(key) == value }
  for _ in 0..10 {
    from = ((rng.choice(keys) else 0) + rng.between(-1, 1)).clamp(0, max_key)
    end = from + rng.below(1 << rng.below(57))
    expect map.get(from) == model.get(from)
    expect map.first_in(from, end)?.key == keys.first_where(key => from <= key < end)

    var above = from, below = from - 1
    while model.has(above) { above += 1 }
    while model.has(below) { below -= 1 }
    expect map.absent_at_least(from) == above and map.absent_below(from) == Size.of(below)
  }
}

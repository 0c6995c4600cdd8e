import ./geometry { Mechanics, Zone }

// It turns once in 10 ms, and its longest seek is 101 cylinders.
fn sample() -> Motion {
  Motion(Geometry {
    heads: 2,
    zones: [
      Zone { cylinders: 100, sectors_per_track: 3 },
      Zone { cylinders: 2, sectors_per_track: 2 },
    ],
    mechanics: Mechanics { rpm: 6000, head_switch: 500us, adjacent_seek: 1ms, full_seek: 9ms },
  })
}

test "a seek's time grows with the square root of its distance" {
  expect [0, 1, 26, 101].map(distance => sample().seek_ns(distance))
    == [0, 1_000_000, 5_000_000, 9_000_000]
}

test "rounding doesn't add up over many turns" {
  expect sample().tick_ns(Divisor(3), 1) == 3_333_333
  expect sample().tick_ns(Divisor(3), 3_000_000_002) == 10_000_000_006_666_666
  expect sample().tick_ns(Divisor(3), Int.max_value()) is none
}

test "the next tick is the first that the head isn't late for" (size: u16, time_ns: Size) {
  motion = sample()
  track_size = Int(size) + 1
  tick = motion.next_tick(track_size, time_ns)
  expect motion.tick_ns(Divisor(track_size), tick) is some(start) and start >= time_ns
  if tick > 0 {
    expect motion.tick_ns(Divisor(track_size), tick - 1) is some(missed) and missed < time_ns
  }
}

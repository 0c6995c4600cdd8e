// How long the arm takes to move, and when each sector passes under it.
//
// The platter never stops, and sector 0 begins to pass at time 0. On a track of n sectors, a *tick*
// counts the sectors that have passed since then, so tick t is the start of sector t % n. Times are
// worked out from ticks and then rounded down, so rounding errors never add up.

must not panic

import ./divisor { Divisor, Natural }
import ./geometry as shape { Geometry, max_move_ns, revolution_ns }

pub type Motion {
  revolution_ns: Divisor,
  pub readonly head_switch_ns: Size,
  adjacent_seek_ns: Size,
  seek_spread_ns: Size,  // How much longer a full seek takes.
  distance_spread: F64,  // How many more cylinders it crosses, or 1 if that's none.
}
  claim @adjacent_seek_ns + @seek_spread_ns <= max_move_ns
  claim @revolution_ns.value <= 1 << 36

pub spec fn Motion.turn_ns(self) -> Int { @revolution_ns.value }

pub fn Motion.new(geometry: Geometry) -> Motion {
  proved require shape.is_valid(geometry)
  claim result.turn_ns() >= geometry.zones[0].sectors_per_track

  mechanics = geometry.mechanics
  Motion {
    revolution_ns: Divisor(revolution_ns(mechanics.rpm)),
    head_switch_ns: mechanics.head_switch.micros() * 1000,
    adjacent_seek_ns: mechanics.adjacent_seek.micros() * 1000,
    seek_spread_ns: (mechanics.full_seek - mechanics.adjacent_seek).micros() * 1000,
    distance_spread: F64(max(shape.cylinder_count(geometry) - 2, 1)),
  }
}

// How long it takes to reach a track that's `distance` cylinders away. The heads switch while the
// arm seeks, and the move ends when both are done.
pub inline fn Motion.move_ns(self, distance: Natural, switches_head: Bool) -> Natural {
  claim result <= max_move_ns and result + 2 * @turn_ns() <= @longest_run_ns()

  max(@seek_ns(distance), @head_switch_ns * Int(switches_head))
}

// No run takes longer than the slowest move, a turn's wait and a turn's read.
pub fn Motion.longest_run_ns(self) -> Natural {
  max(@adjacent_seek_ns + @seek_spread_ns, @head_switch_ns) + 2 * @revolution_ns.value
}

// An arm speeds up for half of its way and brakes for the rest, so the time grows with the square
// root of the distance.
inline fn Motion.seek_ns(self, distance: Natural) -> Natural {
  claim result <= max_move_ns

  // This has no branch, since a trace mixes seeks with requests that need none.
  share = (F64(max(distance - 1, 0)) / @distance_spread).sqrt()
  extra_ns = (F64(@seek_spread_ns) * share).to_int_clamped(0, @seek_spread_ns)
  @adjacent_seek_ns * Int(distance > 0) + extra_ns
}

// How long it is from `time_ns` until the platter is next `angle_ns` into a turn.
pub inline fn Motion.wait_ns(self, time_ns: Natural, angle_ns: Natural) -> Int {
  proved require angle_ns < @turn_ns()
  claim 0 <= result < @turn_ns()

  ahead_ns = angle_ns - @revolution_ns.divide(time_ns).remainder
  ahead_ns + @revolution_ns.value * Int(ahead_ns < 0)
}

// The first tick that isn't before `time_ns`.
pub fn Motion.next_tick(self, track_size: Size, time_ns: Natural) -> Natural {
  require track_size <= @revolution_ns.value
  claim result <= time_ns

  time_ns.mul_div(track_size, @revolution_ns.value, :ceiling) else never
}

// When a tick comes, or none if that's too late for an Int.
pub inline fn Motion.tick_ns(self, track_size: Divisor, tick: Natural) -> Natural? {
  claim if result is some(time_ns) { time_ns == tick * @turn_ns() / track_size.value }
  claim if tick <= track_size.value { result is some(time_ns) and time_ns <= @turn_ns() }

  if tick.checked_mul(@revolution_ns.value) is some(product) {
    return track_size.divide(product).quotient
  }

  try tick.mul_div(@revolution_ns.value, track_size.value, :floor)
}

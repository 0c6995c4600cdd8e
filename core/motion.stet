// How long the arm takes to move, and when each sector passes under it.
//
// The platter never stops, and sector 0 begins to pass at time 0. On a track of n sectors, a *tick*
// counts the sectors that have passed since then, so tick t is the start of sector t % n. Times are
// worked out from ticks and then rounded down, so rounding errors never add up.

import ./divisor { Natural }
import ./geometry { Geometry, revolution_ns }

pub type Motion {
  revolution_ns: Size where it > 0,
  pub readonly head_switch_ns: Size,
  adjacent_seek_ns: Size,
  full_seek_ns: Size,
  longest_seek: Size,  // In cylinders.
} where adjacent_seek_ns <= full_seek_ns

// The geometry has to have passed `validate`.
pub fn Motion.new(geometry: Geometry) -> Motion {
  mechanics = geometry.mechanics
  Motion {
    revolution_ns: revolution_ns(mechanics.rpm),
    head_switch_ns: mechanics.head_switch.micros() * 1000,
    adjacent_seek_ns: mechanics.adjacent_seek.micros() * 1000,
    full_seek_ns: mechanics.full_seek.micros() * 1000,
    longest_seek: geometry.zones.sum(zone => zone.cylinders) - 1,
  }
}

// An arm speeds up for half of its way and brakes for the rest, so the time grows with the square
// root of the distance.
pub fn Motion.seek_ns(self, distance: Size) -> Size {
  if distance == 0 { return 0 }
  if distance == 1 { return @adjacent_seek_ns }
  spread = @full_seek_ns - @adjacent_seek_ns
  share = (F64(distance - 1) / F64(@longest_seek - 1)).sqrt()
  @adjacent_seek_ns + (F64(spread) * share).to_int_clamped(0, spread)
}

// The first tick that isn't before `time_ns`.
pub fn Motion.next_tick(self, track_size: Size, time_ns: Natural) -> Natural {
  require track_size <= @revolution_ns

  time_ns.mul_div(track_size, @revolution_ns, :ceiling) else never
}

// When a tick comes, or none if that's too late for an Int.
pub fn Motion.tick_ns(self, track_size: Size, tick: Natural) -> Int? {
  require track_size > 0

  tick.mul_div(@revolution_ns, track_size, :floor)
}

// Follows the arm through a transfer, one sweep at a time.

must not panic

import ./divisor { Divisor }
import ./band { SectorSweep }
import ./motion { Motion }

// Where the arm is, which head is selected, and when. The time sets the platter's angle, since
// sector 0 begins to pass at time 0. To let a disk idle, add to `time_ns`.
pub data Arm { cylinder: Int = 0, head: Int = 0, time_ns: Int = 0 }

// The three parts of a transfer's time, and the arm that the next transfer starts from.
pub data Transfer {
  seek_ns: Int = 0,     // Getting the head to the first block's track.
  latency_ns: Int = 0,  // Waiting there for that block to come around.
  media_ns: Int = 0,    // From the first block's start to the last one's end, with any detours.
  end: Arm,
}

// Any transfer that a disk returns meets the requirement.
pub fn Transfer.total_ns(self) -> Int {
  require Int.min_value() <= @seek_ns + @latency_ns <= Int.max_value()
  require Int.min_value() <= @seek_ns + @latency_ns + @media_ns <= Int.max_value()

  @seek_ns + @latency_ns + @media_ns
}

// True if its parts add up to the time from `arm` to its end, and none of them is negative.
pub spec fn Transfer.starts_from(self, arm: Arm) -> Bool {
  @seek_ns >= 0
    and @latency_ns >= 0
    and @media_ns >= 0
    and arm.time_ns + @seek_ns + @latency_ns + @media_ns == @end.time_ns
}

pub type TransferError = blocks_not_on_disk | arm_not_on_disk | time_out_of_range

TransferError is Shown {
  fn text(self) -> Text {
    match self {
      :blocks_not_on_disk => "that isn't a range of the disk's blocks"
      :arm_not_on_disk => "the disk doesn't have the arm's cylinder or head"
      :time_out_of_range => "a transfer has to start and end between 0 and 2^63 - 1 ns"
    }
  }
}

pub inline fn pass_over(sweep: SectorSweep, arm: Arm, motion: Motion) -> Transfer
    fails TransferError {
  proved require sweep.is_in_order() and sweep.first.cylinder >= 0
  proved require arm.cylinder >= 0 and arm.time_ns >= 0
  claim if fails { fails :time_out_of_range }
  claim if succeeds {
    result.starts_from(arm)
      and result.end.cylinder == sweep.last_cylinder
      and result.end.head == sweep.last_head
  }

  // This is what `has_time_for` relies on.
  claim if succeeds and (sweep.end_tick else 0) <= sweep.first.sector + sweep.track_size.value {
    result.end.time_ns - arm.time_ns <= motion.longest_run_ns()
  }

  distance = (sweep.first.cylinder - arm.cylinder).abs()
  seek_ns = motion.move_ns(distance, switches_head: sweep.first.head != arm.head)
  arrival_ns = later(arm.time_ns, seek_ns)

  // These are measured from the start of the turn in which the first sector passes.
  start_ns = time_of(sweep.first.sector, sweep.track_size, motion)
  end_ns = time_of(sweep.end_tick, sweep.track_size, motion)

  proof ticks_are_in_order(
    sweep.first.sector,
    sweep.end_tick else 0,
    sweep.track_size.value,
    motion.turn_ns(),
  )
  latency_ns = motion.wait_ns(arrival_ns, start_ns)
  media_ns = end_ns - start_ns
  time_ns = later(later(arrival_ns, latency_ns), media_ns)
  end = Arm { cylinder: sweep.last_cylinder, head: sweep.last_head, time_ns }
  Transfer { seek_ns, latency_ns, media_ns, end }
}

// True if the clock has room for this many runs, wherever they lie.
pub fn has_time_for(runs: Size, arm: Arm, motion: Motion) -> Bool {
  i128(runs) * motion.longest_run_ns() + arm.time_ns <= Int.max_value()
}

inline fn later(time_ns: Int, by_ns: Int) -> Int fails TransferError {
  time_ns.checked_add(by_ns) else fail :time_out_of_range
}

// A tick takes at least 1 ns, so if one doesn't fit in an Int then nor does its time.
inline fn time_of(tick: Int?, track_size: Divisor, motion: Motion) -> Int fails TransferError {
  proved require (tick else 0) >= 0
  claim if fails { fails :time_out_of_range }
  claim if succeeds {
    tick is some(ticks) and result == ticks * motion.turn_ns() / track_size.value
  }

  narrow_tick = tick else fail :time_out_of_range
  motion.tick_ns(track_size, narrow_tick) else fail :time_out_of_range
}

proof fn ticks_are_in_order(sector: Int, end_tick: Int, track_size: Int, turn_ns: Int) {
  require 0 <= sector < track_size, sector <= end_tick, turn_ns > 0
  claim 0 <= sector * turn_ns / track_size < turn_ns
  claim sector * turn_ns / track_size <= end_tick * turn_ns / track_size
  claim if end_tick <= sector + track_size {
    end_tick * turn_ns / track_size <= sector * turn_ns / track_size + turn_ns
  }
}

// Follows the arm through a transfer, one extent at a time.

import ./divisor { Divisor }
import ./band { Extent }
import ./motion { Motion }

// Where the arm is, which head is selected, and when. The time sets the platter's angle, since
// sector 0 begins to pass at time 0. To let a disk idle, add to `time_ns`.
pub data Arm { cylinder: Int = 0, head: Int = 0, time_ns: Int = 0 }

// The three parts of a transfer's time, and the arm that the next transfer starts from.
pub data Transfer {
  seek_ns: Int = 0,     // Getting the head to the first block's track.
  latency_ns: Int = 0,  // Waiting there for that block to come around.
  media_ns: Int = 0,    // From the first block's start to the last one's end, with any detours.
  end: Arm,
}

pub fn Transfer.total_ns(self) -> Int { @seek_ns + @latency_ns + @media_ns }

pub type TransferError = blocks_not_on_disk | arm_not_on_disk | time_out_of_range

TransferError is Shown {
  fn text(self) -> Text {
    match self {
      :blocks_not_on_disk => "that isn't a range of the disk's blocks"
      :arm_not_on_disk => "the disk doesn't have the arm's cylinder or head"
      :time_out_of_range => "a transfer has to start and end between 0 and 2^63 - 1 ns"
    }
  }
}

// The arm has to be on the disk, at a time that isn't negative.
pub inline fn pass_over(extent: Extent, arm: Arm, motion: Motion) -> Transfer fails TransferError {
  distance = (extent.first.cylinder - arm.cylinder).abs()
  is_head_switch = (distance == 0) & (extent.first.head != arm.head)
  seek_ns = motion.seek_ns(distance) + motion.head_switch_ns * Int(is_head_switch)
  arrival_ns = later(arm.time_ns, seek_ns)

  // These are measured from the start of the turn in which the first sector passes.
  start_ns = time_of(extent.first.sector, extent.track_size, motion)
  end_ns = time_of(extent.end_tick, extent.track_size, motion)

  latency_ns = motion.wait_ns(arrival_ns, start_ns)
  media_ns = end_ns - start_ns
  time_ns = later(later(arrival_ns, latency_ns), media_ns)
  end = Arm { cylinder: extent.last_cylinder, head: extent.last_head, time_ns }
  Transfer { seek_ns, latency_ns, media_ns, end }
}

inline fn later(time_ns: Int, by_ns: Int) -> Int fails TransferError {
  time_ns.checked_add(by_ns) else fail :time_out_of_range
}

// A tick takes at least 1 ns, so if one doesn't fit in an Int then nor does its time.
inline fn time_of(tick: Int?, track_size: Divisor, motion: Motion) -> Int fails TransferError {
  narrow_tick = tick else fail :time_out_of_range
  motion.tick_ns(track_size, narrow_tick) else fail :time_out_of_range
}

// Follows the arm through a transfer, one extent at a time.

import ./layout { Extent }
import ./motion { Motion }

// Where the arm is, which head is selected, and when. The time sets the platter's angle, since
// sector 0 begins to pass at time 0. To let a disk idle, add to `time_ns`.
pub data Arm { cylinder: Int = 0, head: Int = 0, time_ns: Int = 0 }

// The three parts of a transfer's time, and the arm that the next transfer starts from.
pub data Transfer {
  seek_ns: Int = 0,     // Getting the head to the first block's track.
  latency_ns: Int = 0,  // Waiting there for that block to come around.
  media_ns: Int = 0,    // From the first block's start to the last one's end, with any detours.
  end: Arm,
}

pub fn Transfer.total_ns(self) -> Int { @seek_ns + @latency_ns + @media_ns }

pub type TransferError = blocks_not_on_disk | arm_not_on_disk | time_out_of_range

TransferError is Shown {
  fn text(self) -> Text {
    match self {
      :blocks_not_on_disk => "that isn't a range of the disk's blocks"
      :arm_not_on_disk => "the disk doesn't have the arm's cylinder or head"
      :time_out_of_range => "a transfer has to start and end between 0 and 2^63 - 1 ns"
    }
  }
}

// The arm has to be on the disk, at a time that isn't negative.
pub fn pass_over(extent: Extent, arm: Arm, motion: Motion) -> Transfer fails TransferError {
  seek_ns = if extent.first.cylinder != arm.cylinder {
    motion.seek_ns((extent.first.cylinder - arm.cylinder).abs())
  } else if extent.first.head != arm.head {
    motion.head_switch_ns
  } else {
    0
  }

  size = extent.track_size
  arrival_ns = arm.time_ns.checked_add(seek_ns) else fail :time_out_of_range
  arrival = motion.next_tick(size, arrival_ns)
  start = i128(arrival) + (extent.first.sector - arrival).floor_mod(size)
  start_ns = time_of(start, size, motion)
  end_ns = time_of(start + extent.ticks, size, motion)
  Transfer {
    seek_ns,
    latency_ns: start_ns - arrival_ns,
    media_ns: end_ns - start_ns,
    end: Arm { cylinder: extent.last.cylinder, head: extent.last.head, time_ns: end_ns },
  }
}

// A tick takes at least 1 ns, so if one doesn't fit in an Int then nor does its time.
fn time_of(tick: i128, track_size: Size, motion: Motion) -> Int fails TransferError {
  narrow_tick = Int.of(tick) else fail :time_out_of_range
  motion.tick_ns(track_size, narrow_tick) else fail :time_out_of_range
}

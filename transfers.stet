// The time that it takes to read or write a range of blocks.

part of platter

// Estimates how long it takes to read or write `count` blocks in order, starting from `arm`. The
// work grows with the zones and defects that it crosses, and not with `count`. It's `simd` for
// the same reason as `locate`.
pub simd fn Disk.transfer(self, arm: Arm, first_block: Int, count: Int) -> Transfer
    fails TransferError {
  spec has_blocks = 0 <= first_block <= first_block + count <= @block_count
  claim (fails :blocks_not_on_disk) == not has_blocks
  claim (fails :arm_not_on_disk) == (has_blocks and not @layout.has_track(arm.cylinder, arm.head))

  // Its parts add up to the time that passes, and it leaves the arm on the disk.
  claim if succeeds {
    result.starts_from(arm) and @layout.has_track(result.end.cylinder, result.end.head)
  }

  @check_request(arm, first_block, count)

  // Nearly every transfer is a single sweep.
  if count > 0 and @blocks.index.count_if_plain(first_block, count - 1) is some(slipped) {
    sweep = @layout.slot_sweep(first_block, slipped, count)
    if sweep.count == count { return timing.pass_over(sweep, arm, @motion) }
  }

  @transfer_by_sweeps(arm, first_block, first_block + count)
}

// A transfer and a timeline are refused for the same faults, in the same order.
inline fn Disk.check_request(self, arm: Arm, first_block: Int, count: Int) fails TransferError {
  if not @has_blocks(first_block, count) { fail :blocks_not_on_disk }
  if not @layout.has_track(arm.cylinder, arm.head) { fail :arm_not_on_disk }
  if arm.time_ns < 0 { fail :time_out_of_range }
}

inline fn Disk.has_blocks(self, first_block: Int, count: Int) -> Bool {
  first_block >= 0 and count >= 0 and count <= @block_count - first_block
}

fn Disk.transfer_by_sweeps(self, arm: Arm, first_block: Size, end_block: Size) -> Transfer
    fails TransferError {
  proved require end_block <= @block_count
  proved require @layout.has_track(arm.cylinder, arm.head) and arm.time_ns >= 0
  claim if fails { fails :time_out_of_range }
  claim if succeeds {
    result.starts_from(arm) and @layout.has_track(result.end.cylinder, result.end.head)
  }

  var whole = Transfer { end: arm }, block = first_block
  while block < end_block {
    // The parts add up to the time so far, which is why their sums can't overflow.
    invariant whole.starts_from(arm) and @layout.has_track(whole.end.cylinder, whole.end.head)
    invariant block > first_block or whole.end == arm
    decreases end_block - block

    sweep = @sweep(block, end_block)
    part = timing.pass_over(sweep, whole.end, @motion)
    whole = if block == first_block {
      part
    } else {
      Transfer { ..whole, media_ns: whole.media_ns + part.total_ns(), end: part.end }
    }

    block += sweep.count
  }

  whole
}

// The sectors of the blocks from `block` on, stopping before `end_block`. It stops at the next zone
// or defect, or after one moved block.
fn Disk.sweep(self, block: Size, end_block: Size) -> SectorSweep {
  proved require block < end_block <= @block_count
  claim @layout.has_sweep(result) and result.count <= end_block - block
  claim @lies_at(block, result.first)

  placed = @blocks.placed_from(block, end_block)
  match placed.place {
    :slot(slot) => @layout.slot_sweep(slot, 0, placed.count)
    :spare(spare) => @layout.track_sweep(@layout.locate_spare(spare), 1)
  }
}

// Up to `most_runs` whole runs from `block` on, and how many they are. It stops at the next zone or
// defect, or after one run of moved blocks.
//
// A timeline's limit is in runs, so `check_clock` needs this count. `sweep` could be this with no
// limit, but a transfer has no use for the count, which makes a long one 10 to 20% slower.
fn Disk.sweep_of_runs(self, block: Size, end_block: Size, most_runs: Int) -> (SectorSweep, Int) {
  proved require block < end_block <= @block_count and most_runs > 0
  claim @layout.has_sweep(result.0) and result.0.count <= end_block - block
  claim 0 < result.1 <= most_runs

  placed = @blocks.placed_from(block, end_block)
  match placed.place {
    :slot(slot) => {
      within = @layout.slots_on_tracks(slot, placed.count, most_tracks: most_runs)
      (@layout.slot_sweep(slot, 0, within.slots), within.tracks)
    }
    :spare(spare) => {
      run = @moved_run_from(block, end_block, @layout.locate_spare(spare))
      (@layout.track_sweep(run.location, run.count), 1)
    }
  }
}

// The queries that answer with a list, so that a caller needn't try every block or sector.

part of platter

// Consecutive blocks in consecutive sectors of one track, from `location` on. Sector 0 follows the
// track's highest. Either all of them have moved to spares, or none has.
pub data Run { first_block: Int, count: Int, location: Location, has_moved: Bool }

// Lists the runs of `count` blocks in order, and stops after `limit` of them. Each is as long as it
// can be, so asking again from the next block gives the rest.
pub fn Disk.runs(self, first_block: Int, count: Int, limit: Int) -> List<Run> fails TransferError {
  if not @has_blocks(first_block, count) { fail :blocks_not_on_disk }

  end_block = first_block + count
  var runs = List<Run>(), block = first_block
  while block < end_block and runs.size < limit {
    run = @run_from(block, end_block)
    runs.push(run)
    block += run.count
  }

  runs
}

// The longest run that starts with `block`, and stops before `end_block`.
fn Disk.run_from(self, block: Size, end_block: Size) -> Run {
  proved require block < end_block <= @block_count

  if @blocks.spare_of(block) is some(spare) {
    return @moved_run_from(block, end_block, @layout.locate_spare(spare))
  }

  location = @home(block)
  stretch = @blocks.stretch(block, min(end_block, block + @layout.slots_left_on_track(location)))
  Run { first_block: block, count: stretch.count, location, has_moved: false }
}

// This goes by sectors and not by the spares' numbers, since on a track that's all spares, the
// first comes around right after the last.
fn Disk.moved_run_from(self, block: Size, end_block: Size, location: Location) -> Run {
  proved require block < end_block <= @block_count

  var count = 1
  while block + count < end_block {
    spare = @blocks.spare_of(block + count) else break
    if @layout.locate_spare(spare) != @layout.sector_after(location, count) { break }
    count += 1
  }

  Run { first_block: block, count, location, has_moved: true }
}

// A run, and when it passes the head.
pub data TimedRun {
  run: Run,
  move_ns: Int,  // Getting the head to its track.
  wait_ns: Int,  // Waiting there for its first sector.
  read_ns: Int,  // From that sector's start to the last one's end.
  end: Arm,
}

// Lists the same runs as `runs`, with the times that they take in a transfer from `arm`.
pub fn Disk.timeline(self, arm: Arm, first_block: Int, count: Int, limit: Int) -> List<TimedRun>
    fails TransferError {
  if not @has_blocks(first_block, count) { fail :blocks_not_on_disk }

  // Every run has a block, so these are sure to be listed. Their transfer refuses a bad arm, and
  // can find that the clock runs out without listing billions of runs first.
  _ = @transfer(arm, first_block, limit.clamp(0, count))

  end_block = first_block + count
  var timeline = List<TimedRun>(), block = first_block
  while block < end_block and timeline.size < limit {
    run = @run_from(block, end_block)
    timeline.push(@time_run(timeline.last()?.end else arm, run))
    block += run.count
  }

  timeline
}

fn Disk.time_run(self, arm: Arm, run: Run) -> TimedRun fails TransferError {
  part = timing.pass_over(@layout.sector_extent(run.location, run.count), arm, @motion)
  TimedRun {
    run,
    move_ns: part.seek_ns,
    wait_ns: part.latency_ns,
    read_ns: part.media_ns,
    end: part.end,
  }
}

// Consecutive sectors of one track that have one use. Sector 0 follows the track's highest.
pub data Stretch { first_sector: Int, count: Int, usage: Usage }

// An Int here is the stretch's first block, and the others follow it in order.
pub type Usage =
  | unmoved_blocks(Int)
  | moved_blocks(Int)
  | free_spares
  | factory_defects
  | grown_defects

// Lists what a track holds, once around from the sector where the stagger starts it. Each stretch
// is as long as it can be, but the last never joins the first. Returns none if there's no such
// track.
pub fn Disk.track_map(self, cylinder: Int, head: Int) -> List<Stretch>? {
  if not @layout.has_track(cylinder, head) { return none }

  start = @layout.track_start(cylinder, head)
  size = @layout.track_size(cylinder)
  var stretches = List<Stretch>(), steps = 0
  while steps < size {
    stretch = @stretch_from(@layout.sector_after(start, steps), size - steps)
    stretches.push(stretch)
    steps += stretch.count
  }

  stretches
}

// The longest stretch that starts at `location`, which is the first of its track's last `left`
// sectors.
fn Disk.stretch_from(self, location: Location, left: Size) -> Stretch {
  first_sector = location.sector
  place = @layout.place_at(location) else never
  match @contents_of(place) {
    :block(block) => {
      run = @run_from(block, min(block + left, @block_count))
      usage: Usage = if run.has_moved { :moved_blocks(block) } else { :unmoved_blocks(block) }
      Stretch { first_sector, count: run.count, usage }
    }
    :free_spare => {
      :spare(spare) = place else never
      Stretch { first_sector, count: @spares.count_free_from(spare, left), usage: :free_spares }
    }
    :factory_defect => {
      Stretch { first_sector, count: @count_alike(location, left), usage: :factory_defects }
    }
    :grown_defect => {
      Stretch { first_sector, count: @count_alike(location, left), usage: :grown_defects }
    }
  }
}

// How many sectors in a row have the same contents as this one, up to `most`. It tries each of
// them, so it's only for defects.
fn Disk.count_alike(self, location: Location, most: Size) -> Int {
  contents = @contents(location)
  var count = 1
  while count < most and @contents(@layout.sector_after(location, count)) == contents { count += 1 }

  count
}

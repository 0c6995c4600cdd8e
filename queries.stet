// The queries that answer with a list, so that a caller needn't try every block or sector.

part of platter

// Consecutive blocks in consecutive sectors of one track, from `location` on. Sector 0 follows the
// track's highest. Either all of them have moved to spares, or none has.
pub data Run { first_block: Int, count: Int, location: Location, has_moved: Bool }

// True if the sector that's `step` into a run holds the block that's `step` into it, and is a spare
// just if the run says that its blocks have moved.
pub spec fn Disk.fits_run(self, run: Run, step: Int) -> Bool {
  location = @layout.after(run.location, step)
  @use_of(location) is some(:block(block))
    and block == run.first_block + step
    and @is_spare(location) == run.has_moved
}

// True if a run tells the truth, and is as long as it can be without passing `end_block`.
pub spec fn Disk.is_run(self, run: Run, end_block: Int) -> Bool {
  @layout.has(run.location)
    and 0 < run.count <= end_block - run.first_block
    and (every step in 0..run.count { @fits_run(run, step) })
    and (run.first_block + run.count == end_block or not @fits_run(run, run.count))
}

// True if these are a range's first runs, each starting where the one before it ends.
pub spec fn Disk.are_runs(self, runs: [Run], first_block: Int, end_block: Int) -> Bool {
  every at, run in runs {
    run.first_block == block_after(runs[..at], first_block) and @is_run(run, end_block)
  }
}

// True if these are all of a range's runs, or else as many as the limit allows.
pub spec fn Disk.are_all_runs(self, runs: [Run], first_block: Int, count: Int, limit: Int) -> Bool {
  @are_runs(runs, first_block, first_block + count)
    and runs.size <= max(limit, 0)
    and (runs.size >= limit or block_after(runs, first_block) == first_block + count)
}

spec fn block_after(runs: [Run], first_block: Int) -> Int {
  if runs.last() is some(run) { run.first_block + run.count } else { first_block }
}

// Lists the runs of `count` blocks in order, and stops after `limit` of them. Each is as long as it
// can be, so asking again from the next block gives the rest.
pub fn Disk.runs(self, first_block: Int, count: Int, limit: Int) -> List<Run> fails TransferError {
  claim if 0 <= first_block <= first_block + count <= @block_count {
    succeeds and @are_all_runs(result, first_block, count, limit)
  } else {
    fails :blocks_not_on_disk
  }

  if not @has_blocks(first_block, count) { fail :blocks_not_on_disk }

  end_block = first_block + count
  var runs = List<Run>(), block = first_block
  while block < end_block and runs.size < limit {
    invariant block == block_after(runs, first_block) and first_block <= block <= end_block
    decreases end_block - block

    run = @run_from(block, end_block)
    runs.push(run)
    block += run.count
  }

  runs
}

// The longest run that starts with `block`, and stops before `end_block`.
fn Disk.run_from(self, block: Size, end_block: Size) -> Run {
  proved require block < end_block <= @block_count
  claim result.first_block == block and @is_run(result, end_block)

  if @blocks.spare_of(block) is some(spare) {
    return @moved_run_from(block, end_block, @layout.locate_spare(spare))
  }

  location = @home(block)
  placed = @blocks.placed_from(block, min(end_block, block + @layout.slots_left_on_track(location)))
  run = Run { first_block: block, count: placed.count, location, has_moved: false }
  proof laying.places_are_on_disk(@layout, location)
  proof run_fits_tables(self, run)
  run
}

// This goes by sectors and not by the spares' numbers, since on a track that's all spares, the
// first comes around right after the last.
fn Disk.moved_run_from(self, block: Size, end_block: Size, location: Location) -> Run {
  proved require block < end_block <= @block_count
  proved require @layout.has(location) and @lies_in_spare(block, location)
  claim result.first_block == block and @is_run(result, end_block)

  proof laying.steps_go_around(@layout, location, 0)
  var count = 1
  while block + count < end_block
      and @has_moved_to(block + count, @layout.sector_after(location, count)) {
    invariant 0 < count <= end_block - block
    invariant every step in 0..count { @lies_in_spare(block + step, @layout.after(location, step)) }

    count += 1
  }

  run = Run { first_block: block, count, location, has_moved: true }
  proof run_fits_tables(self, run)
  run
}

fn Disk.has_moved_to(self, block: Size, location: Location) -> Bool {
  proved require block < @block_count
  claim result == @lies_in_spare(block, location)

  found = @layout.locate_spare(@blocks.spare_of(block) else return false)
  proof laying.places_are_in_order(@layout, found, location)
  found == location
}

// A run, and when it passes the head.
pub data TimedRun {
  run: Run,
  move_ns: Int,  // Getting the head to its track.
  wait_ns: Int,  // Waiting there for its first sector.
  read_ns: Int,  // From that sector's start to the last one's end.
  end: Arm,
}

// True if its times add up to the time from `arm` to its end, none of them is negative, and it ends
// on its own track.
pub spec fn TimedRun.starts_from(self, arm: Arm) -> Bool {
  part = Transfer { seek_ns: @move_ns, latency_ns: @wait_ns, media_ns: @read_ns, end: @end }
  part.starts_from(arm)
    and @end.cylinder == @run.location.cylinder
    and @end.head == @run.location.head
}

// True if each run starts from the arm that the one before it left.
pub spec fn is_unbroken(timeline: [TimedRun], arm: Arm) -> Bool {
  every at, timed in timeline {
    timed.starts_from(if at == 0 { arm } else { timeline[at - 1].end })
  }
}

// Lists the same runs as `runs`, with the times that they take in a transfer from `arm`.
pub fn Disk.timeline(self, arm: Arm, first_block: Int, count: Int, limit: Int) -> List<TimedRun>
    fails TransferError {
  spec has_blocks = 0 <= first_block <= first_block + count <= @block_count
  claim (fails :blocks_not_on_disk) == not has_blocks
  claim (fails :arm_not_on_disk) == (has_blocks and not @layout.has_track(arm.cylinder, arm.head))
  claim if succeeds {
    @are_all_runs(result.map(timed => timed.run), first_block, count, limit)
      and is_unbroken(result, arm)
  }

  @check_request(arm, first_block, count)

  // There may be billions of runs, so a refusal has to come before any are listed.
  end_block = first_block + count
  most_runs = limit.clamp(0, count)
  if not timing.has_time_for(most_runs, arm, @motion) {
    @check_clock(arm, first_block, end_block, most_runs)
  }

  var timeline = List<TimedRun>(), block = first_block, now = arm
  spec var runs: [Run] = []
  while block < end_block and timeline.size < limit {
    invariant runs == timeline.map(timed => timed.run)
    invariant @are_runs(runs, first_block, end_block) and runs.size <= max(limit, 0)
    invariant block == block_after(runs, first_block) and first_block <= block <= end_block
    invariant is_unbroken(timeline, arm) and now == (timeline.last()?.end else arm)
    decreases end_block - block

    next = @time_run(now, @run_from(block, end_block))
    timeline.push(next)
    spec runs = runs + [next.run]
    block += next.run.count
    now = next.end
  }

  timeline
}

// Fails if the clock runs out within a range's first runs. The work grows with the zones and
// defects that those cross, and not with their number.
fn Disk.check_clock(self, arm: Arm, first_block: Size, end_block: Size, most_runs: Size)
    fails TransferError {
  proved require end_block <= @block_count and arm.cylinder >= 0 and arm.time_ns >= 0
  claim if fails { fails :time_out_of_range }

  var block = first_block, runs_left: Int = most_runs, now = arm
  while block < end_block and runs_left > 0 {
    decreases end_block - block

    (sweep, runs) = @sweep_of_runs(block, end_block, runs_left)
    now = timing.pass_over(sweep, now, @motion).end
    block += sweep.count
    runs_left -= runs
  }
}

fn Disk.time_run(self, arm: Arm, run: Run) -> TimedRun fails TransferError {
  proved require @layout.has(run.location) and 0 < run.count <= @block_count
  proved require arm.cylinder >= 0 and arm.time_ns >= 0
  claim if succeeds {
    result.run == run and result.starts_from(arm)
  } else {
    fails :time_out_of_range
  }

  part = timing.pass_over(@layout.track_sweep(run.location, run.count), arm, @motion)
  TimedRun {
    run,
    move_ns: part.seek_ns,
    wait_ns: part.latency_ns,
    read_ns: part.media_ns,
    end: part.end,
  }
}

// Consecutive sectors of one track that have one use. Sector 0 follows the track's highest.
pub data Stretch { first_sector: Int, count: Int, usage: Usage }

// An Int here is the stretch's first block, and the others follow it in order.
pub type Usage =
  | unmoved_blocks(Int)
  | moved_blocks(Int)
  | free_spares
  | factory_defects
  | grown_defects

// True if the sector that's `step` after `first` has the use that a stretch from there gives it.
pub spec fn Disk.fits_stretch(self, first: Location, usage: Usage, step: Int) -> Bool {
  location = @layout.after(first, step)
  contents = @use_of(location) else return false
  match contents {
    :block(block) if @is_spare(location) => usage is :moved_blocks(from) and block == from + step
    :block(block) => usage is :unmoved_blocks(from) and block == from + step
    :free_spare => usage is :free_spares
    :factory_defect => usage is :factory_defects
    :grown_defect => usage is :grown_defects
  }
}

// True if a stretch starts at `first`, tells the truth, and is as long as it can be before the
// track's start comes around.
pub spec fn Disk.is_stretch(self, stretch: Stretch, first: Location) -> Bool {
  left = @layout.left_on_track(first)
  stretch.first_sector == first.sector
    and 0 < stretch.count <= left
    and (every step in 0..stretch.count { @fits_stretch(first, stretch.usage, step) })
    and (stretch.count == left or not @fits_stretch(first, stretch.usage, stretch.count))
}

// True if these are a track's first stretches, each starting where the ones before it end.
pub spec fn Disk.are_stretches(self, stretches: [Stretch], cylinder: Size, head: Size) -> Bool {
  every at, stretch in stretches {
    first = Location { cylinder, head, sector: stretch.first_sector }
    @layout.has(first)
      and @layout.steps_to(first) == sectors_in(stretches[..at])
      and @is_stretch(stretch, first)
  }
}

pub spec fn sectors_in(stretches: [Stretch]) -> Int { stretches.sum(stretch => stretch.count) }

// Lists what a track holds, once around from the sector where the stagger starts it. Each stretch
// is as long as it can be, but the last never joins the first. Returns none if there's no such
// track.
pub fn Disk.track_map(self, cylinder: Int, head: Int) -> List<Stretch>? {
  claim (result is not none) == @layout.has_track(cylinder, head)
  claim if result is some(map) {
    @are_stretches(map, cylinder, head) and sectors_in(map) == @layout.sectors_on(cylinder)
  }

  if not @layout.has_track(cylinder, head) { return none }

  start = @layout.track_start(cylinder, head)
  size = @layout.track_size(cylinder)
  var stretches = List<Stretch>(), steps = 0
  while steps < size {
    invariant steps == sectors_in(stretches) and 0 <= steps <= size
    decreases size - steps

    proof laying.steps_go_around(@layout, start, steps)
    stretch = @stretch_from(@layout.sector_after(start, steps), size - steps)
    stretches.push(stretch)
    steps += stretch.count
  }

  stretches
}

// The longest stretch that starts at `location`, which is the first of its track's last `left`
// sectors.
fn Disk.stretch_from(self, location: Location, left: Size) -> Stretch {
  proved require @layout.has(location) and left > 0 and left == @layout.left_on_track(location)
  claim @is_stretch(result, location)

  proof laying.places_are_on_disk(@layout, location)
  proof laying.steps_go_around(@layout, location, 0)
  first_sector = location.sector
  place = @layout.place_at(location) else never
  match @contents_of(place) {
    :block(block) => {
      proof block_is_where_tables_say(self, block, location)
      proof block_has_one_sector(self, block, location)

      // A run of moved blocks could go on past the track's start, where the map ends.
      run = @run_from(block, min(block + left, @block_count))
      proof laying.steps_go_around(@layout, run.location, 0)
      prove @fits_run(run, 0)
      prove run.location == location
      proof blocks_are_on_disk(self, block + run.count)
      usage: Usage = if run.has_moved { :moved_blocks(block) } else { :unmoved_blocks(block) }
      Stretch { first_sector, count: run.count, usage }
    }
    :free_spare => {
      :spare(spare) = place else never
      proof track_ends_with_spares(self, location, spare)
      Stretch { first_sector, count: @spares.count_free_from(spare, left), usage: :free_spares }
    }
    :factory_defect => {
      Stretch { first_sector, count: @count_alike(location, left), usage: :factory_defects }
    }
    :grown_defect => {
      Stretch { first_sector, count: @count_alike(location, left), usage: :grown_defects }
    }
  }
}

// How many sectors in a row have the same contents as this one, up to `most`. It tries each of
// them, so it's only for defects.
fn Disk.count_alike(self, location: Location, most: Size) -> Int {
  proved require @layout.has(location) and most > 0
  claim 0 < result <= most
  claim every step in 1..result { @use_of(@layout.after(location, step)) == @use_of(location) }
  claim result == most or @use_of(@layout.after(location, result)) != @use_of(location)

  contents = @contents(location)
  var count = 1
  while count < most and @contents(@layout.sector_after(location, count)) == contents { count += 1 }

  count
}

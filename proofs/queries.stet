// The lemmas behind queries.stet's claims.

part of platter

spec fn Disk.lies_in_spare(self, block: Int, location: Location) -> Bool {
  @blocks.moved_to(block) is some(spare) and @layout.spare_at(location) == spare
}

spec fn Disk.tables_fit_run(self, run: Run, step: Int) -> Bool {
  @lies_at(run.first_block + step, @layout.after(run.location, step))
    and (@blocks.moved_to(run.first_block + step) is not none) == run.has_moved
}

proof fn run_fits_tables(disk: Disk, run: Run) {
  claim every step: Int { disk.fits_run(run, step) == disk.tables_fit_run(run, step) } by {
    block_is_where_tables_say(disk, run.first_block + step, disk.layout.after(run.location, step))
  }
}

proof fn track_ends_with_spares(disk: Disk, location: Location, spare: Int) {
  require disk.layout.has(location), disk.layout.spare_at(location) == spare

  claim every step in 0..disk.layout.left_on_track(location) {
    disk.use_of(disk.layout.after(location, step)) == disk.spares.use_of(spare + step)
  } by {
    laying.spares_fill_track(disk.layout, location, step)
  }
}

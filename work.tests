// Holds each call to the work that README.md allows it. A test measures CPU time by counting steps,
// so these limits don't depend on the machine.

import tasks
import ./platter { Arm, Disk, Geometry, Location, Mechanics, Zone }

const heads = 18
const cylinders = 1 << 19
const track_size = 600

// For a call, and for each zone or defect that it deals with. Most take about 1 µs.
const allowance = 5us

fn geometry(zone_count: Size) -> Geometry {
  zone = Zone {
    cylinders: cylinders / zone_count,
    sectors_per_track: track_size,
    spares_per_cylinder: 4,
  }

  mechanics = Mechanics { rpm: 7200, head_switch: 700us, adjacent_seek: 1ms, full_seek: 16ms }
  Geometry { heads, zones: List.filled(zone_count, zone), mechanics }
}

// The test fails if the call takes longer than this many zones and defects allow.
fn with_time_for<R: Copy + Owned, E: Copy>(count: Int, call: concurrent fn() -> R fails E) -> R
    fails E | tasks.StopReport {
  tasks.isolated(limits: tasks.Limits { cpu: :total(allowance * (count + 1)) }, () => call())
}

test "a patch of factory defects doesn't slow a transfer that never crosses it" {
  // One surface is ruined at its outer edge.
  patch = List.filled_by(100_000, at => Location {
    cylinder: at / track_size,
    head: 3,
    sector: at % track_size,
  })

  var disk = Disk(geometry(1), patch)
  first = disk.block_count / 2
  for at in 0..1000 {
    _ = disk.add_defect(disk.locate(first + at * 1_000_000) else panic("no block"))
  }

  expect with_time_for(1000, () => disk.transfer(Arm {}, first, disk.block_count - first)) succeeds
}

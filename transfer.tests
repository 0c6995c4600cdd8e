import ./support/pairs { add_defect_to_both, plain_pair }
import ./platter { Arm, Disk, Geometry, Location, Mechanics, Transfer, Zone }
import ./support/samples { Recipe, instant, ms, small }

test "a transfer is a seek, a wait, and the sectors that pass" {
  // Block 19 is sector 4 of cylinder 1.
  expect Disk(small).transfer(Arm {}, 19, 2) == Transfer {
    seek_ns: 3 * ms,
    latency_ns: 1 * ms,
    media_ns: 2 * ms,
    end: Arm { cylinder: 1, head: 0, time_ns: 6 * ms },
  }
}

test "a sector that's just missed costs almost a turn" {
  expect Disk(small).transfer(Arm {}, 0, 1).latency_ns == 0
  expect Disk(small).transfer(Arm { time_ns: 1 }, 0, 1).latency_ns == 10 * ms - 1
}

test "a slipped sector costs its own time, and a moved block costs a detour" {
  defect = Location { cylinder: 0, head: 0, sector: 2 }
  var disk = Disk(small)
  expect disk.transfer(Arm {}, 0, 5).total_ns() == 5 * ms
  expect Disk(small, [defect]).transfer(Arm {}, 0, 5).total_ns() == 6 * ms

  // The spare is sector 0 under the other head, and there's just time to get back for sector 3.
  _ = disk.add_defect(defect)
  expect disk.transfer(Arm {}, 0, 5).total_ns() == 15 * ms
}

test "a transfer of no blocks leaves the arm alone" {
  arm = Arm { cylinder: 4, head: 1, time_ns: 7 }
  expect Disk(small).transfer(arm, each(0, 63), 0) == Transfer { end: arm }
}

test "a transfer has to be on the disk, and on the clock" {
  disk = Disk(small)
  most = Int.max_value()
  for (first, count) in [(-1, 1), (0, -1), (0, 64), (63, 1), (64, 0), (most, most), (1, most)] {
    expect disk.transfer(Arm {}, first, count) fails :blocks_not_on_disk
  }

  for (cylinder, head) in [(-1, 0), (5, 0), (0, -1), (0, 2)] {
    expect disk.transfer(Arm { cylinder, head }, 0, 1) fails :arm_not_on_disk
  }

  for time_ns in [-1, most - 50 * ms, most - 1, most] {
    expect disk.transfer(Arm { time_ns }, 18, 45) fails :time_out_of_range
  }
}

test "a transfer can end at the clock's last nanosecond, and no later" {
  // Each block takes 1 ns, and the third is in another zone.
  zone = Zone { cylinders: 2, sectors_per_track: 1 }
  mechanics = Mechanics { ..instant, rpm: 60_000_000_000 }
  disk = Disk(Geometry { heads: 1, zones: [zone, zone], mechanics })
  count = each(1..5)
  time_ns = Int.max_value() - count
  expect disk.transfer(Arm { time_ns }, 0, count).end.time_ns == Int.max_value()
  expect disk.transfer(Arm { time_ns: time_ns + 1 }, 0, count) fails :time_out_of_range
}

data Request { first: u8, count: u8, idle_ns: u32 }

test "a transfer takes as long as its blocks do one by one" (
  recipe: Recipe,
  factory: List<u16>,
  steps: List<(u16?, Request)>,
) {
  var (disk, model) = plain_pair(recipe, factory)
  var arm = Arm {}
  for (grown, request) in steps {
    if grown is some(number) {
      _ = add_defect_to_both(edit disk, edit model, model.pick(number))
    }

    first = Int(request.first) % (disk.block_count + 1)
    count = Int(request.count) % (disk.block_count - first + 1)
    arm.time_ns += request.idle_ns
    transfer = disk.transfer(arm, first, count)
    expect transfer == model.transfer(arm, first, count)
    arm = copy transfer.end
  }

  expect disk.transfer(arm, 0, disk.block_count) == model.transfer(arm, 0, disk.block_count)
}

test "reading straight through a flawless disk never waits for more than a sector" (
  recipe: Recipe,
) {
  disk = Disk(recipe.geometry())
  var arm = Arm {}
  for block in 0..disk.block_count {
    transfer = disk.transfer(arm, block, 1)

    // A sector's ends are rounded to nanoseconds, so two sectors' times can differ by 1.
    if block > 0 { expect transfer.latency_ns <= transfer.media_ns + 1 }
    arm = transfer.end
  }

  expect disk.transfer(Arm {}, 0, disk.block_count).end == arm
}

const mechanics = Mechanics { rpm: 7200, head_switch: 500us, adjacent_seek: 1ms, full_seek: 15ms }
const zone = Zone { cylinders: 10, sectors_per_track: 20 }

fn validate_with(zones: [Zone], heads: Int = 2) {
  validate(Geometry { heads, zones: copy zones, mechanics })
}

fn validate_moving(other: Mechanics) {
  validate(Geometry { heads: 2, zones: [zone], mechanics: other })
}

test "a disk needs heads, cylinders and sectors" {
  expect validate_with([zone], heads: each(0, -1)) fails :no_heads
  expect validate_with([]) fails :no_zones
  expect validate_with([zone, Zone { ..zone, cylinders: 0 }]) fails :empty_zone(1)
  expect validate_with([Zone { ..zone, sectors_per_track: -1 }]) fails :empty_zone(0)
}

test "tracks can't get longer toward the middle" {
  validate_with([zone, zone, Zone { ..zone, sectors_per_track: 19 }])
  expect validate_with([
    zone,
    Zone { ..zone, sectors_per_track: 21 },
  ]) fails :more_sectors_than_outer_zone(1)
}

test "spares can fill a cylinder, but no more" {
  validate_with([Zone { ..zone, spares_per_cylinder: each(0, 40) }])
  expect validate_with([Zone { ..zone, spares_per_cylinder: each(-1, 41) }]) fails :bad_spare_count(
    0
  )
}

test "a disk has at most 2^56 sectors" {
  largest = Zone { cylinders: 1 << 50, sectors_per_track: 32 }
  validate_with([largest])
  expect validate_with([
    largest,
    Zone { cylinders: 1, sectors_per_track: 1 },
  ]) fails :too_many_sectors

  expect validate_with([largest], heads: each(1 << 20, Int.max_value())) fails :too_many_sectors
}

test "times have to make sense" {
  validate_moving(Mechanics {
    rpm: 3_000_000_000,
    head_switch: 0s,
    adjacent_seek: 0s,
    full_seek: 0s,
  })

  expect validate_moving(Mechanics { ..mechanics, rpm: each(-1, 0, 3_000_000_001) }) fails :bad_rpm
  expect validate_moving(Mechanics { ..mechanics, head_switch: -1us }) fails :bad_move_time
  expect validate_moving(Mechanics { ..mechanics, full_seek: 30_000h }) fails :bad_move_time
  expect validate_moving(Mechanics { ..mechanics, full_seek: 999us }) fails :full_seek_too_short
}

test "a move takes at most 2^56 ns" {
  longest = 72_057_594_037_927us
  slowest = Mechanics { rpm: 1, head_switch: longest, adjacent_seek: longest, full_seek: longest }
  expect validate_moving(slowest) succeeds
  expect validate_moving(Mechanics { ..slowest, head_switch: longest + 1us }) fails :bad_move_time
  expect validate_moving(Mechanics { ..slowest, full_seek: longest + 1us }) fails :bad_move_time
}

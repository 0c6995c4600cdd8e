// The disks, units and shorthands that the tests share.

import ../platter { Arm, Disk, Geometry, Location, Mechanics, Zone }

pub const ms = 1_000_000

pub fn at(cylinder: Int, head: Int, sector: Int) -> Location { Location { cylinder, head, sector } }

pub fn with_defects(geometry: Geometry, factory: [Location], later: [Location]) -> Disk {
  var disk = Disk(geometry, factory)
  for location in later { _ = disk.add_defect(location) }
  disk
}

// The arm after a transfer, or none if the clock runs out.
pub fn end_of(disk: Disk, arm: Arm, first_block: Int, count: Int) -> Arm? {
  transfer = disk.transfer(arm, first_block, count) catch e {
    expect e == :time_out_of_range
    return none
  }

  transfer.end
}

// What the error says when a call fails, or none if it doesn't.
pub fn error_text<R, E: Shown>(call: fn() -> R fails E) -> Text? {
  _ = call() catch error { return "{error}" }
  none
}

pub const usual = Mechanics { rpm: 7200, head_switch: 700us, adjacent_seek: 1ms, full_seek: 16ms }

// Its moves take no time, and it turns slowly enough for the longest tracks.
pub const instant = Mechanics { rpm: 1, head_switch: 0s, adjacent_seek: 0s, full_seek: 0s }

pub fn one_zone(heads: Int, zone: Zone, mechanics: Mechanics) -> Geometry {
  Geometry { heads, zones: [zone], mechanics }
}

// It has 2^56 sectors, and too many tracks to read before the clock runs out.
pub const wide = Geometry {
  heads: 16,
  zones: [Zone { cylinders: 1 << 42, sectors_per_track: 1024 }],
  mechanics: usual,
}

// It has 2^56 sectors, and each cylinder has a track of blocks and a track of spares.
pub const long_tracks = Geometry {
  heads: 2,
  zones: [Zone { cylinders: 1 << 27, sectors_per_track: 1 << 28, spares_per_cylinder: 1 << 28 }],
  mechanics: Mechanics { rpm: 1, head_switch: 0s, adjacent_seek: 1m, full_seek: 1m },
}

// A sector takes 1 ms. Blocks 0 to 3 lie in sectors 0 to 3 of cylinder 0, and blocks 4 to 7 in
// sectors 5, 0, 1 and 2 of cylinder 1.
pub const tiny = Geometry {
  heads: 1,
  zones: [Zone { cylinders: 2, sectors_per_track: 6, spares_per_cylinder: 2 }],
  mechanics: Mechanics { rpm: 10_000, head_switch: 1ms, adjacent_seek: 1ms, full_seek: 1ms },
}

// One turn takes 10 ms, so a sector of the outer zone takes 1 ms, and one of the inner zone 2 ms.
// Its cylinders have 18, 18, 9, 9 and 9 blocks.
pub const small = Geometry {
  heads: 2,
  zones: [
    Zone { cylinders: 2, sectors_per_track: 10, spares_per_cylinder: 2 },
    Zone { cylinders: 3, sectors_per_track: 5, spares_per_cylinder: 1 },
  ],
  mechanics: Mechanics { rpm: 6000, head_switch: 1500us, adjacent_seek: 3ms, full_seek: 8ms },
}

// Any Recipe makes a valid geometry that's small enough to list. Its zones may have no spares or
// nothing else, and its moves may take no time or several turns.
pub data Recipe {
  heads: Int where 1 <= it <= 3,
  zones: [ZoneRecipe; 4],
  zone_count: Int where 1 <= it <= 4,
  rpm: Int where 3000 <= it <= 15_000,
  head_switch_micros: Int where 0 <= it <= 12_000,
  seek_micros: [u16; 2],
}

pub data ZoneRecipe {
  cylinders: Int where 1 <= it <= 4,
  sectors_per_track: Int where 1 <= it <= 9,
  spares: u8,
}

pub fn Recipe.geometry(self) -> Geometry {
  zones = @zones[..@zone_count].map(zone => Zone {
    cylinders: zone.cylinders,
    sectors_per_track: zone.sectors_per_track,
    spares_per_cylinder: Int(zone.spares) % (@heads * zone.sectors_per_track + 1),
  })

  [one_seek, other_seek] = @seek_micros
  mechanics = Mechanics {
    rpm: @rpm,
    head_switch: @head_switch_micros * 1us,
    adjacent_seek: Int(min(one_seek, other_seek)) * 1us,
    full_seek: Int(max(one_seek, other_seek)) * 1us,
  }

  Geometry { heads: @heads, zones: zones.sorted_by(zone => -zone.sectors_per_track), mechanics }
}

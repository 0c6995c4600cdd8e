// Disks for tests.

import ../platter { Geometry, Mechanics, Zone }

// One turn takes 10 ms, so a sector of the outer zone takes 1 ms, and one of the inner zone 2 ms.
// Its cylinders have 18, 18, 9, 9 and 9 blocks.
pub const small = Geometry {
  heads: 2,
  zones: [
    Zone { cylinders: 2, sectors_per_track: 10, spares_per_cylinder: 2 },
    Zone { cylinders: 3, sectors_per_track: 5, spares_per_cylinder: 1 },
  ],
  mechanics: Mechanics { rpm: 6000, head_switch: 1500us, adjacent_seek: 3ms, full_seek: 8ms },
}

// Any Recipe makes a valid geometry that's small enough to list. Its zones may have no spares or
// nothing else, and its moves may take no time or several turns.
pub data Recipe {
  heads: Int where 1 <= it <= 3,
  zones: [ZoneRecipe; 4],
  zone_count: Int where 1 <= it <= 4,
  rpm: Int where 3000 <= it <= 15_000,
  head_switch_micros: Int where 0 <= it <= 12_000,
  seek_micros: [u16; 2],
}

pub data ZoneRecipe {
  cylinders: Int where 1 <= it <= 4,
  sectors_per_track: Int where 1 <= it <= 9,
  spares: u8,
}

pub fn Recipe.geometry(self) -> Geometry {
  zones = @zones[..@zone_count].map(zone => Zone {
    cylinders: zone.cylinders,
    sectors_per_track: zone.sectors_per_track,
    spares_per_cylinder: Int(zone.spares) % (@heads * zone.sectors_per_track + 1),
  })

  [one_seek, other_seek] = @seek_micros
  mechanics = Mechanics {
    rpm: @rpm,
    head_switch: @head_switch_micros * 1us,
    adjacent_seek: Int(min(one_seek, other_seek)) * 1us,
    full_seek: Int(max(one_seek, other_seek)) * 1us,
  }

  Geometry { heads: @heads, zones: zones.sorted_by(zone => -zone.sectors_per_track), mechanics }
}

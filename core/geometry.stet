// A caller's description of a disk, and the checks that it has to pass.

must not panic

// Zones are listed from the outer edge inward, and cylinder 0 is the outermost.
pub data Geometry { heads: Int, zones: List<Zone>, mechanics: Mechanics }

// A band of cylinders whose tracks all have the same number of sectors. The last sectors of each
// cylinder are its spares, and a zone may have none, or nothing else.
pub data Zone { cylinders: Int, sectors_per_track: Int, spares_per_cylinder: Int = 0 }

// `adjacent_seek` is a seek to the next cylinder, and `full_seek` is one across the whole disk. A
// move to another cylinder and another head takes the longer of its seek and `head_switch`.
pub data Mechanics { rpm: Int, head_switch: Duration, adjacent_seek: Duration, full_seek: Duration }

// A physical sector. All three count from 0, and sector 0 begins at the same angle on every track.
pub data Location { cylinder: Int, head: Int, sector: Int }

Location is Shown {
  fn text(self) -> Text { "cylinder {@cylinder}, head {@head}, sector {@sector}" }
}

// An Int here is the zone's position in `Geometry.zones`.
pub type GeometryError =
  | no_heads
  | no_zones
  | empty_zone(Int)
  | bad_spare_count(Int)
  | more_sectors_than_outer_zone(Int)
  | too_many_sectors
  | bad_rpm
  | bad_move_time
  | full_seek_too_short

GeometryError is Shown {
  fn text(self) -> Text {
    match self {
      :no_heads => "a disk needs at least one head"
      :no_zones => "a disk needs at least one zone"
      :empty_zone(zone) => "zone {zone} needs at least one cylinder, and one sector per track"
      :bad_spare_count(zone) => "zone {zone}'s spares are negative, or more than a cylinder holds"
      :more_sectors_than_outer_zone(zone) => "zone {zone} has longer tracks than the one outside it"
      :too_many_sectors => "a disk can have at most 2^56 sectors"
      :bad_rpm => "the rpm has to be positive, and low enough that a sector takes at least 1 ns"
      :bad_move_time => "a head switch or a seek has to take from 0 to 2^56 ns"
      :full_seek_too_short => "a full seek can't be quicker than one to the next cylinder"
    }
  }
}

const minute_ns = 60_000_000_000

// With these limits, a count of sectors or a move's time in nanoseconds is a Size.
pub const max_sectors = 1 << 56
pub const max_move_ns = 1 << 56
const max_move_micros = max_move_ns / 1000

pub spec fn is_valid(geometry: Geometry) -> Bool {
  geometry.heads >= 1
    and geometry.zones.size >= 1
    and are_valid_zones(geometry.zones, geometry.heads)
    and are_valid_mechanics(geometry.mechanics, geometry.zones[0].sectors_per_track)
}

spec fn are_valid_zones(zones: [Zone], heads: Int) -> Bool {
  (every zone in zones { is_valid_zone(zone, heads) })
    and (every at in 1..zones.size {
      zones[at].sectors_per_track <= zones[at - 1].sectors_per_track
    })
    and sector_count(zones, heads) <= max_sectors
}

pub spec fn is_valid_zone(zone: Zone, heads: Int) -> Bool {
  zone.cylinders >= 1
    and zone.sectors_per_track >= 1
    and 0 <= zone.spares_per_cylinder <= heads * zone.sectors_per_track
}

spec fn are_valid_mechanics(mechanics: Mechanics, longest_track: Int) -> Bool {
  mechanics.rpm >= 1
    and minute_ns / mechanics.rpm >= longest_track
    and 0 <= mechanics.head_switch.micros() <= max_move_micros
    and 0 <= mechanics.adjacent_seek.micros() <= mechanics.full_seek.micros() <= max_move_micros
}

// True if a disk of these zones has a sector there.
pub spec fn has_sector(zones: [Zone], heads: Int, location: Location) -> Bool {
  0 <= location.head < heads and any number in 0..zones.size {
    0 <= location.cylinder - first_cylinder(zones, number) < zones[number].cylinders
      and 0 <= location.sector < zones[number].sectors_per_track
  }
}

pub spec fn first_cylinder(zones: [Zone], number: Int) -> Int {
  require 0 <= number <= zones.size

  zones[..number].sum(zone => zone.cylinders)
}

pub spec fn sector_count(zones: [Zone], heads: Int) -> Int {
  zones.sum(zone => heads * zone.sectors_per_track * zone.cylinders)
}

pub fn validate(geometry: Geometry) fails GeometryError {
  claim succeeds == is_valid(geometry)

  if geometry.heads < 1 { fail :no_heads }
  outermost = geometry.zones.first() else fail :no_zones
  validate_zones(geometry.zones, geometry.heads)
  validate_mechanics(geometry.mechanics, outermost.sectors_per_track)
}

fn validate_zones(zones: [Zone], heads: Int) fails GeometryError {
  require heads >= 1
  claim succeeds == are_valid_zones(zones, heads)

  var total = 0
  for index, zone in zones {
    invariant are_valid_zones(zones[..index], heads)
      and 0 <= total == sector_count(zones[..index], heads)

    if zone.cylinders < 1 or zone.sectors_per_track < 1 { fail :empty_zone(index) }
    if index > 0 and zone.sectors_per_track > zones[index - 1].sectors_per_track {
      fail :more_sectors_than_outer_zone(index)
    }

    cylinder_size = heads.checked_mul(zone.sectors_per_track) else fail :too_many_sectors
    if not (0 <= zone.spares_per_cylinder <= cylinder_size) { fail :bad_spare_count(index) }
    zone_size = cylinder_size.checked_mul(zone.cylinders) else fail :too_many_sectors
    if zone_size > max_sectors - total { fail :too_many_sectors }
    total += zone_size
  }
}

fn validate_mechanics(mechanics: Mechanics, longest_track: Int) fails GeometryError {
  claim succeeds == are_valid_mechanics(mechanics, longest_track)

  // The clock counts nanoseconds, and couldn't tell quicker sectors apart.
  if mechanics.rpm < 1 or revolution_ns(mechanics.rpm) < longest_track { fail :bad_rpm }
  for time in [mechanics.head_switch, mechanics.adjacent_seek, mechanics.full_seek] {
    if not (0 <= time.micros() <= max_move_micros) { fail :bad_move_time }
  }

  if mechanics.full_seek < mechanics.adjacent_seek { fail :full_seek_too_short }
}

// The time that one turn takes, rounded down to a nanosecond.
pub fn revolution_ns(rpm: Int) -> Size {
  require rpm > 0

  minute_ns / rpm
}

// A zone's sectors, and those of the zones outside it, are within the limit.
pub proof fn zone_fits(zones: [Zone], heads: Int, index: Int) {
  require heads >= 1, are_valid_zones(zones, heads), 0 <= index < zones.size

  spec zone = zones[index]
  spec size = heads * zone.sectors_per_track * zone.cylinders
  claim sector_count(zones[..index + 1], heads) == sector_count(zones[..index], heads) + size
  claim 0 <= sector_count(zones[..index], heads) <= max_sectors - size
  claim max(heads, zone.sectors_per_track) <= heads * zone.sectors_per_track <= size
  claim zone.cylinders <= size and zone.sectors_per_track <= zones[0].sectors_per_track

  prove every other in zones { heads * other.sectors_per_track * other.cylinders >= 0 }
  prove every at in 0..zones.size { zones[at].sectors_per_track <= zones[0].sectors_per_track }
}

pub fn cylinder_count(geometry: Geometry) -> Size {
  proved require is_valid(geometry)

  var count = 0
  for index, zone in geometry.zones {
    invariant 0 <= count <= sector_count(geometry.zones[..index], geometry.heads) <= max_sectors

    proof zone_fits(geometry.zones, geometry.heads, index)
    count += zone.cylinders
  }

  count
}

// Draws geometries, defects and ranges of every scale. They favor the blocks and sectors beside
// defects and zones' edges, where a shortcut is likeliest to be wrong.
//
// Some tests keep a seed that once failed, so a change to what's drawn here, or to the order of the
// draws, would give them other disks.

import random { Rng }
import ../platter { Disk, Geometry, Location, Mechanics, Zone }
import ./pairs { add_defect_to_both }
import ./plain { PlainDisk }
import ./samples { Recipe }
import ./sparse { SparseDisk }

// A number from 1 to 2^bits, with each width about as likely as the others.
pub fn any_scale(edit rng: Rng, bits: Int) -> Int { rng.between(1, 1 << rng.between(0, bits)) }

pub fn any_geometry(edit rng: Rng, max_track_bits: Int = 35) -> Geometry {
  track_bits = rng.between(0, max_track_bits)
  head_bits = rng.between(0, 52 - track_bits) / rng.between(1, 8)
  heads = any_scale(edit rng, head_bits)
  zones = List.filled_by(rng.between(1, 16), _ => {
    sectors_per_track = rng.between(1, 1 << track_bits)
    cylinder_size = heads * sectors_per_track
    spares = [0, 1, 4, rng.between(0, cylinder_size), cylinder_size][rng.below(5)]
    Zone {
      cylinders: any_scale(edit rng, 52 - track_bits - head_bits),
      sectors_per_track,
      spares_per_cylinder: min(spares, cylinder_size),
    }
  })

  move_bits = rng.between(0, 45)
  seek_micros = any_scale(edit rng, move_bits) - 1
  mechanics = Mechanics {
    rpm: any_scale(edit rng, 35 - track_bits),
    head_switch: (any_scale(edit rng, move_bits) - 1) * 1us,
    adjacent_seek: seek_micros * 1us,
    full_seek: (seek_micros + any_scale(edit rng, move_bits) - 1) * 1us,
  }

  Geometry { heads, zones: zones.sorted_by(zone => -zone.sectors_per_track), mechanics }
}

// It leaves a track's worth, all on one cylinder.
pub fn make_spares_scarce(edit rng: Rng, edit zones: [Zone]) {
  for edit zone in zones { zone.spares_per_cylinder = 0 }
  edit chosen = zones[rng.below(zones.size)]
  chosen.cylinders = 1
  chosen.spares_per_cylinder = chosen.sectors_per_track
}

pub fn any_sector(edit rng: Rng, model: SparseDisk) -> Location {
  placed = model.zones[rng.below(model.zones.size)]
  cylinder = if rng.chance(0.8) {
    rng.below(model.cylinder_count)
  } else {
    placed.first_cylinder + rng.below(2) * (placed.zone.cylinders - 1)
  }

  Location {
    cylinder,
    head: rng.below(model.geometry.heads),
    sector: rng.below(model.track_size(cylinder)),
  }
}

// Each cluster is one sector, a burst along a track, or a scratch across cylinders.
pub fn any_clusters(edit rng: Rng, model: SparseDisk, count: Int) -> List<Location> {
  var defects = List<Location>()
  while defects.size < count {
    start = any_sector(edit rng, model)
    is_scratch = rng.chance(0.5)
    for step in 0..if rng.chance(0.95) { 1 } else { any_scale(edit rng, 7) } {
      cylinder = (start.cylinder + if is_scratch { step } else { 0 }) % model.cylinder_count
      sector = (start.sector + step) % model.track_size(cylinder)
      defects.push(Location { cylinder, head: start.head, sector })
    }
  }

  defects
}

// Blocks on either side of a change of zone, cylinder or head, in a disk with no defects.
pub fn any_edge(edit rng: Rng, model: SparseDisk) -> Int {
  placed = model.zones[rng.below(model.zones.size)]
  cylinders_in = rng.below(2) * rng.below(placed.zone.cylinders)
  position = rng.below(2) * rng.below(model.geometry.heads) * placed.zone.sectors_per_track
  placed.first_slot + cylinders_in * placed.room + min(position, placed.room)
}

// A first block and a count. It often starts a little before an edge or a defect.
pub fn any_range(edit rng: Rng, model: SparseDisk) -> (Int, Int) {
  edge = any_edge(edit rng, model)
  near = [edge, rng.choice(model.breaks()) else edge, rng.choice(model.moved.keys()) else edge]
  first = (near[rng.below(3)] + 1 - any_scale(edit rng, rng.below(36))).clamp(0, model.block_count)
  (first, min(any_scale(edit rng, 56), model.block_count - first))
}

pub fn any_worn_sparse_pair(edit rng: Rng) -> (Disk, SparseDisk) {
  geometry = any_geometry(edit rng)
  with_any_wear(edit rng, geometry)
}

pub fn with_any_wear(edit rng: Rng, geometry: Geometry) -> (Disk, SparseDisk) {
  factory = any_clusters(edit rng, SparseDisk(geometry), any_scale(edit rng, 7) - 1)
  var disk = Disk(geometry, factory), model = SparseDisk(geometry, factory)
  for location in any_clusters(edit rng, model, any_scale(edit rng, 6) - 1) {
    _ = add_defect_to_both(edit disk, edit model, location)
  }

  (disk, model)
}

// Its later defects come in bursts of neighboring blocks, so that moved blocks often share a run.
pub fn any_worn_plain_pair(recipe: Recipe, edit rng: Rng) -> (Disk, PlainDisk) {
  sectors = PlainDisk(recipe.geometry()).sectors
  share = rng.float() * rng.float()
  factory = sectors.filter(_ => rng.chance(share))
  var disk = Disk(recipe.geometry(), factory), model = PlainDisk(recipe.geometry(), factory)
  for _ in 0..rng.below(12) {
    var burst = copy model.blocks[rng.between(0, model.blocks.size)..].first_items(rng.below(6))
    if rng.chance(0.5) { rng.shuffle(edit burst) }
    burst.push(sectors[rng.below(sectors.size)])
    for location in burst { _ = add_defect_to_both(edit disk, edit model, location) }
  }

  (disk, model)
}

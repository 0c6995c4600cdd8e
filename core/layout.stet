// Where the sectors of a flawless disk lie, in the order that they're used.
//
// That order goes cylinder by cylinder from the outside in, head by head, and once around each
// track. The last sectors of each cylinder are its *spares*, and the others are *slots* for data.
// Slots and spares each have a numbering of their own, which runs across the whole disk.
//
// Each track is staggered, so that its first sector comes around just after the head arrives from
// the slot before. The arm doesn't wait for a cylinder's spares to pass before it moves on.

must not panic

import ./band { Band, Counts, SectorSweep, SlotsAndTracks }
import ./divisor { Natural }
import ./geometry as shape { Geometry, Location, Zone, max_sectors }
import ./motion { Motion }
import ./ranks { Ranks }

pub type Place = slot(Size) | spare(Size)

// There's a band for each zone. Each Ranks has the first cylinder, slot or spare of every band.
pub type Layout {
  pub readonly heads: Size,
  bands: List<Band>,
  first_cylinders: Ranks,
  first_slots: Ranks,
  first_spares: Ranks,
  pub readonly cylinder_count: Size,
  pub readonly slot_count: Size,
  pub readonly spare_count: Size,
  pub readonly zones: ProofOnly<List<Zone>>,
}
  claim @heads > 0 and @bands.size == @zones.size > 0
  claim are_bands(@bands, @zones, @heads, Counts {
    cylinders: @cylinder_count,
    slots: @slot_count,
    spares: @spare_count,
  })
  claim @first_cylinders.values.size == @bands.size and @first_cylinders.covers(@cylinder_count)
  claim @first_slots.values.size == @bands.size and @first_slots.covers(@slot_count)
  claim @first_spares.values.size == @bands.size and @first_spares.covers(@spare_count)
  claim every number, band in @bands {
    @first_cylinders.values[number] == band.first_cylinder
      and @first_slots.values[number] == band.first_slot
      and @first_spares.values[number] == band.first_spare
  }

// True if these are the bands of the first zones, each starting where the one before it ends.
spec fn are_bands(bands: [Band], zones: [Zone], heads: Int, end: Counts) -> Bool {
  opaque
  bands.size <= zones.size
    and start_of(bands, 0, end) == Counts {}
    and (every number, band in bands {
      band.is_for(zones[number], heads)
        and ends_at(band, zones[number], start_of(bands, number + 1, end))
    })
    and every later in 0..bands.size + 1 {
      every number in 0..later {
        is_no_later(bands[number].start(), start_of(bands, later, end))
      }
    }
}

spec fn start_of(bands: [Band], number: Int, end: Counts) -> Counts {
  if 0 <= number < bands.size { bands[number].start() } else { end }
}

spec fn ends_at(band: Band, zone: Zone, end: Counts) -> Bool {
  end.cylinders == band.first_cylinder + zone.cylinders
    and end.slots == band.end_slot
    and end.spares == band.first_spare + zone.cylinders * band.spares_per_cylinder
}

spec fn is_no_later(a: Counts, b: Counts) -> Bool {
  a.cylinders <= b.cylinders and a.slots <= b.slots and a.spares <= b.spares
}

spec fn Layout.start(self, number: Int) -> Counts {
  start_of(@bands, number, Counts {
    cylinders: @cylinder_count,
    slots: @slot_count,
    spares: @spare_count,
  })
}

// The number of the zone that has a cylinder.
pub spec fn Layout.zone_of(self, cylinder: Int) -> Int {
  opaque

  claim 0 <= result < @bands.size
  claim result == 0 or @bands[result].first_cylinder <= cylinder
  claim every number in result + 1..@bands.size { cylinder < @bands[number].first_cylinder }

  @bands.find_last_where(band => band.first_cylinder <= cylinder) else 0
}

pub spec fn Layout.has(self, location: Location) -> Bool {
  @has_track(location.cylinder, location.head)
    and 0 <= location.sector < @zones[@zone_of(location.cylinder)].sectors_per_track
}

// A sector's number, if it's a slot.
pub spec fn Layout.slot_at(self, location: Location) -> Int? {
  opaque
  band = @bands[@zone_of(location.cylinder)]
  if not @has(location) or band.position(location) >= band.slots_per_cylinder { return none }
  band.first_slot
    + (location.cylinder - band.first_cylinder) * band.slots_per_cylinder
    + band.position(location)
}

// A sector's number, if it's a spare.
pub spec fn Layout.spare_at(self, location: Location) -> Int? {
  opaque
  band = @bands[@zone_of(location.cylinder)]
  if not @has(location) or band.position(location) < band.slots_per_cylinder { return none }
  band.first_spare
    + (location.cylinder - band.first_cylinder) * band.spares_per_cylinder
    + (band.position(location) - band.slots_per_cylinder)
}

pub spec fn Layout.is_at(self, location: Location, place: Place) -> Bool {
  match place {
    :slot(slot) => @slot_at(location) == slot
    :spare(spare) => @spare_at(location) == spare
  }
}

// How many sectors after the start of its track a sector is.
pub spec fn Layout.steps_to(self, location: Location) -> Int {
  @bands[@zone_of(location.cylinder)].steps_to(location)
}

pub spec fn Layout.sectors_on(self, cylinder: Int) -> Int {
  @bands[@zone_of(cylinder)].track_size.value
}

// The sector that passes the head `steps` after this one.
pub spec fn Layout.after(self, location: Location, steps: Int) -> Location {
  opaque

  claim result.cylinder == location.cylinder and result.head == location.head
  claim 0 <= result.sector < @sectors_on(location.cylinder)

  Location {
    ..location,
    sector: (location.sector + steps).floor_mod(@sectors_on(location.cylinder)),
  }
}

// How many sectors pass from this one on, before its track's start comes around.
pub spec fn Layout.left_on_track(self, location: Location) -> Int {
  @sectors_on(location.cylinder) - @steps_to(location)
}

// The order in which sectors are used.
pub spec fn Layout.comes_before(self, a: Location, b: Location) -> Bool {
  if a.cylinder != b.cylinder { return a.cylinder < b.cylinder }
  if a.head != b.head { a.head < b.head } else { @steps_to(a) < @steps_to(b) }
}

// True if a sweep is in order, and starts and ends on the disk's tracks.
pub spec fn Layout.has_sweep(self, sweep: SectorSweep) -> Bool {
  sweep.is_in_order()
    and @has_track(sweep.first.cylinder, sweep.first.head)
    and @has_track(sweep.last_cylinder, sweep.last_head)
}

// The track of a band's last slot, and how long after sector 0 that slot ends.
type Departure { cylinder: Size, head: Int, time_ns: Size }

pub fn Layout.new(geometry: Geometry, motion: Motion) -> Layout {
  proved require shape.is_valid(geometry)
    and geometry.zones[0].sectors_per_track <= motion.turn_ns()
  claim result.zones == geometry.zones and result.heads == geometry.heads

  var bands = List<Band>(), end = Counts {}
  var departure: Departure? = none
  bands.reserve_exact(geometry.zones.size)
  for number, zone in geometry.zones {
    invariant bands.size == number and are_bands(bands, geometry.zones, geometry.heads, end)
    invariant end.slots + end.spares == shape.sector_count(geometry.zones[..number], geometry.heads)
    invariant end.cylinders <= end.slots + end.spares

    proof shape.zone_fits(geometry.zones, geometry.heads, number)
    arrival_ns = match departure {
      some(from) => {
        from.time_ns + motion.move_ns(end.cylinders - from.cylinder, switches_head: from.head != 0)
      }
      none => 0
    }

    band = Band(zone, geometry.heads, end, arrival_ns, motion)
    if band.slots_per_cylinder > 0 {
      proof slot_is_in_band(band, zone, geometry.heads, band.end_slot - 1)
      departure = departure_from(band, motion)
    }

    next = Counts {
      cylinders: end.cylinders + zone.cylinders,
      slots: band.end_slot,
      spares: end.spares + zone.cylinders * zone.spares_per_cylinder,
    }

    proof one_more_band(bands, geometry.zones, geometry.heads, band, next)
    bands.push(band)
    end = next
  }

  Layout {
    heads: geometry.heads,
    first_cylinders: Ranks(bands.map(band => band.first_cylinder), end.cylinders),
    first_slots: Ranks(bands.map(band => band.first_slot), end.slots),
    first_spares: Ranks(bands.map(band => band.first_spare), end.spares),
    bands,
    cylinder_count: end.cylinders,
    slot_count: end.slots,
    spare_count: end.spares,
    zones: proof_only(geometry.zones),
  }
}

fn departure_from(band: Band, motion: Motion) -> Departure {
  spec cylinders_in = band.split(band.end_slot - 1).0
  proved require band.first_slot < band.end_slot and band.is_within_limit(cylinders_in)
  proved require band.first_cylinder + cylinders_in <= max_sectors
  claim result.cylinder == band.first_cylinder + cylinders_in

  last = band.locate_slot(band.end_slot - 1)
  time_ns = motion.tick_ns(band.track_size, last.sector + 1) else never
  Departure { cylinder: last.cylinder, head: last.head, time_ns }
}

// It's `ahead` slots after `from`, which may be known sooner (see `band_with`).
pub inline fn Layout.locate_slot(self, from: Size, ahead: Natural) -> Location {
  proved require from + ahead < @slot_count
  claim @slot_at(result) == from + ahead

  number = @band_with(from, ahead)
  proof band_is_for_zone(self, number)
  proof slot_is_in_band(@bands[number], @zones[number], @heads, from + ahead)
  @bands[number].locate_slot(from + ahead)
}

// Up to `wanted` slots from `from + ahead` on. It stops at the end of a zone, where the ticks
// change size.
pub inline fn Layout.slot_sweep(self, from: Size, ahead: Natural, wanted: Size) -> SectorSweep {
  proved require from + ahead < @slot_count and wanted > 0
  claim @has_sweep(result) and @slot_at(result.first) == from + ahead and result.count <= wanted

  slot = from + ahead
  number = @band_with(from, ahead)
  band = @bands[number]
  count = min(wanted, band.end_slot - slot)
  proof band_is_for_zone(self, number)
  proof slot_is_in_band(band, @zones[number], @heads, slot)
  proof slot_is_in_band(band, @zones[number], @heads, slot + count - 1)
  band.sweep(slot, count)
}

// Up to `wanted` slots from `slot` on, on up to `most_tracks` tracks. It stops at the end of a
// zone.
pub fn Layout.slots_on_tracks(self, slot: Size, wanted: Size, most_tracks: Int) -> SlotsAndTracks {
  proved require slot < @slot_count and wanted > 0 and most_tracks > 0
  claim 0 < result.slots <= wanted and 0 < result.tracks <= most_tracks

  number = @band_with(slot, 0)
  band = @bands[number]
  band.slots_on_tracks(slot, min(wanted, band.end_slot - slot), most_tracks)
}

// `count` sectors of one track, from `location` on.
pub fn Layout.track_sweep(self, location: Location, count: Size) -> SectorSweep {
  proved require @has(location) and count > 0
  claim @has_sweep(result) and result.first == location and result.count == count

  SectorSweep {
    first: location,
    last_cylinder: location.cylinder,
    last_head: location.head,
    count,
    track_size: @bands[@band_at(location.cylinder)].track_size,
    end_tick: location.sector + count,
  }
}

pub fn Layout.has_track(self, cylinder: Int, head: Int) -> Bool {
  0 <= cylinder < @cylinder_count and 0 <= head < @heads
}

pub fn Layout.track_size(self, cylinder: Size) -> Size {
  proved require cylinder < @cylinder_count
  claim result == @sectors_on(cylinder)

  @bands[@band_at(cylinder)].track_size.value
}

// The sector where the stagger starts a track.
pub fn Layout.track_start(self, cylinder: Size, head: Size) -> Location {
  proved require @has_track(cylinder, head)
  claim result.cylinder == cylinder and result.head == head
  claim @has(result) and @steps_to(result) == 0

  band = @bands[@band_at(cylinder)]
  proof place_is_on_cylinder(self, Location { cylinder, head, sector: 0 })
  band.locate(cylinder - band.first_cylinder, head * band.track_size.value)
}

// The sector that passes the head `steps` after this one.
pub fn Layout.sector_after(self, location: Location, steps: Size) -> Location {
  proved require @has(location)
  claim result == @after(location, steps) and @has(result)

  Location { ..location, sector: (location.sector + steps) % @track_size(location.cylinder) }
}

// How many slots there are from this one on, until its track ends or the spares begin.
pub fn Layout.slots_left_on_track(self, location: Location) -> Size {
  spec slot = @slot_at(location) else 0
  proved require @slot_at(location) is not none
  claim result > 0
  claim every step in 0..result + 1 {
    (@slot_at(@after(location, step)) == slot + step) == (step < result)
  }

  proof place_is_on_cylinder(self, location)
  proof band_is_for_zone(self, @zone_of(location.cylinder))
  band = @bands[@band_at(location.cylinder)]
  track_end = (location.head + 1) * band.track_size.value
  count = min(track_end, band.slots_per_cylinder) - band.position_of(location)
  prove every step in 0..count + 1 {
    (@slot_at(@after(location, step)) == slot + step) == (step < count)
  } by {
    steps_go_around(self, location, step)
    unfold @slot_at(location)
    unfold @slot_at(@after(location, step))
  }

  count
}

pub fn Layout.locate_spare(self, spare: Size) -> Location {
  proved require spare < @spare_count
  claim never panics
  claim terminates
  claim @spare_at(result) == spare and @has(result)

  number = @first_spares.count_at_most(spare) - 1
  proof band_is_for_zone(self, number)
  prove @start(number).spares <= spare < @start(number + 1).spares
  band = @bands[number]
  spares_in = spare - band.first_spare
  cylinders_in = spares_in / band.spares_per_cylinder
  position = band.slots_per_cylinder + spares_in % band.spares_per_cylinder
  proof position_is_in_band(band, @zones[number], @heads, cylinders_in, position)
  location = band.locate(cylinders_in, position)
  proof cylinder_is_in_zone(self, number, location.cylinder)
  location
}

// How many spares lie on the cylinders outside this one.
pub fn Layout.spares_outside(self, cylinder: Size) -> Size {
  proved require cylinder < @cylinder_count
  claim result <= @spare_count
  claim every location: Location {
    if @spare_at(location) is some(spare) { (spare < result) == (location.cylinder < cylinder) }
  }

  band = @bands[@band_at(cylinder)]
  count = band.first_spare + (cylinder - band.first_cylinder) * band.spares_per_cylinder
  prove every location: Location {
    if @spare_at(location) is some(spare) { (spare < count) == (location.cylinder < cylinder) }
  } by {
    place_is_on_cylinder(self, location)
    counts_grow(self, location.cylinder, cylinder)
    counts_grow(self, cylinder, location.cylinder)
  }

  count
}

// Returns none if the disk has no such sector.
pub inline fn Layout.place_at(self, location: Location) -> Place? {
  claim (result is not none) == @has(location)
  claim if result is some(place) { @is_at(location, place) }

  if not @has_track(location.cylinder, location.head) { return none }
  number = @band_at(location.cylinder)
  band = @bands[number]
  proof band_is_for_zone(self, number)
  if not (0 <= location.sector < band.track_size.value) { return none }

  cylinders_in = location.cylinder - band.first_cylinder
  proof place_is_on_cylinder(self, location)
  proof places_are_on_disk(self, location)
  proof unfold @spare_at(location)

  position = band.position_of(location)
  if position < band.slots_per_cylinder {
    :slot(band.first_slot + cylinders_in * band.slots_per_cylinder + position)
  } else {
    spares_in = position - band.slots_per_cylinder
    :spare(band.first_spare + cylinders_in * band.spares_per_cylinder + spares_in)
  }
}

// The number of the band that has the slot `from + ahead`. That's nearly always the one that has
// `from`, which the processor can find while it's still waiting for `ahead` to come from memory. A
// band with no slots starts at the same slot as the next one, and so is passed over.
inline fn Layout.band_with(self, from: Size, ahead: Natural) -> Int {
  proved require from + ahead < @slot_count
  claim 0 <= result < @bands.size
  claim @bands[result].first_slot <= from + ahead < @bands[result].end_slot

  var number = @first_slots.count_at_most(from) - 1
  if from + ahead >= @bands[number].end_slot {
    number = @first_slots.search(from + ahead) - 1
    proof band_is_for_zone(self, number)
  }

  number
}

// The number of the band that has a cylinder.
inline fn Layout.band_at(self, cylinder: Size) -> Int {
  proved require cylinder < @cylinder_count
  claim result == @zone_of(cylinder)

  @first_cylinders.count_at_most(cylinder) - 1
}

pub proof fn sectors_are_the_geometrys(layout: Layout, location: Location) {
  claim layout.has(location) == shape.has_sector(layout.zones, layout.heads, location)

  prove every number, band in layout.bands {
    band.first_cylinder == shape.first_cylinder(layout.zones, number)
  }

  prove every number, zone in layout.zones {
    if 0 <= location.cylinder - shape.first_cylinder(layout.zones, number) < zone.cylinders {
      layout.zone_of(location.cylinder) == number and 0 <= location.cylinder < layout.cylinder_count
    }
  } by {
    cylinder_is_in_zone(layout, number, location.cylinder)
  }
}

// Each sector is a slot or a spare, and its number is less than their count.
pub proof fn places_are_on_disk(layout: Layout, location: Location) {
  claim layout.has(location)
    == (layout.slot_at(location) is not none or layout.spare_at(location) is not none)
  claim layout.slot_at(location) is none or layout.spare_at(location) is none
  claim if layout.slot_at(location) is some(slot) { 0 <= slot < layout.slot_count }
  claim if layout.spare_at(location) is some(spare) { 0 <= spare < layout.spare_count }

  place_is_on_cylinder(layout, location)
  counts_grow(layout, location.cylinder, location.cylinder + 1)
}

// Slots are numbered in the order that they're used, and so are spares. No two have one number.
pub proof fn places_are_in_order(layout: Layout, a: Location, b: Location) {
  claim if layout.slot_at(a) is some(first) and layout.slot_at(b) is some(second) {
    (first < second) == layout.comes_before(a, b) and (first == second) == (a == b)
  }

  claim if layout.spare_at(a) is some(first) and layout.spare_at(b) is some(second) {
    (first < second) == layout.comes_before(a, b) and (first == second) == (a == b)
  }

  places_are_on_disk(layout, b)
  if not layout.has(a) or not layout.has(b) { return }
  if a.cylinder != b.cylinder {
    place_is_on_cylinder(layout, a)
    place_is_on_cylinder(layout, b)
    counts_grow(layout, a.cylinder, b.cylinder)
    counts_grow(layout, b.cylinder, a.cylinder)
    return
  }

  spec band = layout.bands[layout.zone_of(a.cylinder)]
  positions_are_in_order(band, a, b)
}

// Each sector is one step further from its track's start, until that comes around again.
pub proof fn steps_go_around(layout: Layout, location: Location, steps: Int) {
  require layout.has(location), 0 <= steps <= layout.left_on_track(location)

  spec later = layout.after(location, steps)
  claim layout.has(later) and (steps > 0 or later == location)
  claim layout.steps_to(later)
    == if steps < layout.left_on_track(location) { layout.steps_to(location) + steps } else { 0 }

  spec band = layout.bands[layout.zone_of(location.cylinder)]
  spec sum = location.sector + steps
  band_is_for_zone(layout, layout.zone_of(location.cylinder))
  prove later.sector == if sum < band.track_size.value { sum } else { sum - band.track_size.value }
}

// Any later sector of a track is reached by the difference in their steps.
pub proof fn steps_reach_sector(layout: Layout, from: Location, to: Location) {
  require layout.has(from), layout.has(to), from.cylinder == to.cylinder, from.head == to.head

  spec steps = layout.steps_to(to) - layout.steps_to(from)
  claim if steps >= 0 { layout.after(from, steps) == to }

  if steps < 0 { return }
  steps_go_around(layout, from, steps)
  positions_are_in_order(layout.bands[layout.zone_of(to.cylinder)], layout.after(from, steps), to)
}

// After a spare, the rest of its track has the next spares in order.
pub proof fn spares_fill_track(layout: Layout, location: Location, steps: Int) {
  require layout.has(location), 0 <= steps < layout.left_on_track(location)
  claim if layout.spare_at(location) is some(spare) {
    layout.spare_at(layout.after(location, steps)) == spare + steps
  }

  steps_go_around(layout, location, steps)
}

proof fn positions_are_in_order(band: Band, a: Location, b: Location) {
  require a.cylinder == b.cylinder
  require 0 <= a.sector < band.track_size.value, 0 <= b.sector < band.track_size.value
  claim (band.position(a) < band.position(b))
    == if a.head != b.head { a.head < b.head } else { band.steps_to(a) < band.steps_to(b) }
  claim (band.position(a) == band.position(b)) == (a == b)
}

spec fn Layout.slots_before_cylinder(self, cylinder: Int) -> Int {
  band = @bands[@zone_of(cylinder)]
  band.first_slot + (cylinder - band.first_cylinder) * band.slots_per_cylinder
}

spec fn Layout.spares_before_cylinder(self, cylinder: Int) -> Int {
  band = @bands[@zone_of(cylinder)]
  band.first_spare + (cylinder - band.first_cylinder) * band.spares_per_cylinder
}

// A cylinder's slots and spares end before those of any later one begin.
proof fn counts_grow(layout: Layout, cylinder: Int, later: Int) {
  spec number = layout.zone_of(cylinder)
  spec band = layout.bands[number]
  spec end_slot = layout.slots_before_cylinder(cylinder) + band.slots_per_cylinder
  spec end_spare = layout.spares_before_cylinder(cylinder) + band.spares_per_cylinder
  claim if 0 <= cylinder < layout.cylinder_count {
    0 <= layout.slots_before_cylinder(cylinder)
      and end_slot <= layout.slot_count
      and 0 <= layout.spares_before_cylinder(cylinder)
      and end_spare <= layout.spare_count
  }

  claim if 0 <= cylinder < later < layout.cylinder_count {
    end_slot <= layout.slots_before_cylinder(later)
      and end_spare <= layout.spares_before_cylinder(later)
  }

  if not (0 <= cylinder < layout.cylinder_count) { return }
  zone_has_cylinder(layout, cylinder)
  band_is_for_zone(layout, number)
  spec cylinders_in = cylinder - band.first_cylinder
  mul_monotonic(cylinders_in + 1, layout.zones[number].cylinders, band.slots_per_cylinder)
  mul_monotonic(cylinders_in + 1, layout.zones[number].cylinders, band.spares_per_cylinder)
  if not (cylinder < later < layout.cylinder_count) { return }
  if layout.zone_of(later) == number {
    mul_monotonic(cylinders_in + 1, later - band.first_cylinder, band.spares_per_cylinder)
  }
}

proof fn place_is_on_cylinder(layout: Layout, location: Location) {
  spec number = layout.zone_of(location.cylinder)
  spec band = layout.bands[number]
  claim if layout.has(location) {
    band.is_within_limit(location.cylinder - band.first_cylinder)
      and band.is_within_limit(location.head)
  }

  claim if layout.slot_at(location) is some(slot) {
    layout.has(location)
      and 0 <= slot - layout.slots_before_cylinder(location.cylinder) < band.slots_per_cylinder
  }

  claim if layout.spare_at(location) is some(spare) {
    layout.has(location)
      and 0 <= spare - layout.spares_before_cylinder(location.cylinder) < band.spares_per_cylinder
  }

  if not layout.has(location) { return }
  zone_has_cylinder(layout, location.cylinder)
  position_is_in_band(
    band,
    layout.zones[number],
    layout.heads,
    location.cylinder - band.first_cylinder,
    band.position(location),
  )
}

proof fn band_is_for_zone(layout: Layout, number: Int) {
  require 0 <= number < layout.bands.size
  claim layout.start(0) == Counts {}
  claim layout.bands[number].is_for(layout.zones[number], layout.heads)
  claim ends_at(layout.bands[number], layout.zones[number], layout.start(number + 1))
  claim is_no_later(layout.start(number + 1), layout.start(layout.bands.size))
  claim every later in number + 1..layout.bands.size {
    is_no_later(layout.start(number + 1), layout.bands[later].start())
  }
}

proof fn zone_has_cylinder(layout: Layout, cylinder: Int) {
  require 0 <= cylinder < layout.cylinder_count

  spec number = layout.zone_of(cylinder)
  claim 0 <= cylinder - layout.bands[number].first_cylinder < layout.zones[number].cylinders
}

proof fn cylinder_is_in_zone(layout: Layout, number: Int, cylinder: Int) {
  require 0 <= number < layout.bands.size
  require 0 <= cylinder - layout.bands[number].first_cylinder < layout.zones[number].cylinders
  claim layout.zone_of(cylinder) == number and cylinder < layout.cylinder_count

  band_is_for_zone(layout, number)
}

proof fn slot_is_in_band(band: Band, zone: Zone, heads: Int, slot: Int) {
  require band.is_for(zone, heads), band.first_slot <= slot < band.end_slot

  spec cylinders_in = band.split(slot).0
  spec position = band.split(slot).1
  claim slot == band.first_slot + cylinders_in * band.slots_per_cylinder + position
  claim 0 <= cylinders_in < zone.cylinders and 0 <= position < band.slots_per_cylinder
  claim band.is_within_limit(cylinders_in) and 0 <= position / band.track_size.value < heads

  position_is_in_band(band, zone, heads, cylinders_in, position)
}

proof fn position_is_in_band(band: Band, zone: Zone, heads: Int, cylinders_in: Int, position: Int) {
  require band.is_for(zone, heads)
  require 0 <= cylinders_in < zone.cylinders, 0 <= position < band.cylinder_size()
  claim band.is_within_limit(cylinders_in) and band.cylinder_size() <= max_sectors
  claim 0 <= position / band.track_size.value < heads
}

proof fn one_more_band(bands: [Band], zones: [Zone], heads: Int, band: Band, end: Counts) {
  require bands.size < zones.size, are_bands(bands, zones, heads, band.start())
  require band.is_for(zones[bands.size], heads), ends_at(band, zones[bands.size], end)
  require is_no_later(band.start(), end)
  claim are_bands(bands + [band], zones, heads, end)

  unfold are_bands(bands, zones, heads, band.start())

  prove every number in 0..bands.size { is_no_later(bands[number].start(), end) }
}

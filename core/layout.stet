// Where the sectors of a flawless disk lie, in the order that they're used.
//
// That order goes cylinder by cylinder from the outside in, head by head, and once around each
// track. The last sectors of each cylinder are its *spares*, and the others are *slots* for data.
// Slots and spares each have a numbering of their own, which runs across the whole disk.
//
// Each track is staggered, so that its first sector comes around just after the head arrives from
// the slot before. The arm doesn't wait for a cylinder's spares to pass before it moves on.

import ./divisor { Divisor, Natural }
import ./geometry { Geometry, Location, Zone }
import ./motion { Motion }
import ./ranks { Ranks }

pub type Place = slot(Size) | spare(Size)

// Sectors that are read one after another. If the first one starts at the tick of its own number,
// the last one ends at `end_tick`, which allows for those that pass while the head changes tracks.
pub data Extent {
  first: Location,
  last_cylinder: Int,
  last_head: Int,
  count: Int where it > 0,
  track_size: Divisor,
  end_tick: Int?,  // None if it's too large for an Int.
}

// Each Ranks has the first cylinder, slot or spare of every band.
pub type Layout {
  heads: Size,
  bands: List<Band>,
  first_cylinders: Ranks,
  first_slots: Ranks,
  first_spares: Ranks,
  pub readonly cylinder_count: Size,
  pub readonly slot_count: Size,
  pub readonly spare_count: Size,
}

// A zone, with all that's needed to find a sector in it.
type Band {
  first_cylinder: Size,
  first_slot: Size,
  end_slot: Size,
  first_spare: Size,
  track_size: Divisor,
  slots_per_cylinder: Size,
  slot_divisor: Divisor,  // Divides by slots_per_cylinder, unless that's 0.
  spares_per_cylinder: Size,
  stagger: Stagger,
}

type Stagger {
  // The sector at which a band's first track starts, and how many sectors later a track starts for
  // each head and for each cylinder. All are less than a track's size.
  first_sector: Size = 0,
  per_head: Size = 0,
  per_cylinder: Size = 0,

  // How many sectors pass during a head switch, and during a seek to the next cylinder.
  switch_ticks: Size = 0,
  seek_ticks: Size = 0,
  switches_per_cylinder: Size = 0,
}

// A cylinder, and how long after sector 0 its last slot ends.
type Departure { cylinder: Size, time_ns: Size }

// The geometry has to have passed `validate`.
pub fn Layout.new(geometry: Geometry, motion: Motion) -> Layout {
  var bands = List<Band>(), cylinder_count = 0, slot_count = 0, spare_count = 0
  var departure: Departure? = none
  bands.reserve_exact(geometry.zones.size)
  for zone in geometry.zones {
    slots = geometry.heads * zone.sectors_per_track - zone.spares_per_cylinder
    arrival_ns = match departure {
      some(from) => from.time_ns + motion.seek_ns(cylinder_count - from.cylinder)
      none => 0
    }

    band = Band {
      first_cylinder: cylinder_count,
      first_slot: slot_count,
      end_slot: slot_count + zone.cylinders * slots,
      first_spare: spare_count,
      track_size: Divisor(zone.sectors_per_track),
      slots_per_cylinder: slots,
      slot_divisor: Divisor(max(slots, 1)),
      spares_per_cylinder: zone.spares_per_cylinder,
      stagger: plan_stagger(zone, slots, arrival_ns, motion),
    }

    bands.push(band)
    cylinder_count += zone.cylinders
    slot_count = band.end_slot
    spare_count += zone.cylinders * zone.spares_per_cylinder
    if slots > 0 { departure = band.departure(motion) }
  }

  Layout {
    heads: geometry.heads,
    bands,
    first_cylinders: Ranks(bands.map(band => band.first_cylinder), cylinder_count),
    first_slots: Ranks(bands.map(band => band.first_slot), slot_count),
    first_spares: Ranks(bands.map(band => band.first_spare), spare_count),
    cylinder_count,
    slot_count,
    spare_count,
  }
}

fn plan_stagger(zone: Zone, slots_per_cylinder: Size, arrival_ns: Int, motion: Motion) -> Stagger {
  if slots_per_cylinder == 0 { return Stagger {} }  // Nothing reads straight through spares.
  size = zone.sectors_per_track
  switch_ticks = motion.next_tick(size, motion.head_switch_ns)
  seek_ticks = motion.next_tick(size, motion.seek_ns(1))
  per_head = switch_ticks % size
  head_switches = (slots_per_cylinder - 1) / size
  Stagger {
    first_sector: motion.next_tick(size, arrival_ns) % size,
    per_head,
    per_cylinder: (slots_per_cylinder + head_switches * per_head + seek_ticks) % size,
    switch_ticks,
    seek_ticks,
    switches_per_cylinder: head_switches,
  }
}

fn Band.departure(self, motion: Motion) -> Departure {
  last = @locate_slot(@end_slot - 1)
  time_ns = motion.tick_ns(@track_size, last.sector + 1) else panic("a turn's time fits")
  Departure { cylinder: last.cylinder, time_ns }
}

// It's `ahead` slots after `from`, which may be known sooner (see `band_with`).
pub inline fn Layout.locate_slot(self, from: Size, ahead: Natural) -> Location {
  @band_with(from, ahead).locate_slot(from + ahead)
}

// Up to `wanted` slots from `from + ahead` on. It stops at the end of a zone, where the ticks
// change size.
pub inline fn Layout.slot_extent(self, from: Size, ahead: Natural, wanted: Size) -> Extent {
  require wanted > 0

  slot = from + ahead
  band = @band_with(from, ahead)
  count = min(wanted, band.end_slot - slot)
  start = band.slot_divisor.divide(slot - band.first_slot)
  first = band.locate(start.quotient, start.remainder)
  end = band.slot_divisor.divide(start.remainder + count - 1)
  seeks = end.quotient
  last_head = band.track_size.divide(end.remainder).quotient
  switches = seeks * band.stagger.switches_per_cylinder + last_head - first.head
  Extent {
    first,
    last_cylinder: first.cylinder + seeks,
    last_head,
    count,
    track_size: band.track_size,
    end_tick: band.stagger.with_gaps(first.sector + count, switches, seeks),
  }
}

inline fn Stagger.with_gaps(self, ticks: Int, switches: Int, seeks: Int) -> Int? {
  switching = try switches.checked_mul(@switch_ticks)
  seeking = try seeks.checked_mul(@seek_ticks)
  ticks.checked_add(try switching.checked_add(seeking))
}

pub fn Layout.sector_extent(self, location: Location) -> Extent {
  require @has_track(location.cylinder, location.head)

  Extent {
    first: location,
    last_cylinder: location.cylinder,
    last_head: location.head,
    count: 1,
    track_size: @band_at(location.cylinder).track_size,
    end_tick: location.sector + 1,
  }
}

pub fn Layout.has_track(self, cylinder: Int, head: Int) -> Bool {
  0 <= cylinder < @cylinder_count and 0 <= head < @heads
}

pub fn Layout.locate_spare(self, spare: Size) -> Location {
  require spare < @spare_count

  band = @bands[@first_spares.count_at_most(spare) - 1]
  spares_in = spare - band.first_spare
  position = band.slots_per_cylinder + spares_in % band.spares_per_cylinder
  band.locate(spares_in / band.spares_per_cylinder, position)
}

// How many spares lie on the cylinders outside this one.
pub fn Layout.spares_outside(self, cylinder: Size) -> Size {
  require cylinder < @cylinder_count

  band = @band_at(cylinder)
  band.first_spare + (cylinder - band.first_cylinder) * band.spares_per_cylinder
}

// Returns none if the disk has no such sector.
pub inline fn Layout.place_at(self, location: Location) -> Place? {
  if not @has_track(location.cylinder, location.head) { return none }
  band = @band_at(location.cylinder)
  size = band.track_size.value
  if not (0 <= location.sector < size) { return none }

  cylinders_in = location.cylinder - band.first_cylinder
  past_start = location.sector - band.sector(cylinders_in, location.head, 0)
  position = location.head * size + past_start + if past_start < 0 { size } else { 0 }
  if position < band.slots_per_cylinder {
    :slot(band.first_slot + cylinders_in * band.slots_per_cylinder + position)
  } else {
    spares_in = position - band.slots_per_cylinder
    :spare(band.first_spare + cylinders_in * band.spares_per_cylinder + spares_in)
  }
}

// The band that has the slot `from + ahead`. That's nearly always the one that has `from`, which
// the processor can find while it's still waiting for `ahead` to come from memory. A band with no
// slots starts at the same slot as the next one, and so is passed over.
inline fn Layout.band_with(self, from: Size, ahead: Natural) -> read Band {
  var number = @first_slots.count_at_most(from) - 1
  if from + ahead >= @bands[number].end_slot { number = @first_slots.search(from + ahead) - 1 }

  @bands[number]
}

inline fn Layout.band_at(self, cylinder: Size) -> read Band {
  @bands[@first_cylinders.count_at_most(cylinder) - 1]
}

inline fn Band.locate_slot(self, slot: Int) -> Location {
  cylinders = @slot_divisor.divide(slot - @first_slot)
  @locate(cylinders.quotient, cylinders.remainder)
}

// `position` counts a cylinder's sectors in the order that they're used.
inline fn Band.locate(self, cylinders_in: Int, position: Size) -> Location {
  head = @track_size.divide(position).quotient
  sector = @sector(cylinders_in, head, position)
  Location { cylinder: @first_cylinder + cylinders_in, head, sector }
}

// The sector that's `steps` after the start of a track, going around as often as it takes.
inline fn Band.sector(self, cylinders_in: Int, head: Int, steps: Size) -> Int {
  start = @stagger.first_sector + cylinders_in * @stagger.per_cylinder + head * @stagger.per_head
  @track_size.divide(start + steps).remainder
}

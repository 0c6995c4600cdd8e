// A zone, with all that's needed to find a sector in it (see layout.stet).

must not panic

import ./divisor { Divisor, Natural }
import ./geometry { Location, Zone, max_sectors }
import ./motion { Motion }

// A sector's *position* counts its cylinder's sectors in the order that they're used.
pub type Band {
  pub readonly first_cylinder: Size,
  pub readonly first_slot: Size,
  pub readonly end_slot: Size,
  pub readonly first_spare: Size,
  pub readonly track_size: Divisor,
  pub readonly slots_per_cylinder: Size,
  slot_divisor: Divisor,
  pub readonly spares_per_cylinder: Size,
  stagger: Stagger,
}
  claim @track_size.value <= 1 << 36  // So a List has room for a track's sectors.
  claim @slot_divisor.value == max(@slots_per_cylinder, 1)
  claim @stagger.suits(@track_size.value, @slots_per_cylinder)

type Stagger {
  // The sector at which a band's first track starts, and how many sectors later a track starts for
  // each head and for each cylinder.
  first_sector: Size = 0,
  per_head: Size = 0,
  per_cylinder: Size = 0,

  // How many sectors pass during a head switch, and during the move to the next cylinder.
  switch_ticks: Size = 0,
  seek_ticks: Size = 0,
  switches_per_cylinder: Size = 0,
}

spec fn Stagger.suits(self, track_size: Int, slots_per_cylinder: Int) -> Bool {
  @first_sector < track_size
    and @per_head < track_size
    and @per_cylinder < track_size
    and @switches_per_cylinder == max(slots_per_cylinder - 1, 0) / track_size
}

// How many cylinders, slots and spares come before some cylinder.
pub data Counts { cylinders: Size = 0, slots: Size = 0, spares: Size = 0 }

// Sectors of one zone that are read one after another, on any number of tracks. If the first one
// starts at the tick of its own number, the last one ends at `end_tick`, which allows for those
// that pass while the head changes tracks.
pub data SectorSweep {
  first: Location,
  last_cylinder: Int,
  last_head: Int,
  count: Int where it > 0,
  track_size: Divisor,
  end_tick: Int?,  // None if it's too large for an Int.
}

// A count of slots in a row, and how many tracks they lie on.
pub data SlotsAndTracks { slots: Int, tracks: Int }

pub spec fn SectorSweep.is_in_order(self) -> Bool {
  0 <= @first.sector < @track_size.value and (@end_tick else @first.sector) >= @first.sector
}

pub spec fn Band.start(self) -> Counts {
  Counts { cylinders: @first_cylinder, slots: @first_slot, spares: @first_spare }
}

// True if it's the band for this zone.
pub spec fn Band.is_for(self, zone: Zone, heads: Int) -> Bool {
  @track_size.value == zone.sectors_per_track
    and @spares_per_cylinder == zone.spares_per_cylinder
    and @cylinder_size() == heads * zone.sectors_per_track
    and @end_slot == @first_slot + zone.cylinders * @slots_per_cylinder
    and zone.cylinders > 0
    and zone.cylinders * @cylinder_size() <= max_sectors
}

pub spec fn Band.cylinder_size(self) -> Int { @slots_per_cylinder + @spares_per_cylinder }

// How many sectors after the start of its track a sector is.
pub spec fn Band.steps_to(self, location: Location) -> Int {
  opaque

  claim if 0 <= location.sector < @track_size.value { 0 <= result < @track_size.value }

  start = @unwrapped_start(location.cylinder - @first_cylinder, location.head)
  past_start = location.sector - start.floor_mod(@track_size.value)
  if past_start < 0 { past_start + @track_size.value } else { past_start }
}

spec fn Band.unwrapped_start(self, cylinders_in: Int, head: Int) -> Int {
  @stagger.first_sector + cylinders_in * @stagger.per_cylinder + head * @stagger.per_head
}

pub spec fn Band.position(self, location: Location) -> Int {
  location.head * @track_size.value + @steps_to(location)
}

// True if a location is the sector at this position of one of the band's cylinders.
pub spec fn Band.is_at(self, location: Location, cylinders_in: Int, position: Int) -> Bool {
  location.cylinder == @first_cylinder + cylinders_in
    and location.head == position / @track_size.value
    and 0 <= location.sector < @track_size.value
    and @position(location) == position
}

// True if that many of its tracks have no more sectors than a disk can.
pub spec fn Band.is_within_limit(self, tracks: Int) -> Bool {
  0 <= tracks and tracks * @track_size.value <= max_sectors
}

// How many cylinders into the band a slot is, and its position there.
pub spec fn Band.split(self, slot: Int) -> (Int, Int) {
  ((slot - @first_slot) / @slot_divisor.value, (slot - @first_slot) % @slot_divisor.value)
}

// The number of a slot's track, among those of the band that have slots.
pub spec fn Band.track_of(self, slot: Int) -> Int {
  @split(slot).0 * @tracks_per_cylinder() + @split(slot).1 / @track_size.value
}

// The head arrives over its first track `arrival_ns` after sector 0.
pub fn Band.new(
  zone: Zone,
  heads: Size,
  start: Counts,
  arrival_ns: Natural,
  motion: Motion,
) -> Band {
  spec size = heads * zone.sectors_per_track * zone.cylinders
  proved require heads > 0 and zone.cylinders > 0 and 0 < zone.sectors_per_track <= motion.turn_ns()
  proved require 0 <= zone.spares_per_cylinder <= heads * zone.sectors_per_track <= size
  proved require start.slots + size <= max_sectors
  claim result.is_for(zone, heads) and result.start() == start
  claim result.end_slot - start.slots + zone.cylinders * zone.spares_per_cylinder == size

  slots = heads * zone.sectors_per_track - zone.spares_per_cylinder
  Band {
    first_cylinder: start.cylinders,
    first_slot: start.slots,
    end_slot: start.slots + zone.cylinders * slots,
    first_spare: start.spares,
    track_size: Divisor(zone.sectors_per_track),
    slots_per_cylinder: slots,
    slot_divisor: Divisor(max(slots, 1)),
    spares_per_cylinder: zone.spares_per_cylinder,
    stagger: plan_stagger(zone.sectors_per_track, slots, arrival_ns, motion),
  }
}

fn plan_stagger(
  size: Size,
  slots_per_cylinder: Size,
  arrival_ns: Natural,
  motion: Motion,
) -> Stagger {
  proved require 0 < size <= motion.turn_ns()
  claim result.suits(size, slots_per_cylinder)

  if slots_per_cylinder == 0 { return Stagger {} }  // Nothing reads straight through spares.
  switch_ticks = motion.next_tick(size, motion.head_switch_ns)
  per_head = switch_ticks % size
  head_switches = (slots_per_cylinder - 1) / size

  // The next cylinder starts on head 0, so the move there switches back if the slots have left it.
  seek_ticks = motion.next_tick(size, motion.move_ns(1, switches_head: head_switches > 0))
  Stagger {
    first_sector: motion.next_tick(size, arrival_ns) % size,
    per_head,
    per_cylinder: (slots_per_cylinder + head_switches * per_head + seek_ticks) % size,
    switch_ticks,
    seek_ticks,
    switches_per_cylinder: head_switches,
  }
}

pub inline fn Band.locate_slot(self, slot: Int) -> Location {
  proved require @first_slot <= slot and @is_within_limit(@split(slot).0)
  claim @is_at(result, @split(slot).0, @split(slot).1)

  cylinders = @slot_divisor.divide(slot - @first_slot)
  @locate(cylinders.quotient, cylinders.remainder)
}

// `count` slots from `slot` on, which are all in this band.
pub inline fn Band.sweep(self, slot: Int, count: Size) -> SectorSweep {
  spec last = @split(slot + count - 1)
  proved require @first_slot <= slot < slot + count <= @end_slot
  proved require @is_within_limit(@split(slot).0)
  claim @is_at(result.first, @split(slot).0, @split(slot).1) and result.is_in_order()
  claim result.count == count and result.last_cylinder == @first_cylinder + last.0
  claim result.last_head == last.1 / @track_size.value

  start = @slot_divisor.divide(slot - @first_slot)
  first = @locate(start.quotient, start.remainder)
  end = @slot_divisor.divide(start.remainder + count - 1)
  seeks = end.quotient
  last_head = @track_size.divide(end.remainder).quotient
  proof division_is_unique(
    slot + count - 1 - @first_slot,
    @slot_divisor.value,
    start.quotient + seeks,
    end.remainder,
  )
  proof switches_fit(@slot_divisor.value, @track_size.value, start.remainder, count - 1)
  switches = seeks * @stagger.switches_per_cylinder + last_head - first.head
  SectorSweep {
    first,
    last_cylinder: first.cylinder + seeks,
    last_head,
    count,
    track_size: @track_size,
    end_tick: @stagger.with_gaps(first.sector + count, switches, seeks),
  }
}

proof fn switches_fit(slots: Int, size: Int, position: Int, ahead: Int) {
  require 0 <= position < slots, size > 0, ahead >= 0

  spec seeks = (position + ahead) / slots
  spec per_cylinder = (slots - 1) / size
  claim 0 <= seeks * per_cylinder <= position + ahead
  claim position / size <= seeks * per_cylinder + (position + ahead) % slots / size
}

// As many of the `count` slots from `slot` on as lie on the first `most_tracks` of their tracks.
pub fn Band.slots_on_tracks(self, slot: Int, count: Size, most_tracks: Int) -> SlotsAndTracks {
  proved require @first_slot <= slot < slot + count <= @end_slot
  proved require @slots_per_cylinder > 0 and most_tracks > 0
  claim 0 < result.slots <= count and 0 < result.tracks <= most_tracks

  // It counts the tracks of the slots that it takes, and the next slot would be a track too far.
  claim result.tracks == @track_of(slot + result.slots - 1) - @track_of(slot) + 1
  claim result.slots == count or @track_of(slot + result.slots) - @track_of(slot) >= most_tracks

  first_track = @tracks_before(slot)
  tracks = @tracks_before(slot + count - 1) - first_track + 1
  if tracks <= most_tracks { return SlotsAndTracks { slots: count, tracks } }

  proof track_starts_after_earlier_slots(self, first_track + most_tracks - 1)
  proof track_starts_after_earlier_slots(self, first_track + most_tracks)
  cylinders_in = (first_track + most_tracks) / @tracks_per_cylinder()
  head = (first_track + most_tracks) % @tracks_per_cylinder()
  end_slot = @first_slot + cylinders_in * @slots_per_cylinder + head * @track_size.value
  SlotsAndTracks { slots: end_slot - slot, tracks: most_tracks }
}

// This leaves out the tracks that are all spares.
fn Band.tracks_per_cylinder(self) -> Int { @stagger.switches_per_cylinder + 1 }

// How many of the band's tracks have slots, and come before this slot's own.
fn Band.tracks_before(self, slot: Int) -> Int {
  proved require @first_slot <= slot <= @end_slot
  claim result == @track_of(slot) and 0 <= result <= slot

  cylinders = @slot_divisor.divide(slot - @first_slot)
  cylinders.quotient * @tracks_per_cylinder() + @track_size.divide(cylinders.remainder).quotient
}

proof fn track_starts_after_earlier_slots(band: Band, track: Int) {
  require band.slots_per_cylinder > 0, track >= 0

  spec start = slots_before_track(band.slots_per_cylinder, band.track_size.value, track)
  claim start < slots_before_track(band.slots_per_cylinder, band.track_size.value, track + 1)
  claim every slot: Int {
    if slot >= band.first_slot {
      (band.track_of(slot) < track) == (slot < band.first_slot + start)
    }
  } by {
    slot_is_before_track(
      band.slots_per_cylinder,
      band.track_size.value,
      slot - band.first_slot,
      track,
    )
  }
}

// How many slots come before a track, if each cylinder has `slots` and each full track `size`.
spec fn slots_before_track(slots: Int, size: Int, track: Int) -> Int {
  require slots > 0, size > 0

  per_cylinder = (slots - 1) / size + 1
  track / per_cylinder * slots + track % per_cylinder * size
}

proof fn slot_is_before_track(slots: Int, size: Int, slot: Int, track: Int) {
  require slots > 0, size > 0, track >= 0

  spec own_track = slot / slots * ((slots - 1) / size + 1) + slot % slots / size
  claim if slot >= 0 {
    (own_track < track) == (slot < slots_before_track(slots, size, track))
  }
}

inline fn Stagger.with_gaps(self, ticks: Int, switches: Int, seeks: Int) -> Int? {
  claim if result is some(total) and switches >= 0 and seeks >= 0 { total >= ticks }

  switching = try switches.checked_mul(@switch_ticks)
  seeking = try seeks.checked_mul(@seek_ticks)
  ticks.checked_add(try switching.checked_add(seeking))
}

pub inline fn Band.locate(self, cylinders_in: Int, position: Size) -> Location {
  proved require @is_within_limit(cylinders_in)
  claim @is_at(result, cylinders_in, position)

  head = @track_size.divide(position).quotient
  sector = @sector(cylinders_in, head, position)
  location = Location { cylinder: @first_cylinder + cylinders_in, head, sector }
  proof steps_come_back(@unwrapped_start(cylinders_in, head), position, @track_size.value)
  location
}

proof fn steps_come_back(start: Int, steps: Int, size: Int) {
  require start >= 0, steps >= 0, size > 0

  spec sum = start % size + steps % size
  claim (start + steps) % size == if sum < size { sum } else { sum - size }
}

pub inline fn Band.position_of(self, location: Location) -> Int {
  proved require @is_within_limit(location.cylinder - @first_cylinder)
  proved require @is_within_limit(location.head) and 0 <= location.sector < @track_size.value
  claim result == @position(location)

  size = @track_size.value
  past_start = location.sector - @sector(location.cylinder - @first_cylinder, location.head, 0)
  location.head * size + past_start + if past_start < 0 { size } else { 0 }
}

// The sector that's `steps` after the start of a track, going around as often as it takes.
inline fn Band.sector(self, cylinders_in: Int, head: Int, steps: Size) -> Int {
  proved require @is_within_limit(cylinders_in) and @is_within_limit(head)
  claim result == (@unwrapped_start(cylinders_in, head) + steps) % @track_size.value

  start = @stagger.first_sector + cylinders_in * @stagger.per_cylinder + head * @stagger.per_head
  @track_size.divide(start + steps).remainder
}

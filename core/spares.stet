// Keeps track of the spares that aren't free, and chooses among those that are.

must not panic

import ./geometry { Location }
import ./layout as laying { Layout }
import ./packed_map { PackedMap }

// What a sector is used for.
pub type Contents = block(Int) | free_spare | factory_defect | grown_defect

pub data Spare { number: Size, location: Location }

// `taken` has a code for what each spare is used for. A spare that's been taken never becomes free
// again.
pub type Spares {
  taken: PackedMap,
  pub readonly count: ProofOnly<Size>,
  pub readonly slot_count: ProofOnly<Size>,
}
  claim @taken.has_room_for(@count, first_block_code + @slot_count)
  claim every spare: Int {
    if @taken.at(spare) is some(code) {
      0 <= spare < @count and 0 <= code < first_block_code + @slot_count
    }
  }
  claim @taken.size() == count_taken(@taken, @count)

const factory_defect_code = 0
const grown_defect_code = 1
const first_block_code = 2

pub spec fn Spares.use_of(self, spare: Int) -> Contents {
  if not (0 <= spare < @count) { return :free_spare }
  code = @taken.at(spare) else return :free_spare
  contents_for(code)
}

spec fn count_taken(taken: PackedMap, count: Size) -> Int {
  range_list(0, count).count(spare => taken.at(spare) is not none)
}

pub spec fn Spares.is_free_at(self, layout: Layout, location: Location) -> Bool {
  layout.spare_at(location) is some(spare) and @use_of(spare) == :free_spare
}

// True if a block whose home is on `cylinder` would go to `spare` sooner than to `other`. The
// nearer cylinder wins, then the outer one, and then the spare that's first on its cylinder.
pub spec fn is_preferred(layout: Layout, cylinder: Int, spare: Location, other: Location) -> Bool {
  distance = max(spare.cylinder - cylinder, cylinder - spare.cylinder)
  other_distance = max(other.cylinder - cylinder, cylinder - other.cylinder)
  if distance != other_distance { return distance < other_distance }
  spare == other or layout.comes_before(spare, other)
}

pub fn Spares.new(layout: Layout) -> Spares {
  claim result.count == layout.spare_count and result.slot_count == layout.slot_count
  claim every spare: Int { result.use_of(spare) == :free_spare }

  Spares {
    taken: PackedMap(layout.spare_count, first_block_code + layout.slot_count),
    count: proof_only(layout.spare_count),
    slot_count: proof_only(layout.slot_count),
  }
}

pub fn Spares.taken_count(self) -> Size {
  claim result <= @count
  claim (result == @count) == every spare in 0..@count { @use_of(spare) != :free_spare }

  @taken.size()
}

pub fn Spares.contents(self, spare: Size) -> Contents {
  claim result == @use_of(spare)

  contents_for(@taken.get(spare) else return :free_spare)
}

// How many spares in a row are free from this one on, up to `most`.
pub fn Spares.count_free_from(self, spare: Size, most: Size) -> Size {
  claim result <= most and (result == most or @use_of(spare + result) != :free_spare)
  claim every other in spare..spare + result { @use_of(other) == :free_spare }

  end = spare + most
  (@taken.first_in(spare, end)?.key else end) - spare
}

fn contents_for(code: Int) -> Contents {
  require code >= 0

  if code == factory_defect_code { return :factory_defect }
  if code == grown_defect_code { :grown_defect } else { :block(code - first_block_code) }
}

pub fn Spares.set(edit self, spare: Size, contents: Contents) {
  proved require spare < @count and contents is not :free_spare
  proved require if contents is :block(block) { 0 <= block < @slot_count }
  claim @count == old @count and @slot_count == old @slot_count
  claim every other: Int {
    @use_of(other) == if other == spare { contents } else { (old self).use_of(other) }
  }

  claim @taken_count() == (old self).taken_count() + Int((old self).use_of(spare) == :free_spare)

  spec before = @taken
  @taken.put(spare, match contents {
    :factory_defect => factory_defect_code
    :grown_defect => grown_defect_code
    :block(block) => first_block_code + block
    :free_spare => never
  })

  proof count_differs_at(
    range_list(0, @count),
    spare,
    other => @taken.at(other) is not none,
    other => before.at(other) is not none,
  )
}

// Returns the first free spare on the nearest cylinder that has one. If two cylinders are equally
// near, the outer one wins.
pub fn Spares.nearest_free(self, layout: Layout, cylinder: Size) -> Spare? {
  proved require @count == layout.spare_count and cylinder < layout.cylinder_count
  claim if result is some(spare) {
    layout.spare_at(spare.location) == spare.number and @use_of(spare.number) == :free_spare
  }

  claim every other: Location {
    if @is_free_at(layout, other) {
      result is some(spare) and is_preferred(layout, cylinder, spare.location, other)
    }
  }

  inner = @first_free_from(layout, cylinder)
  if inner is some(spare) and spare.location.cylinder == cylinder { return spare }
  outer_cylinder = @last_free_outside(layout, cylinder) else return inner
  if inner is some(spare) and spare.location.cylinder - cylinder < cylinder - outer_cylinder {
    return spare
  }

  @first_free_from(layout, outer_cylinder)
}

// The first free spare that's on a cylinder or inside it.
fn Spares.first_free_from(self, layout: Layout, cylinder: Size) -> Spare? {
  proved require @count == layout.spare_count and cylinder < layout.cylinder_count
  claim if result is some(spare) {
    layout.spare_at(spare.location) == spare.number
      and @use_of(spare.number) == :free_spare
      and cylinder <= spare.location.cylinder < layout.cylinder_count
  }

  claim every other: Location {
    if @is_free_at(layout, other) and other.cylinder >= cylinder {
      result is some(spare)
        and (spare.location == other or layout.comes_before(spare.location, other))
    }
  }

  number = @taken.absent_at_least(layout.spares_outside(cylinder))
  prove every other: Location {
    if @is_free_at(layout, other) and other.cylinder >= cylinder {
      layout.spare_at(other) is some(later) and number <= later < @count
    }
  } by {
    laying.places_are_on_disk(layout, other)
  }

  if number >= layout.spare_count { return none }
  location = layout.locate_spare(number)
  prove every other: Location {
    if @is_free_at(layout, other) and other.cylinder >= cylinder {
      location == other or layout.comes_before(location, other)
    }
  } by {
    laying.places_are_in_order(layout, location, other)
  }

  Spare { number, location }
}

// The nearest cylinder outside this one that has a free spare.
fn Spares.last_free_outside(self, layout: Layout, cylinder: Size) -> Size? {
  proved require @count == layout.spare_count and cylinder < layout.cylinder_count
  claim if result is some(outer) {
    outer < cylinder
      and any location: Location { @is_free_at(layout, location) and location.cylinder == outer }
  }

  claim every other: Location {
    if @is_free_at(layout, other) and other.cylinder < cylinder {
      result is some(outer) and other.cylinder <= outer
    }
  }

  location = layout.locate_spare(try @taken.absent_below(layout.spares_outside(cylinder)))
  prove every other: Location {
    if @is_free_at(layout, other) and other.cylinder < cylinder {
      other.cylinder <= location.cylinder
    }
  } by {
    laying.places_are_in_order(layout, location, other)
  }

  location.cylinder
}

// The count of taken spares leaves room for any that are free.
pub proof fn free_are_not_taken(spares: Spares, free: [Int]) {
  require every spare in free {
    0 <= spare < spares.count and spares.use_of(spare) == :free_spare
  }

  require free.all_distinct(spare => spare)

  spec all = range_list(0, spares.count)
  claim spares.taken_count() + free.size
    == all.count(spare => spares.taken.at(spare) is not none or free.has(spare))
  claim spares.taken_count() + free.size <= spares.count

  if free.last() is some(last) {
    spec rest = free[..free.size - 1]
    free_are_not_taken(spares, rest)
    count_differs_at(
      all,
      last,
      spare => spares.taken.at(spare) is not none or free.has(spare),
      spare => spares.taken.at(spare) is not none or rest.has(spare),
    )
  }
}

// Keeps track of the spares that aren't free, and chooses among those that are.

import ./layout { Layout }
import ./packed_map { PackedMap }

// What a sector is used for.
pub type Contents = block(Int) | free_spare | factory_defect | grown_defect

// `taken` has a code for what each spare is used for. A spare that's been taken never becomes free
// again.
pub type Spares { taken: PackedMap }

const factory_defect_code = 0
const grown_defect_code = 1
const first_block_code = 2

pub fn Spares.new(layout: Layout) -> Spares {
  Spares { taken: PackedMap(layout.spare_count, first_block_code + layout.slot_count) }
}

pub fn Spares.taken_count(self) -> Size { @taken.size() }

pub fn Spares.contents(self, spare: Size) -> Contents {
  code = @taken.get(spare) else return :free_spare
  if code == factory_defect_code { return :factory_defect }
  if code == grown_defect_code { :grown_defect } else { :block(code - first_block_code) }
}

pub fn Spares.set(edit self, spare: Size, contents: Contents) {
  require contents is not :free_spare

  @taken.put(spare, match contents {
    :factory_defect => factory_defect_code
    :grown_defect => grown_defect_code
    :block(block) => first_block_code + block
    :free_spare => never
  })
}

// Returns the first free spare on the nearest cylinder that has one. If two cylinders are equally
// near, the outer one wins.
pub fn Spares.nearest_free(self, layout: Layout, cylinder: Size) -> Size? {
  boundary = layout.spares_outside(cylinder)
  inner = @taken.absent_at_least(boundary)
  inner_distance: Int? = if inner < layout.spare_count {
    layout.locate_spare(inner).cylinder - cylinder
  } else {
    none
  }

  if inner_distance == 0 { return inner }
  outer = @taken.absent_below(boundary) else return inner_distance.map(_ => inner)
  outer_cylinder = layout.locate_spare(outer).cylinder
  if inner_distance is some(distance) and distance < cylinder - outer_cylinder { return inner }

  // `outer` is the last free spare on its cylinder.
  @taken.absent_at_least(layout.spares_outside(outer_cylinder))
}

// Keeps track of the spares that aren't free, and chooses among those that are.

import ./layout { Layout }
import ./runs { Runs }

// What a sector is used for.
pub type Contents = block(Int) | free_spare | factory_defect | grown_defect

// `taken` has the keys of `uses`. A spare that's been taken never becomes free again.
pub type Spares { uses: Map<Int, Contents>, taken: Runs }

pub fn Spares.new() -> Spares { Spares { uses: Map(), taken: Runs() } }

pub fn Spares.taken_count(self) -> Size { @uses.size }

pub fn Spares.contents(self, spare: Size) -> Contents { @uses.get(spare) else :free_spare }

pub fn Spares.set(edit self, spare: Size, contents: Contents) {
  require contents is not :free_spare

  @uses[spare] = contents
  @taken.add(spare)
}

// Returns the first free spare on the nearest cylinder that has one. If two cylinders are equally
// near, the outer one wins.
pub fn Spares.nearest_free(self, layout: Layout, cylinder: Size) -> Size? {
  boundary = layout.spares_outside(cylinder)
  inner = @taken.absent_at_least(boundary)
  has_inner = inner < layout.spare_count
  outer = @taken.absent_below(boundary) else return if has_inner { inner } else { none }
  outer_cylinder = layout.locate_spare(outer).cylinder
  if has_inner and layout.locate_spare(inner).cylinder - cylinder < cylinder - outer_cylinder {
    return inner
  }

  // `outer` is the last free spare on its cylinder.
  @taken.absent_at_least(layout.spares_outside(outer_cylinder))
}

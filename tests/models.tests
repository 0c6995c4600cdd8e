// The sparse disk is trusted on disks that are too large to list, so it's checked on small ones.

import ../platter { Arm }
import ./pairs { picked_sectors }
import ./plain { PlainDisk }
import ./samples { Recipe }
import ./sparse { SparseDisk }

test "the sparse disk agrees with the plain one" (
  recipe: Recipe,
  factory: List<u16>,
  grown: List<u16>,
) {
  defects = picked_sectors(recipe, factory)
  var sparse = SparseDisk(recipe.geometry(), defects), plain = PlainDisk(recipe.geometry(), defects)
  for number in grown {
    expect sparse.add_defect(plain.pick(number)) == plain.add_defect(plain.pick(number))
  }

  for location in plain.sectors { expect sparse.contents(location) == plain.contents(location) }
  expect sparse.transfer(Arm {}, 0, sparse.block_count)
    == plain.transfer(Arm {}, 0, plain.blocks.size)
}

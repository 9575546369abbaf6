part of cell

pub proof fn lists_every_mark(cell: Cell) {
  claim every launch: Launch {
    cell.is_marked_at(launch)
      == (cell.corners().has(launch)
        or cell.midpoints().has(launch)
        or cell.quarter_points().has(launch))
  }
}

// Only splitting a cell can put a new sample at its center.
pub proof fn center_is_its_own(cell: Cell, other: Cell) {
  require cell.side > 1
  claim if other.side > 1 and other.center() == cell.center() { other == cell }
  claim if other.side > 1 { not other.midpoints().has(cell.center()) }
  claim if other.side == block_side { not other.corners().has(cell.center()) }
}

// A patch that reaches any setting in a block reaches the one that's nearest to its center.
pub proof fn nearest_is_covered(patch: Patch, block: Cell, launch: Launch) {
  require block.holds(launch), patch.covers(launch)
  claim patch.covers(block.nearest_to(patch.center))

  (center, nearest) = (patch.center, block.nearest_to(patch.center))
  has_smaller_square(nearest.speed - center.speed, launch.speed - center.speed)
  has_smaller_square(nearest.spin - center.spin, launch.spin - center.spin)
}

proof fn has_smaller_square(near: Int, far: Int) {
  require 0 <= near <= far or far <= near <= 0
  claim near * near <= far * far
}

part of cell

// Only splitting a cell can put a new sample at its center.
pub proof fn has_no_other_center(cell: Cell) {
  require cell.side > 1
  claim every other: Cell {
    if other.side > 1 {
      (other.center() != cell.center() or other == cell)
        and not cell.midpoints().has(other.center())
        and (cell.side != block_side or not cell.corners().has(other.center()))
    }
  }
}

// A patch that reaches any setting in a block reaches the one that's nearest to its center.
pub proof fn nearest_is_covered(patch: Patch, block: Cell, launch: Launch) {
  require block.holds(launch), patch.covers(launch)
  claim patch.covers(block.nearest_to(patch.center))

  (center, nearest) = (patch.center, block.nearest_to(patch.center))
  has_smaller_square(nearest.speed - center.speed, launch.speed - center.speed)
  has_smaller_square(nearest.spin - center.spin, launch.spin - center.spin)
}

proof fn has_smaller_square(near: Int, far: Int) {
  require 0 <= near <= far or far <= near <= 0
  claim near * near <= far * far
}

// The squares that a map is sampled in. It starts as a grid of blocks, and any of those can be
// split into quarters, down to squares whose corners are neighboring settings.
import ../launch { Launch, Setting, highest_setting, lowest_setting }
import ../patch { Patch }

part proofs/cell

pub const block_side = 32

// The speed and spin are those of the lower left corner. Cells of one size line up, and never
// overlap.
pub data Cell { speed: Setting, spin: Setting, side: Int }
  where side is 1 | 2 | 4 | 8 | 16 | 32
    and speed % side == 0
    and spin % side == 0
    and speed + side <= highest_setting
    and spin + side <= highest_setting

pub spec fn Cell.holds(self, launch: Launch) -> Bool {
  @speed <= launch.speed <= @speed + @side and @spin <= launch.spin <= @spin + @side
}

pub fn Cell.corners(self) -> [Launch; 4] {
  [@point(0, 0), @point(@side, 0), @point(0, @side), @point(@side, @side)]
}

pub fn Cell.center(self) -> Launch { @point(@side / 2, @side / 2) }

// The middle of each side.
pub fn Cell.midpoints(self) -> [Launch; 4] {
  half = @side / 2
  [@point(half, 0), @point(0, half), @point(@side, half), @point(half, @side)]
}

// The points that are a quarter and three quarters of the way along each side.
pub fn Cell.quarter_points(self) -> [Launch; 8] {
  (near, far) = (@side / 4, @side - @side / 4)
  [
    @point(near, 0), @point(far, 0), @point(0, near), @point(0, far),
    @point(@side, near), @point(@side, far), @point(near, @side), @point(far, @side),
  ]
}

// Whether a launch is on the outline, a whole number of quarter sides from a corner.
pub spec fn Cell.is_marked_at(self, launch: Launch) -> Bool {
  (across, up) = (launch.speed - @speed, launch.spin - @spin)
  ((across == 0 or across == @side) and is_whole_quarters(up, @side))
    or ((up == 0 or up == @side) and is_whole_quarters(across, @side))
}

spec fn is_whole_quarters(length: Int, side: Int) -> Bool {
  length == 0
    or 4 * length == side
    or 2 * length == side
    or 4 * length == 3 * side
    or length == side
}

fn Cell.point(self, across: Int, up: Int) -> Launch {
  Launch { speed: @speed + across, spin: @spin + up }
}

// These are in the same order as the corners that they touch.
pub fn Cell.quarters(self) -> [Cell; 4] {
  require @side > 1
  claim every quarter in result { quarter.side * 2 == @side }
  claim every launch: Launch {
    @holds(launch) == any quarter in result { quarter.holds(launch) }
  }

  claim every quarter in result {
    every corner in quarter.corners() {
      @corners().has(corner) or @midpoints().has(corner) or corner == @center()
    }
  }

  side = @side / 2
  [
    Cell { speed: @speed, spin: @spin, side },
    Cell { speed: @speed + side, spin: @spin, side },
    Cell { speed: @speed, spin: @spin + side, side },
    Cell { speed: @speed + side, spin: @spin + side, side },
  ]
}

// The blocks that any of these patches reaches into.
pub fn blocks_under(patches: [Patch]) -> List<Cell> {
  claim every block: Cell { result.has(block) == block.is_block_under(patches) }

  var blocks = List<Cell>()
  for column in lowest_setting / block_side..highest_setting / block_side {
    invariant every block: Cell {
      blocks.has(block) == (block.is_block_under(patches) and block.speed < column * block_side)
    }

    speed = column * block_side
    for row in lowest_setting / block_side..highest_setting / block_side {
      invariant every block: Cell {
        blocks.has(block)
          == (block.is_block_under(patches)
            and (block.speed < speed or (block.speed == speed and block.spin < row * block_side)))
      }

      spin = row * block_side
      block = Cell { speed, spin, side: block_side }
      if patches.any(patch => patch.covers(block.nearest_to(patch.center))) { blocks.push(block) }
    }
  }

  blocks
}

pub spec fn Cell.is_block_under(self, patches: [Patch]) -> Bool {
  @side == block_side and any patch in patches { patch.covers(@nearest_to(patch.center)) }
}

pub spec fn block_around(launch: Launch) -> Cell {
  claim result.side == block_side and result.holds(launch)

  Cell {
    speed: min(launch.speed, highest_setting - 1) / block_side * block_side,
    spin: min(launch.spin, highest_setting - 1) / block_side * block_side,
    side: block_side,
  }
}

fn Cell.nearest_to(self, launch: Launch) -> Launch {
  Launch {
    speed: launch.speed.clamp(@speed, @speed + @side),
    spin: launch.spin.clamp(@spin, @spin + @side),
  }
}

// The samples of one surface's map, and the rule for where more of them go.
import ../coin { Face }
import ../launch { Launch, Surface, highest_setting, lowest_setting }
import ../toss { outcome }
import ./cell { Cell, block_side, has_no_other_center }

part proofs/survey

const settings_each_way = highest_setting - lowest_setting + 1

// A launch as one number, which is much quicker to look up than a record.
type Key = Int where 0 <= it < settings_each_way * settings_each_way

fn key_of(launch: Launch) -> Key {
  claim launch_of(result) == launch

  (launch.speed - lowest_setting) * settings_each_way + launch.spin - lowest_setting
}

fn launch_of(key: Key) -> Launch {
  Launch {
    speed: lowest_setting + key / settings_each_way,
    spin: lowest_setting + key % settings_each_way,
  }
}

pub type Survey { pub readonly surface: Surface, samples: Map<Key, Face> }
  // Every sample comes from a full toss.
  claim every key, face in @samples { face == outcome(@surface, launch_of(key)) }
  // No cell is ever half split, so a sample at its center shows that it has been.
  claim every cell: Cell {
    if cell.side > 1 and @samples.has(key_of(cell.center())) {
      every point in cell.midpoints() { @samples.has(key_of(point)) }
    }
  }

pub fn Survey.new(surface: Surface) -> Survey { Survey { surface, samples: Map() } }

pub fn Survey.sample_count(self) -> Int { @samples.size }

pub fn Survey.face_at(self, launch: Launch) -> Face? {
  // A sample never misleads a player who goes on to make that toss.
  claim if result is some(face) { face == outcome(@surface, launch) }
  claim (result is not none) == @has_sampled(launch)

  @samples.get(key_of(launch))
}

pub fn Survey.has_sampled(self, launch: Launch) -> Bool { @samples.has(key_of(launch)) }

pub fn Survey.for_each_sample(self, visit: fn(Launch, Face)) {
  for key, face in @samples { visit(launch_of(key), face) }
}

// Samples a cell's corners. It's split by five more samples if those around it disagree, or if it's
// wider than `grid`, which is how closely everything is to be sampled.
pub fn Survey.examine(edit self, cell: Cell, grid: Int) {
  proved require @can_examine(cell)
  claim @surface == old @surface
  claim every launch: Launch {
    if old @has_sampled(launch) { @has_sampled(launch) }
  }

  claim every corner in cell.corners() { @has_sampled(corner) }
  claim if lands_differently(@surface, cell.corners()) {
    @has_sampled(cell.center()) and every point in cell.midpoints() { @has_sampled(point) }
  }

  // Where the neighbors agree, nothing but the grid is sampled.
  claim if cell.side <= grid and @agrees_around(cell) {
    every launch: Launch {
      @has_sampled(launch) == (old @has_sampled(launch) or cell.corners().has(launch))
    }
  }

  proof has_no_other_center(cell)
  @sample(cell.corners())
  if @needs_splitting(cell, grid) {
    @sample(cell.midpoints())
    @sample([cell.center()])
  }
}

pub spec fn Survey.has_corners_of(self, cell: Cell) -> Bool {
  every corner in cell.corners() { @has_sampled(corner) }
}

// A survey goes from coarse to fine, so a cell gets its corners when the one around it is split.
pub spec fn Survey.can_examine(self, cell: Cell) -> Bool {
  cell.side == block_side or (cell.side > 1 and @has_corners_of(cell))
}

// A square needs no more samples if it has its corners, and either is as fine as the view goes, or
// is no wider than the grid and has no disagreement around it.
pub spec fn Survey.has_finished(self, square: Cell, grid: Int, spacing: Int) -> Bool {
  @has_corners_of(square)
    and (square.side <= spacing or (square.side <= grid and @agrees_around(square)))
}

pub spec fn Survey.has_finished_at(self, launch: Launch, grid: Int, spacing: Int) -> Bool {
  any square: Cell {
    square.holds(launch) and @has_finished(square, grid, spacing)
  }
}

// Whether a cell is tiled with such squares.
pub spec fn Survey.has_settled(self, cell: Cell, grid: Int, spacing: Int) -> Bool {
  decreases cell.side

  @has_finished(cell, grid, spacing)
    or (cell.side > 1 and every quarter in cell.quarters() { @has_settled(quarter, grid, spacing) })
}

spec fn lands_differently(surface: Surface, launches: [Launch]) -> Bool {
  any a in launches {
    any b in launches { outcome(surface, a) != outcome(surface, b) }
  }
}

// Whether the samples that have been taken around a cell all land as its first corner does.
spec fn Survey.agrees_around(self, cell: Cell) -> Bool {
  every launch: Launch {
    if cell.is_marked_at(launch) and @has_sampled(launch) {
      @face_at(launch) == @face_at(cell.corners()[0])
    }
  }
}

fn Survey.sample(edit self, launches: [Launch]) {
  proved require every cell: Cell {
    if cell.side > 1 and launches.has(cell.center()) {
      every point in cell.midpoints() { @has_sampled(point) }
    }
  }

  claim @surface == old @surface
  claim every launch: Launch {
    @has_sampled(launch) == (old @has_sampled(launch) or launches.has(launch))
  }

  claim every launch: Launch {
    if old @has_sampled(launch) { @face_at(launch) == old @face_at(launch) }
  }

  for launch in launches {
    if not @has_sampled(launch) { @samples[key_of(launch)] = outcome(@surface, launch) }
  }
}

pub fn Survey.needs_splitting(self, cell: Cell, grid: Int) -> Bool {
  cell.side > grid or @is_disputed(cell)
}

// A side's midpoint has been sampled if the cell next door was split, and a quarter point if that
// was split again, which is as fine as a view goes. Counting those lets the survey follow a sliver
// that slips between a cell's corners.
fn Survey.is_disputed(self, cell: Cell) -> Bool {
  claim result == (@has_sampled(cell.corners()[0]) and not @agrees_around(cell))

  corners = cell.corners()
  face = @face_at(corners[0]) else return false
  @has_other_than(face, corners)
    or @has_other_than(face, cell.midpoints())
    or (cell.side >= 4 and @has_other_than(face, cell.quarter_points()))
}

fn Survey.has_other_than(self, face: Face, launches: [Launch]) -> Bool {
  claim result == any launch in launches { @has_sampled(launch) and @face_at(launch) != some(face) }

  launches.any(launch => @face_at(launch) is some(other) and other != face)
}

// The parts of these blocks that haven't been split, and are wider than `spacing`.
pub fn Survey.unsplit_cells(self, blocks: [Cell], spacing: Int) -> List<Cell> {
  require spacing >= 1
  claim if every block in blocks { @has_corners_of(block) } {
    every cell in result { @can_examine(cell) }
  }

  // None is left out, so once none of them needs splitting, the blocks have settled.
  claim every grid: Int {
    if every cell in result { not @needs_splitting(cell, grid) } {
      every block in blocks {
        if @has_corners_of(block) { @has_settled(block, grid, spacing) }
      }
    }
  }

  var found = List<Cell>()
  for block in blocks { @collect_unsplit(block, spacing, edit found) }
  found
}

fn Survey.collect_unsplit(self, cell: Cell, spacing: Int, edit found: List<Cell>) {
  require spacing >= 1
  claim every part in old found { found.has(part) }
  claim if @has_corners_of(cell) {
    every part in found { (old found).has(part) or @can_examine(part) }
  }

  claim every grid: Int {
    if @has_corners_of(cell) and every part in found { not @needs_splitting(part, grid) } {
      @has_settled(cell, grid, spacing)
    }
  }

  if cell.side <= spacing { return }
  if not @has_sampled(cell.center()) { return found.push(cell) }
  for quarter in cell.quarters() { @collect_unsplit(quarter, spacing, edit found) }
}

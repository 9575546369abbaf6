// The square part of the map that's in view. Speed runs to the right, and spin runs upward.
import vectors { Vec2, vec2 }
import extra/zoomable/zoom { Zoom }
import ../launch { Launch, highest_setting, lowest_setting, nearest_setting }
import ./cell { Cell }

// Each setting has a square one step wide, so the map reaches half a step past the outermost ones.
const map_start = F64(lowest_setting) - 0.5
const map_side = F64(highest_setting - lowest_setting + 1)

const most_samples_across = 560.0
const most_grid_lines = 140.0

// These are in steps of the settings.
pub data Region { left: F64, bottom: F64, side: F64 }

pub fn Region.shown_by(zoom: Zoom) -> Region {
  side = map_side / zoom.scale
  Region {
    left: map_start + zoom.x * map_side - side / 2.0,
    bottom: map_start + (1.0 - zoom.y) * map_side - side / 2.0,
    side,
  }
}

// Where a point is in the frame, from (0, 0) at the top left to (1, 1) at the bottom right.
pub fn Region.place(self, speed: Int, spin: Int) -> Vec2<F64> {
  vec2((F64(speed) - @left) / @side, 1.0 - (F64(spin) - @bottom) / @side)
}

fn Region.launch_at(self, place: Vec2<F64>) -> Launch {
  Launch {
    speed: nearest_setting(@left + place.x * @side),
    spin: nearest_setting(@bottom + (1.0 - place.y) * @side),
  }
}

// A place within `reach` of a dot picks that dot, so that an earlier toss can be repeated exactly.
pub fn Region.pick(self, place: Vec2<F64>, dot_launches: [Launch], reach: F64) -> Launch {
  nearest = dot_launches.min_by(it => @distance(place, it)) else return @launch_at(place)
  if @distance(place, nearest) <= reach { nearest } else { @launch_at(place) }
}

fn Region.distance(self, place: Vec2<F64>, launch: Launch) -> F64 {
  (@place(launch.speed, launch.spin) - place).length()
}

// How far apart the closest samples are. Any closer, and they'd be too fine to see.
pub fn Region.spacing(self) -> Int { @gap_for(most_samples_across) }

// How far apart samples are where they agree. Zooming in finds slivers that a coarser grid stepped
// over, until every setting is sampled.
pub fn Region.grid(self) -> Int { @gap_for(most_grid_lines) }

fn Region.gap_for(self, most_across: F64) -> Int {
  claim result >= 1
  claim if @side <= most_across { result == 1 }

  var gap = 1
  while @side / F64(gap) > most_across {
    prove if @side / 1.0 > most_across { @side > most_across }
    gap *= 2
  }

  gap
}

pub spec fn Region.shows(self, launch: Launch) -> Bool {
  @left <= F64(launch.speed) <= @left + @side and @bottom <= F64(launch.spin) <= @bottom + @side
}

pub fn Region.overlaps(self, cell: Cell) -> Bool {
  claim every launch: Launch {
    if cell.holds(launch) and @shows(launch) { result }
  }

  @left <= F64(cell.speed + cell.side)
    and F64(cell.speed) <= @left + @side
    and @bottom <= F64(cell.spin + cell.side)
    and F64(cell.spin) <= @bottom + @side
}

pub fn Region.speed_ticks(self) -> List<Int> { round_numbers(@left, @side) }

pub fn Region.spin_ticks(self) -> List<Int> { round_numbers(@bottom, @side) }

fn round_numbers(start: F64, length: F64) -> List<Int> {
  gap = [5, 10, 20, 50, 100, 200].first_where(it => length / F64(it) <= 7.0) else 500
  first = (start / F64(gap)).ceil().to_int_clamped()
  last = ((start + length) / F64(gap)).floor().to_int_clamped()
  List.filled_by(last - first + 1, i => (first + i) * gap)
}

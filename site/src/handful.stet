// What an imperfect hand throws: a grid of coins around the aim, each an ordinary toss.
import json { Json }
import ./coin { Face }
import ./launch { Launch, Setting, Surface }
import ./toss { outcome }

pub const grid_side = 11
pub const grid_middle = grid_side / 2
pub const full_count = grid_side * grid_side

// The gap between neighbors is in steps of the settings. An exact hand throws no handful, so where
// the player may choose it, it's none.
pub table Hand | title: Str | gap: Int {
  steady       | "Steady"   | 1
  shaky        | "Shaky"    | 10
  wild         | "Wild"     | 60
}

pub Hand is Json

// How far the outermost coins are from the aim.
pub fn Hand.reach(self) -> Int { grid_middle * @gap }

pub data Handful { surface: Surface, aim: Launch, hand: Hand, call: Face? }
pub Handful is Json

// Whether a launch is in the handful's rectangle, or on its border.
pub fn Handful.covers(self, launch: Launch) -> Bool {
  claim result
    == (@speed_at(0) <= launch.speed <= @speed_at(10)
      and @spin_at(10) <= launch.spin <= @spin_at(0))

  (launch.speed - @aim.speed).abs() <= @hand.reach()
    and (launch.spin - @aim.spin).abs() <= @hand.reach()
}

spec fn Handful.speed_at(self, column: Int) -> Int { @aim.speed + steps(@hand, column - 5) }

spec fn Handful.spin_at(self, row: Int) -> Int { @aim.spin + steps(@hand, 5 - row) }

spec fn steps(hand: Hand, gaps: Int) -> Int {
  match hand {
    :steady => gaps
    :shaky => 10 * gaps
    :wild => 60 * gaps
  }
}

pub data Landing { launch: Launch, face: Face }

// A handful as it came to rest. The slots run row by row from the top left, as on the map, and one
// whose settings are out of range is empty.
pub type Tray {
  pub readonly handful: Handful,
  pub readonly slots: List<Landing?>,
  pub readonly counts: Counts,
}
  claim @slots.size == 121
  claim every i, slot in @slots { @handful.fills(i, slot) }
  claim @counts.thrown == @slots.count(slot => slot is not none)
  claim @counts.heads == @slots.count(slot => slot?.face == some(:heads))
  claim @counts.tails == @slots.count(slot => slot?.face == some(:tails))
  claim @counts.edges == @slots.count(slot => slot?.face == some(:edge))

// A coin has its own place's settings, and lands as a single toss of them would.
spec fn Handful.fills(self, index: Int, slot: Landing?) -> Bool {
  (speed, spin) = (@speed_at(index % 11), @spin_at(index / 11))
  if slot is some(coin) {
    coin.launch.speed == speed
      and coin.launch.spin == spin
      and coin.face == outcome(@surface, coin.launch)
  } else {
    not (800 <= speed <= 4000 and 800 <= spin <= 4000)
  }
}

pub fn Tray.new(handful: Handful) -> Tray {
  claim result.handful == handful

  slots = List.filled_by(full_count, index => handful.landing_at(index))
  counts = count_coins(slots)
  Tray { handful, slots, counts }
}

fn Handful.landing_at(self, index: Int) -> Landing? {
  launch = Launch {
    speed: try Setting.of(@aim.speed + (index % grid_side - grid_middle) * @hand.gap),
    spin: try Setting.of(@aim.spin + (grid_middle - index / grid_side) * @hand.gap),
  }

  Landing { launch, face: outcome(@surface, launch) }
}

pub fn Tray.has_coin_at(self, surface: Surface, launch: Launch) -> Bool {
  @handful.surface == surface and @slots.any(slot => slot?.launch == some(launch))
}

pub proof fn same_handful_same_tray(first: Tray, second: Tray) {
  require first.handful == second.handful
  claim first == second
}

// No coin gives away ground outside its handful's rectangle.
pub proof fn shows_only_its_rectangle(tray: Tray) {
  claim every slot in tray.slots {
    if slot is some(coin) { tray.handful.covers(coin.launch) }
  }
}

pub data Counts { thrown: Size, heads: Size, tails: Size, edges: Size }

fn count_coins(slots: [Landing?]) -> Counts {
  Counts {
    thrown: slots.count(slot => slot is not none),
    heads: slots.count(slot => slot?.face == some(:heads)),
    tails: slots.count(slot => slot?.face == some(:tails)),
    edges: slots.count(slot => slot?.face == some(:edge)),
  }
}

pub fn Counts.showing(self, face: Face) -> Size {
  match face {
    :heads => @heads
    :tails => @tails
    :edge => @edges
  }
}

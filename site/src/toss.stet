// A whole toss, from the thumb to rest. The stage, the journal and the map all get their results
// here.
import vectors { vec2 }
import ./coin { Coin, Face }
import ./launch { Launch, Surface }
import ./physics

pub const release_height = 0.08

// Every toss drifts forward at this speed, so the coin flies in an arc.
const drift = 0.2

// The path has the coin after each step of the simulation.
pub type Toss { pub readonly path: List<Coin>, pub readonly face: Face }
  // No result exists without a coin that's at rest that way.
  claim @path.size > 0 and @path[@path.size - 1].resting_face() == some(@face)

// The coin as it leaves the thumb, heads up and turning clockwise.
pub fn released(launch: Launch) -> Coin {
  Coin {
    center: vec2(0.0, release_height),
    velocity: vec2(drift, F64(launch.speed) / 1000.0),
    spin: -F64(launch.spin).to_radians(),
  }
}

pub fn Toss.new(surface: Surface, launch: Launch) -> Toss {
  // The whole way from the thumb to rest is simulated.
  claim identical(result.path[0], released(launch))
  claim every i in 1..result.path.size {
    identical(result.path[i], physics.step(result.path[i - 1], surface))
  }

  var path: List<Coin> = [released(launch)]
  loop {
    coin = path[path.size - 1]
    if coin.resting_face() is some(face) { return Toss { path, face } }
    path.push(physics.step(coin, surface))
  }
}

pub fn outcome(surface: Surface, launch: Launch) -> Face {
  claim Toss(surface, launch).at_rest().resting_face() == some(result)

  Toss(surface, launch).face
}

// This is refused if a toss can reach the clock, a random number or any state.
pub proof fn same_settings_same_result(surface: Surface, first: Launch, second: Launch) {
  require first.speed == second.speed and first.spin == second.spin
  claim outcome(surface, first) == outcome(surface, second)
}

pub fn Toss.at_rest(self) -> Coin { @path[@path.size - 1] }

pub fn Toss.duration(self) -> F64 { @at_rest().time }

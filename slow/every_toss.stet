// Simulates every toss that the page allows, to check that each one comes to rest in good time, and
// lands as it did when players saved it.
// There are 30 million, so this takes some minutes: stet run slow/every_toss.stet --release
import crc { crc32 }
import parallel
import /site/src/launch { Launch, Setting, Surface, highest_setting, lowest_setting }
import /site/src/toss { Toss }

const longest_allowed_seconds = 10.0

// A checksum of every result, in order of speed and then spin. If one changes, so do some players'
// dots, patches and medals.
table published_checksum(surface: Surface) -> u32 {
  :felt  => 3010597755
  :wood  => 1028159288
  :stone => 2360515429
}

data Tally { faces: List<u8> = [], edges: Int = 0, most_steps: Int = 0, longest_seconds: F64 = 0.0 }

fn Tally.add(edit self, other: Tally) {
  @faces.extend(other.faces)
  @edges += other.edges
  @most_steps = max(@most_steps, other.most_steps)
  @longest_seconds = max(@longest_seconds, other.longest_seconds)
}

fn tally_every_spin(surface: Surface, speed: Setting) -> Tally {
  var tally = Tally {}
  for spin in lowest_setting..=highest_setting {
    toss = Toss(surface, Launch { speed, spin })
    edges = if toss.face == :edge { 1 } else { 0 }
    tally.add(Tally {
      faces: [u8(Int(toss.face))],
      edges,
      most_steps: toss.path.size,
      longest_seconds: toss.duration(),
    })
  }

  tally
}

fn main() -> u8 {
  speeds = highest_setting - lowest_setting + 1
  var has_drifted = false
  for surface in Surface.all {
    var total = Tally {}
    for tally in parallel.filled_by(speeds, i => tally_every_spin(surface, lowest_setting + i)) {
      total.add(tally)
    }

    longest = "{total.most_steps} steps and {total.longest_seconds.to_fixed(2)} s"
    Console.print("{surface.title}: {total.edges} edges, and at most {longest}")
    if total.longest_seconds > longest_allowed_seconds { return 1 }

    checksum = crc32(0, total.faces)
    if checksum != published_checksum(surface) {
      Log.line("Some tosses on {surface.name} now land differently: the checksum is {checksum}.")
      has_drifted = true
    }
  }

  if has_drifted { 1 } else { 0 }
}

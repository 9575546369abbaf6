// A round part of the map that the player has earned the right to see.
import ./launch { Launch, highest_setting, lowest_setting }

// The charted share of a map is measured at points that are this far apart.
const measuring_gap = 32

// The radius is in steps of the settings, which have the same range both ways.
pub data Patch { center: Launch, radius: Int }

pub fn Patch.covers(self, launch: Launch) -> Bool {
  across = launch.speed - @center.speed
  up = launch.spin - @center.spin
  across * across + up * up <= @radius * @radius
}

pub fn percent_charted(patches: [Patch]) -> F64 {
  first = lowest_setting + measuring_gap / 2
  var charted = 0, measured = 0
  for speed in first..highest_setting by measuring_gap {
    for spin in first..highest_setting by measuring_gap {
      measured += 1
      if patches.any(patch => patch.covers(Launch { speed, spin })) { charted += 1 }
    }
  }

  100.0 * F64(charted) / F64(measured)
}

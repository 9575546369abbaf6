// What the player is told when the coin has come to rest.
import ./coin { Face }
import ./journal { Entry, Journal }
import ./patch { Patch, percent_charted }

pub data Verdict { face: Face, remark: Text }

pub fn of_latest(journal: Journal) -> Verdict {
  require journal.entries.size > 0

  entry = journal.entries[journal.entries.size - 1]
  repeat = if entry.is_repeat { "Same toss, same result. " } else { "" }
  Verdict { face: entry.face, remark: repeat + remark_on_call(entry, journal) }
}

fn remark_on_call(entry: Entry, journal: Journal) -> Text {
  call = entry.attempt.call else return "With no call, it earns just a dot."
  if entry.patch is none {
    return "You called {call.name}. Call {entry.face.name} and toss it again."
  }

  gain = gain_from_last(journal.patches(entry.attempt.surface))
  if gain < 0.05 { return "Called it, but this area is already charted." }
  "Called it! You charted {gain.to_fixed(1)}% of the map."
}

fn gain_from_last(patches: [Patch]) -> F64 {
  percent_charted(patches) - percent_charted(patches[..patches.size - 1])
}

// What the player is told when the coin has come to rest.
import ./coin { Face }
import ./handful { Tray }
import ./handful_challenges { HandfulChallenge }
import ./journal { Entry, Journal }
import ./patch { percent_charted }
import ./toss_challenges { winning_launch }

pub data Verdict { face: Face, remark: Text }

pub fn of_latest(journal: Journal) -> Verdict {
  require journal.entries.size > 0
  claim result.face == journal.entries[journal.entries.size - 1].face

  entry = journal.entries[journal.entries.size - 1]
  Verdict {
    face: entry.face,
    remark: remark_on_toss(entry, journal) + remark_on_call(entry, journal),
  }
}

fn remark_on_toss(entry: Entry, journal: Journal) -> Text {
  if entry.is_repeat { return "Same toss, same result. " }
  surface = entry.attempt.surface
  if winning_launch(journal, surface) != some(entry.attempt.launch) { return "" }
  "It stands, and the {surface.name} medal is yours. "
}

fn remark_on_call(entry: Entry, journal: Journal) -> Text {
  call = entry.attempt.call else return "With no call, it earns just a dot."
  if entry.patch is none {
    return "You called {call.name}. Call {entry.face.name} and toss it again."
  }

  patches = journal.patches(entry.attempt.surface)
  earlier = patches[..patches.size - 1]
  gain = percent_charted(patches) - percent_charted(earlier)
  is_slight = gain < 0.05
  if is_slight and earlier.any(patch => patch.covers(entry.attempt.launch)) {
    return "Called it, but this area is already charted."
  }

  streak = if entry.is_blind and entry.streak > 1 { ", {entry.streak} in a row" } else { "" }
  percent = if is_slight { "under 0.1" } else { gain.to_fixed(1) }
  "Called it{streak}! You charted {percent}% of the map."
}

pub fn remark_on_handful(tray: Tray) -> Text {
  on_call = if tray.handful.call is some(call) {
    "{tray.counts.showing(call)} matched your call of {call.name}."
  } else {
    "You made no call."
  }

  challenge = HandfulChallenge.all.first_where(it => it.is_met_by(tray.handful, tray.counts))
    else return on_call
  "{on_call} That wins “{challenge.title}”!"
}

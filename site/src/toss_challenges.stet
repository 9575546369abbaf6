// The challenges that take single tosses. They lead the player from a first call to an edge.
import ./journal { Journal }
import ./launch { Launch, Surface }
import ./patch { percent_charted }
import ./toss { Toss }

const streak_wanted = 3
const percent_wanted = 25

pub table TossChallenge | title: Str            | first_hint: Str {
  call                  | "Call a toss"         | "Be right, and earn a patch."
  repeat                | "Repeat a toss"       | "Change nothing, and toss."
  streak                | "Call three in a row" | "Each one out in the dark."
  chart                 | "Chart a quarter"     | "Streaks uncover more."
  edge                  | "Land it on its edge" | "Zoom in on a white sliver."
}

pub fn TossChallenge.is_met(self, journal: Journal) -> Bool {
  match self {
    :call => journal.entries.any(entry => entry.patch is not none)
    :repeat => journal.entries.any(entry => entry.is_repeat)
    :streak => journal.entries.any(entry => entry.streak >= streak_wanted)
    :chart => most_charted(journal) >= percent_wanted
    :edge => medal_count(journal) > 0
  }
}

// How far the player has got toward a challenge that takes several tosses.
pub fn TossChallenge.progress(self, journal: Journal) -> Text? {
  match self {
    :call | :repeat | :edge => none
    :streak => "{journal.streak()}/{streak_wanted}"
    :chart => "{most_charted(journal)}%"
  }
}

pub fn TossChallenge.hint(self, journal: Journal) -> Text {
  if self != :edge { return @first_hint }
  match medal_count(journal) {
    0 => @first_hint
    1 | 2 => "Now try another surface."
    else => "All three. That wasn't luck."
  }
}

fn medal_count(journal: Journal) -> Size {
  Surface.all.count(surface => winning_launch(journal, surface) is not none)
}

fn most_charted(journal: Journal) -> Int {
  var most = 0.0
  for surface in Surface.all { most = max(most, percent_charted(journal.patches(surface))) }
  most.floor().to_int_clamped()
}

// The toss that won a surface's medal, if any has.
pub fn winning_launch(journal: Journal, surface: Surface) -> Launch? {
  // It takes a toss of the player's own, after which the coin was at rest on its edge.
  claim if result is some(launch) {
    any entry in journal.entries {
      entry.attempt.surface == surface and entry.attempt.launch == launch
    }
  }

  claim if result is some(launch) {
    Toss(surface, launch).at_rest().resting_face() == some(:edge)
  }

  // No such toss goes uncredited.
  claim if result is none {
    every entry in journal.entries { entry.attempt.surface != surface or entry.face != :edge }
  }

  winner = try journal.entries.first_where(it => it.attempt.surface == surface and it.face == :edge)
  winner.attempt.launch
}

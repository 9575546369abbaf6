// The challenges that take a handful.
import ./handful { Counts, Handful, Tray, full_count }

pub const edges_wanted = 61

pub table HandfulChallenge | title: Str         | hint: Str {
  shake                    | "Beat the shake"   | "Shaky on stone, all 121 as called."
  fair                     | "Make it fair"     | "Wild, with heads within 1 of tails."
  safe_edge                | "Find a safe edge" | "Steady, 61 edges as called."
}

// Whether a handful is thrown as this challenge asks, which can be told without tossing its coins.
pub fn HandfulChallenge.admits(self, handful: Handful) -> Bool {
  match self {
    :shake => handful.hand == :shaky and handful.surface == :stone and handful.call is not none
    :fair => handful.hand == :wild
    :safe_edge => handful.hand == :steady and handful.call == some(:edge)
  }
}

pub fn HandfulChallenge.is_met_by(self, handful: Handful, counts: Counts) -> Bool {
  claim result == wins(self, handful, counts)

  if not @admits(handful) or counts.thrown != full_count { return false }
  match self {
    :shake => handful.call is some(call) and counts.showing(call) == full_count
    :fair => (Int(counts.heads) - counts.tails).abs() <= 1
    :safe_edge => counts.edges >= edges_wanted
  }
}

spec fn wins(challenge: HandfulChallenge, handful: Handful, counts: Counts) -> Bool {
  Handful { surface, hand, call, .. } = handful
  as_called = match call {
    some(:heads) => counts.heads
    some(:tails) => counts.tails
    some(:edge) => counts.edges
    none => 0
  }

  counts.thrown == 121 and match challenge {
    :shake => hand == :shaky and surface == :stone and as_called == 121
    :fair => hand == :wild and -1 <= counts.heads - counts.tails <= 1
    :safe_edge => hand == :steady and call == some(:edge) and counts.edges >= 61
  }
}

// The trays of the handfuls that have been counted since the page opened, so that none is tossed
// again for each look at the challenges.
pub type CountedTrays { trays: Map<Handful, Tray> }
  claim every handful, tray in @trays { tray.handful == handful }

pub fn CountedTrays.new() -> CountedTrays { CountedTrays { trays: Map() } }

pub fn CountedTrays.add(edit self, tray: Tray) {
  claim @trays.has(tray.handful)
  claim every handful, _ in old @trays { @trays.has(handful) }

  @trays[tray.handful] = tray
}

// Whether this handful could change how a challenge stands, and hasn't been counted yet.
pub fn CountedTrays.awaits(self, challenge: HandfulChallenge, handful: Handful) -> Bool {
  challenge.admits(handful) and not @trays.has(handful)
}

pub fn CountedTrays.is_met(self, challenge: HandfulChallenge, handfuls: [Handful]) -> Bool {
  // It takes one of the player's own handfuls.
  claim if result {
    any handful in handfuls {
      @trays.get(handful) is some(tray) and wins(challenge, handful, tray.counts)
    }
  }

  // Once a handful isn't awaited, it doesn't go uncredited.
  claim every tray: Tray {
    if handfuls.has(tray.handful)
        and not @awaits(challenge, tray.handful)
        and wins(challenge, tray.handful, tray.counts) {
      result
    }
  }

  handfuls.any(
    handful => @trays.get(handful) is some(tray) and challenge.is_met_by(handful, tray.counts)
  )
}

// The nearest that these handfuls have come to a safe edge.
pub fn CountedTrays.most_edges(self, handfuls: [Handful]) -> Size {
  var most: Size = 0
  for handful in handfuls {
    counts = @trays.get(handful)?.counts else continue
    if HandfulChallenge.safe_edge.admits(handful) and counts.thrown == full_count {
      most = max(most, counts.edges)
    }
  }

  most
}

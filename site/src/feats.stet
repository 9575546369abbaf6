// The challenges that take a handful.
import ./handful { Counts, Handful, Tray, full_count }

pub const edges_wanted = 61

pub table Feat | title: Str         | hint: Str {
  shake        | "Beat the shake"   | "Shaky on stone, all 121 as called."
  fair         | "Make it fair"     | "Wild, with heads within 1 of tails."
  safe_edge    | "Find a safe edge" | "Steady, 61 edges as called."
}

// Whether a handful is thrown as this challenge asks, which can be told without tossing its coins.
pub fn Feat.admits(self, handful: Handful) -> Bool {
  match self {
    :shake => handful.hand == :shaky and handful.surface == :stone and handful.call is not none
    :fair => handful.hand == :wild
    :safe_edge => handful.hand == :steady and handful.call == some(:edge)
  }
}

pub fn Feat.is_won_by(self, handful: Handful, counts: Counts) -> Bool {
  claim result == wins(self, handful, counts)

  if not @admits(handful) or counts.thrown != full_count { return false }
  match self {
    :shake => handful.call is some(call) and counts.showing(call) == full_count
    :fair => (Int(counts.heads) - counts.tails).abs() <= 1
    :safe_edge => counts.edges >= edges_wanted
  }
}

spec fn wins(feat: Feat, handful: Handful, counts: Counts) -> Bool {
  Handful { surface, hand, call, .. } = handful
  as_called = match call {
    some(:heads) => counts.heads
    some(:tails) => counts.tails
    some(:edge) => counts.edges
    none => 0
  }

  counts.thrown == 121 and match feat {
    :shake => hand == :shaky and surface == :stone and as_called == 121
    :fair => hand == :wild and -1 <= counts.heads - counts.tails <= 1
    :safe_edge => hand == :steady and call == some(:edge) and counts.edges >= 61
  }
}

// The counts of the handfuls that have been tossed since the page opened, so that none is tossed
// again for each look at the challenges.
pub type Scorebook { counted: Map<Handful, Counts> }
  claim every handful, counts in @counted { counts == counts_of(handful) }

fn counts_of(handful: Handful) -> Counts { Tray(handful).counts() }

pub fn Scorebook.new() -> Scorebook { Scorebook { counted: Map() } }

pub fn Scorebook.add(edit self, tray: Tray) {
  claim @counted.has(tray.handful)
  claim every handful, _ in old @counted { @counted.has(handful) }

  @counted[tray.handful] = tray.counts()
}

// Whether this handful could change how a challenge stands, and hasn't been counted yet.
pub fn Scorebook.awaits(self, feat: Feat, handful: Handful) -> Bool {
  feat.admits(handful) and not @counted.has(handful)
}

pub fn Scorebook.is_won(self, feat: Feat, handfuls: [Handful]) -> Bool {
  // It takes one of the player's own handfuls, and once they're counted, none goes uncredited.
  spec has_winner = any handful in handfuls { wins(feat, handful, counts_of(handful)) }
  claim if result { has_winner }
  claim if has_winner and not handfuls.any(handful => @awaits(feat, handful)) { result }

  handfuls.any(handful => @counted.get(handful) is some(counts) and feat.is_won_by(handful, counts))
}

// The nearest that these handfuls have come to a safe edge.
pub fn Scorebook.most_edges(self, handfuls: [Handful]) -> Size {
  var most: Size = 0
  for handful in handfuls {
    counts = @counted.get(handful) else continue
    if Feat.safe_edge.admits(handful) and counts.thrown == full_count {
      most = max(most, counts.edges)
    }
  }

  most
}

// The player's tosses and handfuls, and what their calls have earned.
import json { Json }
import ./coin { Face }
import ./handful { Handful }
import ./launch { Launch, Surface }
import ./patch { Patch }
import ./toss { outcome }

const smallest_radius = 320
const radius_per_streak = 80
const longest_rewarded_streak = 4
const edge_radius = 1100

// A single toss, as it was set up and called.
pub data Attempt { surface: Surface, launch: Launch, call: Face? }
pub Attempt is Json

pub type Throw = single(Attempt) | handful(Handful)
pub Throw is Json

fn Throw.as_single(self) -> Attempt? {
  if self is :single(attempt) { attempt } else { none }
}

fn Throw.as_handful(self) -> Handful? {
  if self is :handful(handful) { handful } else { none }
}

fn Throw.has_shown(self, surface: Surface, launch: Launch) -> Bool {
  self is :handful(handful) and handful.surface == surface and handful.covers(launch)
}

// A single toss once it has been scored. Each is drawn as a dot on its surface's map.
pub data Entry {
  attempt: Attempt,
  face: Face,
  patch: Patch?,
  // Whether the same toss had been made before.
  is_repeat: Bool,
  // Whether the map gave no sign of the result, by a dot, a patch or a handful.
  is_blind: Bool,
  // How many blind calls in a row had been right, once this toss was over.
  streak: Size,
}

pub type Journal { pub readonly throws: List<Throw>, pub readonly entries: List<Entry> }
  // Dots, patches and medals all come from entries, and only a single toss has one.
  claim @entries.map(entry => entry.attempt) == @throws.filter_map(throw => throw.as_single())
  // Each result is that of a full toss.
  claim every entry in @entries {
    entry.face == outcome(entry.attempt.surface, entry.attempt.launch)
  }
  // A right call earns a patch, and nothing else does.
  claim every entry in @entries {
    (entry.patch is not none) == (entry.attempt.call == some(entry.face))
  }
  // A patch is around its toss, and is never a token one.
  claim every entry in @entries {
    if entry.patch is some(patch) { patch.center == entry.attempt.launch and patch.radius >= 320 }
  }

// The player never sees the same toss land in two ways.
pub proof fn never_contradicts_itself(journal: Journal) {
  claim every a in journal.entries {
    every b in journal.entries {
      if a.attempt.surface == b.attempt.surface and a.attempt.launch == b.attempt.launch {
        a.face == b.face
      }
    }
  }
}

pub fn Journal.new() -> Journal { Journal { throws: [], entries: [] } }

pub fn Journal.record(edit self, attempt: Attempt) {
  claim @entries.size == old @entries.size + 1 and @entries[@entries.size - 1].attempt == attempt
  claim every i, entry in old @entries { @entries[i] == entry }
  claim @throws == old @throws + [Throw.single(attempt)]
  claim is_scored_fairly(@entries[@entries.size - 1], old @entries, old @throws)

  // Ground that a handful has shown never builds the streak.
  claim every throw in old @throws {
    if throw is :handful(seen) and seen.surface == attempt.surface and seen.covers(attempt.launch) {
      @streak() <= old @streak()
    }
  }

  (surface, launch) = (attempt.surface, attempt.launch)
  face = outcome(surface, launch)
  is_repeat = @has_dot_at(surface, launch)
  is_blind = not is_repeat
    and not @has_patch_over(surface, launch)
    and not @throws.any(throw => throw.has_shown(surface, launch))
  var entry = Entry { attempt, face, patch: none, is_repeat, is_blind, streak: @streak() }
  if attempt.call == some(face) {
    if is_blind { entry.streak += 1 }
    entry.patch = Patch { center: launch, radius: earned_radius(entry) }
  } else if attempt.call is not none {
    entry.streak = 0
  }

  @entries.push(entry)
  @throws.push(:single(attempt))
}

pub fn Journal.record_handful(edit self, handful: Handful) {
  // It earns nothing, and leaves the streak and all earlier scores alone.
  claim @entries == old @entries
  claim @throws == old @throws + [Throw.handful(handful)]

  @throws.push(:handful(handful))
}

// Saved tosses are scored again at each visit, so a change to these numbers resizes old patches.
spec fn is_scored_fairly(entry: Entry, earlier: [Entry], throws: [Throw]) -> Bool {
  Attempt { surface, launch, call } = entry.attempt
  is_repeat = any it in earlier {
    it.attempt.surface == surface and it.attempt.launch == launch
  }

  is_charted = any it in earlier {
    it.attempt.surface == surface and it.patch is some(patch) and patch.covers(launch)
  }

  is_shown = any it in throws {
    it is :handful(handful) and handful.surface == surface and handful.covers(launch)
  }

  is_blind = not is_repeat and not is_charted and not is_shown
  so_far = earlier.last()?.streak else 0
  streak = if call is none {
    so_far
  } else if call != some(entry.face) {
    0
  } else if is_blind {
    so_far + 1
  } else {
    so_far
  }

  radius = if entry.face == :edge {
    1100
  } else if is_blind {
    min(320 + 80 * streak, 640)
  } else {
    320
  }

  entry.is_repeat == is_repeat
    and entry.is_blind == is_blind
    and entry.streak == streak
    and (entry.patch?.radius else radius) == radius
}

fn earned_radius(entry: Entry) -> Int {
  if entry.face == :edge { return edge_radius }
  if not entry.is_blind { return smallest_radius }
  smallest_radius + radius_per_streak * min(entry.streak, longest_rewarded_streak)
}

// Makes this the journal of exactly these throws. It's usually just a toss behind them, and then
// the earlier ones aren't simulated again.
pub fn Journal.catch_up(edit self, throws: [Throw]) {
  claim @throws == throws

  if not @is_start_of(throws) { self = Journal() }
  while @throws.size < throws.size {
    match throws[@throws.size] {
      :single(attempt) => @record(attempt)
      :handful(handful) => @record_handful(handful)
    }
  }
}

fn Journal.is_start_of(self, throws: [Throw]) -> Bool {
  if @throws.size > throws.size { return false }
  for i, throw in @throws {
    if throw != throws[i] { return false }
  }

  true
}

pub fn Journal.streak(self) -> Size { @entries.last()?.streak else 0 }

pub fn Journal.handfuls(self) -> List<Handful> { @throws.filter_map(throw => throw.as_handful()) }

pub fn Journal.has_uncovered(self, surface: Surface, launch: Launch) -> Bool {
  @has_dot_at(surface, launch) or @has_patch_over(surface, launch)
}

fn Journal.has_dot_at(self, surface: Surface, launch: Launch) -> Bool {
  @entries.any(entry => entry.attempt.surface == surface and entry.attempt.launch == launch)
}

fn Journal.has_patch_over(self, surface: Surface, launch: Launch) -> Bool {
  @entries.any(
    entry => entry.attempt.surface == surface
      and entry.patch is some(patch)
      and patch.covers(launch)
  )
}

pub fn Journal.entries_on(self, surface: Surface) -> List<Entry> {
  // A map has a dot for each toss on its surface, and no others.
  claim result.size == @entries.count(entry => entry.attempt.surface == surface)
  claim every entry: Entry {
    result.has(entry) == (@entries.has(entry) and entry.attempt.surface == surface)
  }

  @entries.filter(entry => entry.attempt.surface == surface)
}

pub fn Journal.patches(self, surface: Surface) -> List<Patch> {
  // No part of a map is uncovered without a right call on that surface, and no such call is lost.
  claim every patch: Patch {
    result.has(patch) == any entry in @entries {
      entry.attempt.surface == surface and entry.patch == some(patch)
    }
  }

  @entries.filter_map(entry => if entry.attempt.surface == surface { entry.patch } else { none })
}

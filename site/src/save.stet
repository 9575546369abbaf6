// What's saved, and how it's read: one toss at a time, so that a damaged toss doesn't take the
// others with it.
import json { Json, RawJson }
import ./coin { Face }
import ./handful { Hand, Handful }
import ./journal { Attempt, Throw }
import ./launch { Launch, Surface }

// A single toss has a launch. A handful has an aim and a hand in its place, so that neither damage
// nor an older page can turn it into a single toss.
pub data SavedThrow { surface: Surface, launch: Launch?, aim: Launch?, hand: Hand?, call: Face? }
  where (launch is none) != (hand is none) and (aim is none) == (hand is none)

pub SavedThrow is Json

pub data Saved { attempts: List<SavedThrow> = [] }
pub Saved is Json { is_saved = true }

data RawSave { attempts: List<RawJson> }
RawSave is Json

pub type Damage = tosses(count: Size) | whole_save

// What could be read of a save, and what couldn't.
pub data Reading { attempts: List<Throw> = [], damage: Damage? = none }
pub Reading is Json  // A slot asks for this, though it's `write` that makes the text.

pub fn write(reading: Reading) -> Text {
  json.encode(Saved { attempts: reading.attempts.map(pack) })
}

pub fn read(text: Str) -> Reading {
  if json.try_decode<Saved>(text) is some(saved) and json.encode(saved) == text {
    return Reading { attempts: saved.attempts.map(unpack) }
  }

  salvage(text)
}

fn pack(throw: Throw) -> SavedThrow {
  match throw {
    :single(Attempt { surface, launch, call }) => SavedThrow {
      surface,
      launch,
      aim: none,
      hand: none,
      call,
    }
    :handful(Handful { surface, aim, hand, call }) => SavedThrow {
      surface,
      launch: none,
      aim,
      hand,
      call,
    }
  }
}

fn unpack(saved: SavedThrow) -> Throw {
  (surface, call) = (saved.surface, saved.call)
  if saved.launch is some(launch) { return :single(Attempt { surface, launch, call }) }
  (some(aim), some(hand)) = (saved.aim, saved.hand) else panic("what has no launch is a handful")
  :handful(Handful { surface, aim, hand, call })
}

// What the page saves opens with the same tosses and handfuls, and no notice.
pub proof fn reads_back(reading: Reading) {
  claim read(write(reading)) == Reading { attempts: reading.attempts, damage: none }
}

// Reads a save that isn't just as the page wrote it.
fn salvage(text: Str) -> Reading {
  // Each toss that can be read is kept, in order, and all the others are counted.
  claim if json.try_decode<RawSave>(text) is some(raw) {
    lost = raw.attempts.count(entry => read_attempt(entry) is none)
    result.attempts == raw.attempts.filter_map(read_attempt)
      and result.damage == if lost == 0 { none } else { some(Damage.tosses(lost)) }
  } else {
    result.attempts.is_empty() and result.damage == some(:whole_save)
  }

  raw = json.try_decode<RawSave>(text) else return Reading { damage: Damage.whole_save }
  attempts = raw.attempts.filter_map(read_attempt)
  lost = raw.attempts.size - attempts.size
  Reading { attempts, damage: if lost > 0 { Damage.tosses(lost) } else { none } }
}

fn read_attempt(entry: RawJson) -> Throw? {
  saved = try json.try_decode<SavedThrow>(entry.text())
  usual_fields = if saved.hand is none { 2 } else { 3 }
  if saved.call is none and may_hide_a_call(entry, usual_fields) { return none }
  unpack(saved)
}

// A toss or a handful with no call is saved without that field. An extra one could be a call whose
// name is damaged, and to read that as no call would be a guess.
fn may_hide_a_call(entry: RawJson, usual_fields: Int) -> Bool {
  fields = json.try_decode<Map<Text, RawJson>>(entry.text()) else return true
  fields.size > usual_fields and not fields.has("call")
}

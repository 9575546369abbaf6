// What's saved, and how it's read: one throw at a time, so that a damaged one doesn't take the
// others with it.
import json { Json, RawJson }
import ./coin { Face }
import ./handful { Hand, Handful }
import ./journal { Attempt, Throw }
import ./launch { Launch, Surface }

// A single toss has a launch. A handful has an aim and a hand in its place, so that neither damage
// nor an older page can turn it into a single toss.
pub data SavedThrow { surface: Surface, launch: Launch?, aim: Launch?, hand: Hand?, call: Face? }
  where (launch is none) != (hand is none) and (aim is none) == (hand is none)

pub SavedThrow is Json

// The key is from before there were handfuls, and players' saves have it.
pub data Saved { throws: List<SavedThrow> = [] }

pub Saved is Json {
  is_saved = true
  throws as "attempts"
}

data RawSave { throws: List<RawJson> }
RawSave is Json { throws as "attempts" }

pub type Damage = throws(count: Size) | whole_save

// What could be read of a save, and what couldn't.
pub data Reading { throws: List<Throw> = [], damage: Damage? = none }
pub Reading is Json  // A slot asks for this, though it's `write` that makes the text.

pub fn write(reading: Reading) -> Text { json.encode(Saved { throws: reading.throws.map(pack) }) }

pub fn read(text: Str) -> Reading {
  if json.try_decode<Saved>(text) is some(saved) and json.encode(saved) == text {
    return Reading { throws: saved.throws.map(unpack) }
  }

  salvage(text)
}

fn pack(throw: Throw) -> SavedThrow {
  match throw {
    :single(Attempt { surface, launch, call }) => SavedThrow {
      surface,
      launch,
      aim: none,
      hand: none,
      call,
    }
    :handful(Handful { surface, aim, hand, call }) => SavedThrow {
      surface,
      launch: none,
      aim,
      hand,
      call,
    }
  }
}

fn unpack(saved: SavedThrow) -> Throw {
  (surface, call) = (saved.surface, saved.call)
  if saved.launch is some(launch) { return :single(Attempt { surface, launch, call }) }
  (some(aim), some(hand)) = (saved.aim, saved.hand) else panic("what has no launch is a handful")
  :handful(Handful { surface, aim, hand, call })
}

// What the page saves opens with the same tosses and handfuls, and no notice.
pub proof fn reads_back(reading: Reading) {
  claim read(write(reading)) == Reading { throws: reading.throws, damage: none }
}

// Reads a save that isn't just as the page wrote it.
fn salvage(text: Str) -> Reading {
  // Each throw that can be read is kept, in order, and all the others are counted.
  claim if json.try_decode<RawSave>(text) is some(raw) {
    lost = raw.throws.count(it => read_throw(it) is none)
    result.throws == raw.throws.filter_map(read_throw)
      and result.damage == if lost == 0 { none } else { some(Damage.throws(lost)) }
  } else {
    result.throws.is_empty() and result.damage == some(:whole_save)
  }

  raw = json.try_decode<RawSave>(text) else return Reading { damage: Damage.whole_save }
  throws = raw.throws.filter_map(read_throw)
  lost = raw.throws.size - throws.size
  Reading { throws, damage: if lost > 0 { Damage.throws(lost) } else { none } }
}

fn read_throw(raw: RawJson) -> Throw? {
  saved = try json.try_decode<SavedThrow>(raw.text())
  usual_fields = if saved.hand is none { 2 } else { 3 }
  if saved.call is none and may_hide_a_call(raw, usual_fields) { return none }
  unpack(saved)
}

// A toss or a handful with no call is saved without that field. An extra one could be a call whose
// name is damaged, and to read that as no call would be a guess.
fn may_hide_a_call(raw: RawJson, usual_fields: Int) -> Bool {
  fields = json.try_decode<Map<Text, RawJson>>(raw.text()) else return true
  fields.size > usual_fields and not fields.has("call")
}

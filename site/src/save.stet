// What's saved, and how it's read: one toss at a time, so that a damaged toss doesn't take the
// others with it.
import json { Json, RawJson }
import ./journal { Attempt }

pub data Saved { attempts: List<Attempt> = [] }
pub Saved is Json { is_saved = true }

data RawSave { attempts: List<RawJson> }
RawSave is Json

pub type Damage = tosses(count: Size) | whole_save

// What could be read of a save, and what couldn't.
pub data Reading { attempts: List<Attempt> = [], damage: Damage? = none }
pub Reading is Json  // A slot asks for this, though it's `write` that makes the text.

pub fn write(reading: Reading) -> Text { json.encode(Saved { attempts: reading.attempts }) }

pub fn read(text: Str) -> Reading {
  if json.try_decode<Saved>(text) is some(saved) and json.encode(saved) == text {
    return Reading { attempts: saved.attempts }
  }

  salvage(text)
}

// What the page saves opens with the same tosses, and no notice.
pub proof fn reads_back(reading: Reading) {
  claim read(write(reading)) == Reading { attempts: reading.attempts, damage: none }
}

// Reads a save that isn't just as the page wrote it.
fn salvage(text: Str) -> Reading {
  // Each toss that can be read is kept, in order, and all the others are counted.
  claim if json.try_decode<RawSave>(text) is some(raw) {
    lost = raw.attempts.count(entry => read_attempt(entry) is none)
    result.attempts == raw.attempts.filter_map(read_attempt)
      and result.damage == if lost == 0 { none } else { some(Damage.tosses(lost)) }
  } else {
    result.attempts.is_empty() and result.damage == some(:whole_save)
  }

  raw = json.try_decode<RawSave>(text) else return Reading { damage: Damage.whole_save }
  attempts = raw.attempts.filter_map(read_attempt)
  lost = raw.attempts.size - attempts.size
  Reading { attempts, damage: if lost > 0 { Damage.tosses(lost) } else { none } }
}

fn read_attempt(entry: RawJson) -> Attempt? {
  attempt = try json.try_decode<Attempt>(entry.text())
  if attempt.call is none and may_hide_a_call(entry) { return none }
  attempt
}

// A toss with no call is saved as just its surface and launch. A third field could be a call whose
// name is damaged, and to read that as no call would be a guess.
fn may_hide_a_call(entry: RawJson) -> Bool {
  fields = json.try_decode<Map<Text, RawJson>>(entry.text()) else return true
  fields.size > 2 and not fields.has("call")
}

// Keeps the journal across reloads and tabs. Only what the player chose is saved, and the results
// and patches are worked out again, so saved text can't hold a wrong one.
import json { Json }
import storage
import ./journal { Attempt, Journal }

data Saved { attempts: List<Attempt> = [] }
Saved is Json

live saved = storage.slot("journal", Saved {})

pub var journal = Journal()

task follow_saved_attempts {
  restart on @saved.value

  @journal.catch_up(@saved.value.attempts)
}

pub fn record(attempt: Attempt) {
  @saved.change(it => it.attempts.push(attempt))
  @journal.catch_up(@saved.value.attempts)
}

pub fn erase() { @saved.set(Saved {}) }

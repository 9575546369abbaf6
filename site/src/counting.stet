// Counts the coins of saved handfuls, for their challenges. A hundred can take seconds, so workers
// do it while play goes on.
import worker
import ./handful { Handful, Tray }
import ./handful_challenges { CountedTrays, HandfulChallenge }
import ./saving

pub var counted = CountedTrays()

pub fn add(tray: Tray) { @counted.add(tray) }

task count_saved_handfuls {
  restart on saving.handfuls

  for handful in saving.handfuls {
    if HandfulChallenge.all.any(challenge => @counted.awaits(challenge, handful)) { count(handful) }
  }
}

action count(handful: Handful) {
  skip if running for handful

  from_worker = await worker.run(() => Tray(handful))
  add(from_worker else Tray(handful))
}

// Counts the coins of saved handfuls, for their challenges. A hundred can take seconds, so workers
// do it while play goes on.
import worker
import ./feats { Feat, Scorebook }
import ./handful { Handful, Tray }
import ./saving

pub var book = Scorebook()
pub live handfuls = saving.journal.handfuls()

pub fn add(tray: Tray) { @book.add(tray) }

task count_saved_handfuls {
  restart on @handfuls

  for handful in @handfuls {
    if Feat.all.any(feat => @book.awaits(feat, handful)) { count(handful) }
  }
}

action count(handful: Handful) {
  skip if running for handful

  from_worker = await worker.run(() => Tray(handful))
  add(from_worker else Tray(handful))
}

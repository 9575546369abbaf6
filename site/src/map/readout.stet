// Puts one point of the map into words.
import ../game
import ../saving
import ./mouse
import ./point { Point }

live at_aim = Point.on(game.surface, game.launch, saving.journal, game.tray)

live shown = if mouse.target is some(launch) {
  Point.on(game.surface, launch, saving.journal, game.tray)
} else {
  @at_aim
}

// A screen reader is told of every change to this, so it's kept apart from what the mouse changes.
var spoken: Point? = none

// The line shows the same words, even if the aim was at the map's side and hasn't changed.
pub fn speak_aim() {
  mouse.set_aside()
  @spoken = @at_aim
}

// Old words would mislead someone who reads through the page.
task forget_spoken {
  run while @spoken is not none

  await until @spoken != some(@at_aim)
  @spoken = none
}

pub view Readout() {
  <p class="readout">
    {@shown.launch.describe()}
    if @shown.face is some(face) {
      ": "
      <span class="swatch face-{face.name}"></span>
      {face.title}
    }
  </p>
  <p class="spoken sr-only" role="status">
    if @spoken is some(point) { {point.describe()} }
  </p>
}

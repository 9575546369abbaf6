// Puts one point of the map into words.
import ../game
import ../saving
import ./point { Point }
import ./viewport

live shown =
  Point.on(game.surface, viewport.under_mouse else game.launch, saving.journal, game.tray)

pub view Readout() {
  <p class="readout"><Words point={@shown}/></p>
}

view Words(point: Point) {
  {point.launch.describe()}
  if point.face is some(face) {
    ": "
    <span class="swatch face-{face.name}"></span>
    {face.title}
  }
}

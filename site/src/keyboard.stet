// The page's keyboard shortcuts.
import widgets/shortcuts { Command }
import ./aiming
import ./coin { Face }
import ./game
import ./map/viewport
import ./stage/stage

pub type Order = toss | call(Face?) | zoom(factor: F64)

pub const commands: List<Command<Order>> = [
  Command { id: Order.toss, label: "Flip the coin or a handful, or skip to the end", keys: "f" },
  Command { id: Order.call(Face.heads), label: "Call heads", keys: "h" },
  Command { id: Order.call(Face.tails), label: "Call tails", keys: "t" },
  Command { id: Order.call(Face.edge), label: "Call edge", keys: "e" },
  Command { id: Order.call(none), label: "Make no call", keys: "n" },
  Command { id: Order.zoom(2.0), label: "Zoom in on the aim", keys: "z" },
  Command { id: Order.zoom(0.5), label: "Zoom out", keys: "x" },
]

var listener = shortcuts.Listener()

pub fn press(event: KeyEvent) {
  order = @listener.press(event, commands) else return
  match order {
    :toss => if not event.repeat {
      stage.bring_into_view()
      aiming.throw_or_skip()
    }
    :call(face) => game.make_call(face)
    :zoom(factor) => viewport.zoom_on_aim(factor)
  }
}

// The field in which a setting is typed, and when its text is entered.
import browser
import ./game
import ./launch { Dial }

// Entering a setting can move the map, a slider or the tray, so it waits for the end of a press.
action press() {
  restart if running

  await Window.wait_for(["mouseup", "pointerup", "pointercancel", "contextmenu"])

  // If there's to be a click, it comes before any timer, and may choose the setting itself.
  await sleep(1ms)
}

// It's the mousedown that takes the focus from a field, even for a finger's tap.
task follow_presses {
  window.on_mousedown(_ => press())
  window.on_click(_ => press.stop())
}

pub view SettingField(dial: Dial) {
  var has_focus = false

  live typed: Text? = if game.typed is some(it) and it.dial == dial { it.text } else { none }

  task enter_on_leaving {
    run while @typed is not none and not @has_focus and not press.running

    game.enter_typed()
  }

  <input
    aria-label="{dial.title} in {dial.unit}"
    inputmode="decimal"
    value={@typed else game.launch.text_of(dial)}
    on.input={game.keep_typed(dial, value)}
    on.keydown={if event.key == "Enter" { game.enter_typed() }}
    on.focus={@has_focus = true}
    on.blur={@has_focus = false}
  />
}

// The ways to choose the speed and spin, and what becomes of text that's typed for one of them.
//
// Typed text waits in its field. A later choice of that setting replaces it. It's entered by Enter,
// by leaving the field, by a step of either setting, by a choice of the other one, and by a throw.
// Only this file can enter it.
import browser
import widgets/toasts
import ./game
import ./handful { Handful }
import ./journal { Attempt }
import ./launch { Dial, Launch, Setting, nearest_setting, read_setting }

// Text in a setting's field that hasn't been entered yet.
data Typed { dial: Dial, text: Text }

var typed: Typed? = none
var warning: Text? = none

// The player's latest choice of each setting. Text that isn't a number chooses nothing.
spec fn with_typed(aim: Launch, typed: Typed?) -> Launch {
  Typed { dial, text } = typed else return aim
  aim.with_setting(dial, read_setting(text, dial.steps_a_unit) else aim.setting(dial))
}

// This replaces whatever was typed, even if the aim is already there.
pub fn aim(chosen: Launch) {
  claim game.launch == chosen and @typed is none
  claim if old game.phase is not :tumbling(_) {
    game.phase is not :tumbling(_)
      and (game.surface, game.call, game.hand) == old (game.surface, game.call, game.hand)
  }

  game.choose_launch(chosen)
  @typed = none
}

// Sets up a single toss of these settings.
pub fn aim_exactly(chosen: Launch) {
  aim(chosen)
  game.choose_hand(none)
}

pub fn choose_setting(dial: Dial, chosen: Setting) {
  claim game.launch == with_typed(old game.launch, old @typed).with_setting(dial, chosen)
    and @typed is none

  if @typed?.dial != some(dial) { enter_typed() }
  aim(game.launch.with_setting(dial, chosen))
}

pub fn nudge(dial: Dial, steps: F64) {
  enter_typed()
  choose_setting(dial, nearest_setting(F64(game.launch.setting(dial)) + steps))
}

fn keep_typed(dial: Dial, text: Str) {
  claim @typed == some(Typed { dial, text })
  claim every other: Dial {
    other == dial
      or game.launch.setting(other) == with_typed(old game.launch, old @typed).setting(other)
  }

  if @typed?.dial != some(dial) { enter_typed() }
  @typed = Typed { dial, text }
}

pub fn throw_or_skip() {
  spec aimed = with_typed(old game.launch, old @typed)
  claim if old game.phase is not :tumbling(_) and old game.hand is none {
    game.phase is :tumbling(thrown)
      and thrown == Attempt { surface: old game.surface, launch: aimed, call: old game.call }
  }

  claim if old game.phase is not :tumbling(_) and old game.hand is some(held) {
    game.phase is :scattered(landed)
      and landed.handful
        == Handful { surface: old game.surface, aim: aimed, hand: held, call: old game.call }
  }

  if game.is_tumbling { return game.skip() }
  enter_typed()
  game.throw()
}

// A press that leaves the field enters its text just after the press's own handlers have run. Two
// of the map's can't wait that long.

// A zoom button centers the map on the aim, which has to be the one that was typed.
pub fn prepare_for_zoom_button() { enter_typed() }

// If the aim moved after a mouse had let go, the readout would leave the mouse to show it.
pub fn finish_map_drag() { enter_typed() }

fn enter_typed() {
  claim game.launch == with_typed(old game.launch, old @typed) and @typed is none

  Typed { dial, text } = @typed.take() else return
  entered = read_setting(text, dial.steps_a_unit) else {
    kept = "{game.launch.text_of(dial)} {dial.unit}"
    @warning = "{dial.title} has to be a number, so it's still {kept}."
    return
  }

  aim(game.launch.with_setting(dial, entered))
}

// A toast can run other code, which mustn't come between entering a setting and throwing it.
task give_warning {
  run while @warning is not none

  if @warning.take() is some(text) { toasts.show(text, kind: :warning) }
}

// Entering a setting can move the map, a slider or the tray, so it waits for the end of a press.
action press() {
  restart if running

  await Window.wait_for(["mouseup", "pointerup", "pointercancel", "contextmenu"])

  // If there's to be a click, it comes before any timer, and may choose the setting itself.
  await sleep(1ms)
}

// It's the mousedown that takes the focus from a field, even for a finger's tap.
task follow_presses {
  window.on_mousedown(_ => press())
  window.on_click(_ => press.stop())
}

pub view SettingField(dial: Dial) {
  var has_focus = false

  live text: Text? = if @typed is some(it) and it.dial == dial { it.text } else { none }

  task enter_on_leaving {
    run while @text is not none and not @has_focus and not press.running

    enter_typed()
  }

  <input
    aria-label="{dial.title} in {dial.unit}"
    inputmode="decimal"
    value={@text else game.launch.text_of(dial)}
    on.input={keep_typed(dial, value)}
    on.keydown={if event.key == "Enter" { enter_typed() }}
    on.focus={@has_focus = true}
    on.blur={@has_focus = false}
  />
}

// The controls that set up a toss and throw it.
import browser
import icons { Icon }
import ./aiming { SettingField }
import ./coin { Face }
import ./game
import ./handful { Hand }
import ./launch { Dial, Surface, highest_setting, lowest_setting }
import ./map/readout
import ./stage/stage

pub view Controls() {
  <div class="controls">
    for dial in Dial.all { <SettingRow dial={dial}/> }
    <div class="choices">
      <SurfaceChoice/>
      <CallChoice/>
    </div>
    <div class="choices">
      <HandChoice/>
      <TossButton/>
    </div>
  </div>
}

// A click comes at the end of a press, and the coin may have landed since its start. So a press
// that begins as a skip stays one.
view TossButton() {
  var is_pointer_skip = false
  var is_key_skip = false
  var label_drawn_at = 0.0

  task time_the_label {
    restart on game.is_tumbling

    await next_draw()
    @label_drawn_at = window.performance.now()
  }

  // A landing can stall the page, which then hears late of a press that began on the old label.
  fn said_skip_at(time_stamp: F64) -> Bool { game.is_tumbling or time_stamp < @label_drawn_at }

  fn finish_press(is_by_pointer: Bool) {
    is_skip = if is_by_pointer {
      replace(edit @is_pointer_skip, false)
    } else {
      replace(edit @is_key_skip, false)
    }

    stage.bring_into_view()
    if is_skip { game.skip() } else { aiming.throw_or_skip() }
  }

  <button
    id="toss-button"
    class="primary toss"
    on.pointerdown={@is_pointer_skip = said_skip_at(event.time_stamp)}
    on.keydown={
      if event.key is " " | "Enter" and not event.repeat {
        @is_key_skip = said_skip_at(event.time_stamp)
      }
    }
    on.blur={@is_key_skip = false}
    on.click={finish_press(event.click_count > 0)}
  >
    match game.phase {
      :ready if game.hand is none => "Toss"
      :ready | :scattered(_) => "Toss a handful"
      :tumbling(_) => "Skip to the end"
      :landed(_) => "Toss it again"
    }
  </button>
}

// One setting, with a slider for large changes, and buttons and a field for exact ones.
view SettingRow(dial: Dial) {
  <div class="dial">
    <span class="caption">{dial.title}</span>
    // A press on the thumb moves nothing, but it still chooses that setting over a typed one.
    <input
      type="range"
      aria-label={dial.title}
      aria-valuetext="{game.launch.text_of(dial)} {dial.unit}"
      min={lowest_setting}
      max={highest_setting}
      value={game.launch.setting(dial)}
      on.pointerdown={
        if event.button == 0 { aiming.choose_setting(dial, game.launch.setting(dial)) }
      }
      on.input={aiming.choose_setting(dial, value)}
      on.keyup={if event.key.starts_with("Arrow") { readout.speak_aim() }}
    />
    <button class="icon ghost" aria-label="{dial.title} down" on.click={aiming.nudge(dial, -1.0)}>
      <Icon name={icons.minus}/>
    </button>
    <span class="input">
      <SettingField dial={dial}/>
      <span class="muted">{dial.unit}</span>
    </span>
    <button class="icon ghost" aria-label="{dial.title} up" on.click={aiming.nudge(dial, 1.0)}>
      <Icon name={icons.plus}/>
    </button>
  </div>
}

view SurfaceChoice() {
  <div role="group" aria-label="Surface">
    <span class="caption">"Surface"</span>
    <div class="segmented">
      for surface in Surface.all {
        <button aria-pressed={surface == game.surface} on.click={game.choose_surface(surface)}>
          {surface.title}
        </button>
      }
    </div>
  </div>
}

view CallChoice() {
  <div role="group" aria-label="Your call">
    <span class="caption">"Your call"</span>
    <div class="segmented">
      for face in Face.all {
        <button
          aria-label="Call {face.name}"
          aria-pressed={game.call == some(face)}
          on.click={game.make_call(face)}
        >
          <span class="swatch face-{face.name}"></span>
          {face.title}
        </button>
      }
      <button aria-pressed={game.call is none} on.click={game.make_call(none)}>"No call"</button>
    </div>
  </div>
}

view HandChoice() {
  <div role="group" aria-label="Hand">
    <span class="caption">"Hand"</span>
    <div class="segmented">
      <button aria-pressed={game.hand is none} on.click={game.choose_hand(none)}>"Exact"</button>
      for hand in Hand.all {
        <button aria-pressed={game.hand == some(hand)} on.click={game.choose_hand(hand)}>
          {hand.title}
        </button>
      }
    </div>
  </div>
}

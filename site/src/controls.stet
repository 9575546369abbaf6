// The controls that set up a toss and throw it.
import browser
import icons { Icon }
import widgets/toasts
import ./coin { Face }
import ./game
import ./handful { Hand }
import ./launch { Launch, Setting, Surface, highest_setting, lowest_setting, nearest_setting }
import ./map/readout

pub view Controls() {
  <div class="controls">
    <Dial
      name="Speed"
      unit="m/s"
      steps_a_unit={1000.0}
      setting={game.launch.speed}
      text={launch.speed_text(game.launch.speed)}
      on.set={game.aim(Launch { ..game.launch, speed: value })}
    />
    <Dial
      name="Spin"
      unit="°/s"
      steps_a_unit={1.0}
      setting={game.launch.spin}
      text="{game.launch.spin}"
      on.set={game.aim(Launch { ..game.launch, spin: value })}
    />
    <div class="choices">
      <SurfaceChoice/>
      <CallChoice/>
    </div>
    <div class="choices">
      <HandChoice/>
      <TossButton/>
    </div>
  </div>
}

// A click comes at the end of a press, and the coin may have landed since its start. So a press
// that begins as a skip stays one.
view TossButton() {
  var is_pointer_skip = false
  var is_key_skip = false
  var label_drawn_at = 0.0

  task time_the_label {
    restart on game.is_tumbling

    await next_draw()
    @label_drawn_at = window.performance.now()
  }

  // A landing can stall the page, which then hears late of a press that began on the old label.
  fn said_skip_at(time_stamp: F64) -> Bool { game.is_tumbling or time_stamp < @label_drawn_at }

  fn finish_press(is_by_pointer: Bool) {
    is_skip = if is_by_pointer {
      replace(edit @is_pointer_skip, false)
    } else {
      replace(edit @is_key_skip, false)
    }

    if is_skip { game.skip() } else { game.toss_or_skip() }
  }

  <button
    class="primary toss"
    on.pointerdown={@is_pointer_skip = said_skip_at(event.time_stamp)}
    on.keydown={
      if event.key is " " | "Enter" and not event.repeat {
        @is_key_skip = said_skip_at(event.time_stamp)
      }
    }
    on.blur={@is_key_skip = false}
    on.click={finish_press(event.click_count > 0)}
  >
    match game.phase {
      :ready if game.hand is none => "Toss"
      :ready | :scattered(_) => "Toss a handful"
      :tumbling(_, _) => "Skip to the end"
      :landed(_) => "Toss it again"
    }
  </button>
}

// One setting, with a slider for large changes, and buttons and a field for exact ones.
view Dial(name: Str, unit: Str, steps_a_unit: F64, setting: Setting, text: Str, on.set: Setting) {
  fn enter(typed: Str) {
    entered = launch.read_setting(typed, steps_a_unit) else {
      toasts.show("{name} has to be a number, so it's still {text} {unit}.", kind: :warning)
      return
    }

    on.set(entered)
  }

  <div class="dial">
    <span class="caption">{name}</span>
    <input
      type="range"
      aria-label={name}
      aria-valuetext="{text} {unit}"
      min={lowest_setting}
      max={highest_setting}
      value={setting}
      on.input={on.set(value)}
      on.keyup={if event.key.starts_with("Arrow") { readout.speak_aim() }}
    />
    <button
      class="icon ghost"
      aria-label="{name} down"
      on.click={on.set(nearest_setting(F64(setting - 1)))}
    >
      <Icon name={icons.minus}/>
    </button>
    <span class="input">
      <input
        aria-label="{name} in {unit}"
        inputmode="decimal"
        value={text}
        on.change={enter(value)}
      />
      <span class="muted">{unit}</span>
    </span>
    <button
      class="icon ghost"
      aria-label="{name} up"
      on.click={on.set(nearest_setting(F64(setting + 1)))}
    >
      <Icon name={icons.plus}/>
    </button>
  </div>
}

view SurfaceChoice() {
  <div role="group" aria-label="Surface">
    <span class="caption">"Surface"</span>
    <div class="segmented">
      for surface in Surface.all {
        <button aria-pressed={surface == game.surface} on.click={game.choose_surface(surface)}>
          {surface.title}
        </button>
      }
    </div>
  </div>
}

view CallChoice() {
  <div role="group" aria-label="Your call">
    <span class="caption">"Your call"</span>
    <div class="segmented">
      for face in Face.all {
        <button
          aria-label="Call {face.name}"
          aria-pressed={game.call == some(face)}
          on.click={game.make_call(face)}
        >
          <span class="swatch face-{face.name}"></span>
          {face.title}
        </button>
      }
      <button aria-pressed={game.call is none} on.click={game.make_call(none)}>"No call"</button>
    </div>
  </div>
}

view HandChoice() {
  <div role="group" aria-label="Hand">
    <span class="caption">"Hand"</span>
    <div class="segmented">
      <button aria-pressed={game.hand is none} on.click={game.choose_hand(none)}>"Exact"</button>
      for hand in Hand.all {
        <button aria-pressed={game.hand == some(hand)} on.click={game.choose_hand(hand)}>
          {hand.title}
        </button>
      }
    </div>
  </div>
}

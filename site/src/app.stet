import icons { Icon }
import widgets/dialog
import widgets/toasts
import widgets/tooltips
import ./aiming
import ./challenges { Challenges }
import ./coin { Face }
import ./controls { Controls }
import ./flight
import ./game
import ./help { HelpButton }
import ./keyboard
import ./knocks
import ./map/map { MapPanel }
import ./map/viewport
import ./saving
import ./stage/stage { Stage }
import ./stage/tray { TrayOfCoins }
import ./verdict { remark_on_handful }

claim before saving.erase() { dialog.confirm returned true }

// No toss is recorded but the one that's in the air, as it was thrown and called, and no handful
// but the one that's set up.
claim before saving.record(throw) {
  match throw {
    :single(attempt) => game.phase is :tumbling(thrown) and attempt == thrown
    :handful(handful) => game.phase is not :tumbling(_)
      and game.hand == some(handful.hand)
      and (handful.surface, handful.aim, handful.call) == (game.surface, game.launch, game.call)
  }
}

// Nothing gets around those two rules.
claim never uses Storage.set except [saving.record, saving.erase, knocks.toggle]

// No control aims or throws without dealing with what's been typed.
claim never uses game.choose_launch except [aiming.aim]
claim never uses game.throw except [aiming.throw_or_skip]

// Whichever control throws, the toss is first brought into view.
claim before aiming.throw_or_skip() { stage.bring_into_view called }

action start_over() {
  skip if running

  detail = "This erases your dots, patches, medals and handfuls on all three surfaces."
  if await dialog.confirm("Start over?", detail: detail, accept: "Erase", is_destructive: true) {
    game.pick_up_coin()
    saving.erase()

    // With nothing left to see, a close view would be only darkness.
    viewport.show_whole_map()
  }
}

view Page() {
  <main class="dark" on.keydown={keyboard.press(event)}>
    <header>
      <hgroup>
        <h1>"Heads, Tails or Edge"</h1>
        <p>"Think a coin toss is random? Try the same one twice."</p>
      </hgroup>
      <HelpButton/>
      <button
        class="ghost"
        aria-label="Start over"
        disabled={saving.is_empty}
        on.click={start_over()}
      >
        <Icon name={icons.rotate_ccw}/>
        <span class="wide-only">"Start over"</span>
      </button>
    </header>
    <section class="tossing" aria-label="The toss">
      // When a picked coin goes, the focus falls to the stage.
      <div
        id="stage-frame"
        class="stage"
        tabindex="-1"
        class.scattered={game.tray is not none}
        class.triumph={game.phase is :landed(verdict) and verdict.face == :edge}
      >
        <Stage/>
        if game.tray is some(tray) { <TrayOfCoins key={tray.handful} tray={tray}/> }
        <StageButtons/>
        <Result/>
        <SaveNotice/>
      </div>
      <Controls/>
    </section>
    <MapPanel/>
    <Challenges/>
    <dialog.ConfirmDialog/>
    <toasts.ToastList/>
    <tooltips.Tooltips/>
  </main>
}

view StageButtons() {
  <div class="stage-buttons">
    <button
      class="icon ghost"
      aria-label="Slow motion"
      data-tip="Slow motion"
      aria-pressed={flight.is_slow_motion}
      on.click={flight.toggle_slow_motion()}
    >
      <Icon name={icons.snail}/>
    </button>
    <button
      class="icon ghost"
      aria-label="Sound"
      data-tip="Sound"
      aria-pressed={knocks.is_on}
      on.click={knocks.toggle()}
    >
      <Icon name={if knocks.is_on { icons.volume_2 } else { icons.volume_x }}/>
    </button>
  </div>
}

view Result() {
  <div class="verdict" role="status">
    if game.phase is :landed(verdict) {
      <strong class="face-{verdict.face.name}">{verdict.face.title}</strong>
      <p>{verdict.remark}</p>
    }
    if game.tray is some(tray) {
      <strong>"{tray.counts.thrown} coins"</strong>
      <ul class="counts">
        for face in Face.all {
          <li>
            <span class="swatch face-{face.name}"></span>"{face.title} {tray.counts.showing(face)}"
          </li>
        }
      </ul>
      <p>{remark_on_handful(tray)}</p>
      <small>"Pick a coin to aim at it."</small>
    }
  </div>
}

// This lies over the stage, so that no control moves under a finger when it goes.
view SaveNotice() {
  if saving.damage is some(damage) and not game.is_tumbling {
    <p class="save-notice alert warning" role="alert">
      match damage {
        :throws(count) => {
          lost = count.with_noun("toss", "tosses")
          "{lost} couldn't be read from your save, and won't count."
        }
        :whole_save => "Your save couldn't be read, so this is a fresh start."
      }
    </p>
  }
}

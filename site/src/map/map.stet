// The map of speed and spin, with its axes and its key.
import browser
import extra/zoomable/buttons
import ../aiming
import ../canvas { Blank, Canvas }
import ../coin { Face }
import ../game
import ../patch { percent_charted }
import ../saving
import ./charting
import ./input
import ./layers { Sheet }
import ./mouse
import ./readout { Readout }
import ./viewport

const opening_ms = 700.0

live entries = saving.journal.entries_on(game.surface)
live handfuls = saving.handfuls.filter(handful => handful.surface == game.surface)
live percent = percent_charted(charting.patches)

// How far the newest patch has opened, from 0 to 1.
var opened = 1.0

task open_new_patch {
  restart on saving.journal.entries.size

  @opened = 1.0
  latest = saving.journal.entries.last() else return
  if latest.patch is none or latest.attempt.surface != game.surface { return }

  @opened = 0.0
  start = await Window.next_frame()
  while @opened < 1.0 {
    remaining = max(1.0 - ((await Window.next_frame()) - start) / opening_ms, 0.0)
    @opened = 1.0 - remaining.powi(3)
  }
}

pub view MapPanel() {
  <section
    class="mapping"
    aria-label="The map"
    on.mount={ResizeObserver(_ => mouse.measure_again()).observe(element)}
  >
    <header>
      <h2>"{game.surface.title} map"</h2>
      <ul class="key" aria-label="Your tosses on {game.surface.name}">
        for face in Face.all {
          <li>
            <span class="swatch face-{face.name}"></span>
            "{face.title} {@entries.count(entry => entry.face == face)}"
          </li>
        }
      </ul>
      <div class="magnifier">
        <buttons.Buttons
          can_zoom_in={viewport.can_zoom_in}
          can_zoom_out={viewport.can_zoom_out}
          on.zoom={
            aiming.prepare_for_zoom_button()
            viewport.zoom_on_aim(value)
          }
        />
      </div>
    </header>
    <Readout/>
    <div class="plot">
      <div class="frame">
        <MapCanvas/>
        if @entries.is_empty() and @handfuls.is_empty() and game.hand is none {
          <p class="unexplored">
            <strong>"A pattern is hiding here."</strong>
            "Every point is one exact toss. Call one right to uncover the map around it."
          </p>
        }
      </div>
      <Axes/>
    </div>
    <SurveyFigures/>
  </section>
}

view SurveyFigures() {
  live sample_count = if charting.patches.is_empty() {
    0
  } else {
    charting.chart?.sample_count else 0
  }

  <footer>
    <span class="charted"><strong>"{@percent.to_fixed(1)}%"</strong>" charted"</span>
    if charting.is_unavailable {
      <span class="danger" role="alert">"The map couldn't be computed. Try reloading."</span>
    } else {
      <span class="sample-count muted">"{@sample_count.with_commas()} simulated tosses"</span>
    }
    <label>
      <input
        type="checkbox"
        role="switch"
        checked={charting.shows_samples}
        on.change={charting.show_samples(checked)}
      />
      "Show samples"
    </label>
  </footer>
}

view MapCanvas() {
  fn paint(blank: Blank) {
    sheet = Sheet { pen: blank.pen, region: viewport.region, pixels: blank.size.x }
    sheet.draw_grid()
    sheet.draw_patches(charting.patches, @opened, charting.chart)
    sheet.draw_seen(@handfuls)
    sheet.draw_dots(@entries)
    sheet.draw_aim(game.launch)
    if game.hand is some(hand) { sheet.draw_reach(game.launch, hand) }
    if game.tray is some(tray) { sheet.draw_marks(tray) }
  }

  <Canvas
    id="map"
    tabindex="0"
    role="application"
    aria-label="Map, aimed at {game.launch.describe()}. The arrow keys move the aim."
    subject={
      (
        viewport.region,
        @entries,
        game.launch,
        charting.chart,
        @opened,
        @handfuls,
        game.hand,
        game.tray,
      )
    }
    on.paint={paint(value)}
    on.pointerenter={input.enter(event)}
    on.pointerleave={input.leave()}
    on.pointerdown={input.press(event)}
    on.pointermove={input.move(event)}
    on.pointerup={input.lift(event)}
    on.pointercancel={input.cancel(event)}
    on.wheel={input.turn_wheel(event)}
    on.keydown={input.press_key(event)}
  />
}

view Axes() {
  <div class="speed-axis" aria-hidden="true">
    for speed in viewport.region.speed_ticks() {
      <span class="tick" style.left="{viewport.region.place(speed, 0).x * 100.0}%">
        "{F64(speed) / 1000.0}"
      </span>
    }
    <span class="axis-name">"Upward speed, m/s"</span>
  </div>
  <div class="spin-axis" aria-hidden="true">
    for spin in viewport.region.spin_ticks() {
      <span class="tick" style.top="{viewport.region.place(0, spin).y * 100.0}%">"{spin}"</span>
    }
    <span class="axis-name">"Spin, °/s"</span>
  </div>
}

import icons { Icon }
import widgets/toasts
import widgets/tooltips
import ./challenges { Challenges }
import ./controls { Controls }
import ./game
import ./map/map { MapPanel }
import ./stage/stage { Stage }

view Page() {
  <main class="dark">
    <header>
      <hgroup>
        <h1>"Heads, Tails or Edge"</h1>
        <p>"Think a coin toss is random? Try the same one twice."</p>
      </hgroup>
    </header>
    <section class="tossing" aria-label="The toss">
      <div class="stage" class.triumph={game.phase is :landed(verdict) and verdict.face == :edge}>
        <Stage/>
        <StageButtons/>
        <Result/>
      </div>
      <Controls/>
    </section>
    <MapPanel/>
    <Challenges/>
    <toasts.ToastList/>
    <tooltips.Tooltips/>
  </main>
}

view StageButtons() {
  <div class="stage-buttons">
    <button
      class="icon ghost"
      aria-label="Slow motion"
      data-tip="Slow motion"
      aria-pressed={game.is_slow_motion}
      on.click={game.toggle_slow_motion()}
    >
      <Icon name={icons.snail}/>
    </button>
  </div>
}

view Result() {
  <div class="verdict" role="status">
    if game.phase is :landed(verdict) {
      <strong class="face-{verdict.face.name}">{verdict.face.title}</strong>
      <p>{verdict.remark}</p>
    }
  </div>
}

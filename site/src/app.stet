import ./game
import ./stage/stage { Stage }

view Page() {
  <main class="dark">
    <header>
      <hgroup>
        <h1>"Heads, Tails or Edge"</h1>
        <p>"Think a coin toss is random? Try the same one twice."</p>
      </hgroup>
    </header>
    <section class="table" aria-label="The toss">
      <div class="stage"><Stage/></div>
      <button class="primary" on.click={game.start_toss()}>"Toss"</button>
    </section>
  </main>
}

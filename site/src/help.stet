import icons { Icon }
import widgets/dialog
import widgets/shortcuts
import ./keyboard

pub view HelpButton() {
  var is_open = false

  <button class="ghost" aria-label="How it works" on.click={@is_open = true}>
    <Icon name={icons.info}/>
    <span class="wide-only">"How it works"</span>
  </button>
  if @is_open {
    <dialog.Dialog class="help" aria-label="About this page" on.close={@is_open = false}>
      <header>
        <h2>"How it works"</h2>
        <button class="icon ghost" aria-label="Close" on.click={@is_open = false}>
          <Icon name={icons.x}/>
        </button>
      </header>
      <Explanation/>
      <shortcuts.Sheet commands={keyboard.commands}/>
    </dialog.Dialog>
  }
}

view Explanation() {
  <p>
    <strong>"Nothing here is random. "</strong>
    "The coin is 50 mm wide and 8 mm thick, and always starts heads up. Gravity, bounce and friction "
    "do the rest, so the same settings on the same surface always land the same way."
  </p>
  <p>
    <strong>"Call it to chart it. "</strong>
    "Each toss leaves a dot, and a right call uncovers a patch around it. Right calls on new ground "
    "build a streak, which earns larger patches until you miss. A called edge earns the largest."
  </p>
  <p>
    <strong>"The map is computed as you look. "</strong>
    "Every sample is a whole toss, and more go where neighbors disagree. The color between them is "
    "filled in, so a sliver can hide there. Zoom all the way in, and every square is a sample."
  </p>
  <p>
    <strong>"Read the map. "</strong>
    "The readout above it gives the settings under your mouse, or else those of your aim. Where "
    "you've uncovered the face, it gives that too. A screen reader hears it when you aim with the "
    "arrow keys."
  </p>
  <p>
    <strong>"Find an edge. "</strong>
    "Click the map or use its arrow keys to aim, scroll or pinch to zoom, and drag to move. Look for "
    "white near the borders of the stripes. An edge counts only once the coin is at rest."
  </p>
  <p>
    <strong>"No real hand is exact. "</strong>
    "A Steady, Shaky or Wild hand tosses 121 coins around your aim, with neighbors 1, 10 or 60 steps "
    "apart. A step is 0.001 m/s or 1°/s. Every coin still lands exactly as its settings say. But a "
    "wild hand strays across whole stripes, so it gets heads and tails about equally often, and "
    "you can't tell which is coming. That's why real tosses look random."
  </p>
  <p>
    <strong>"A handful is only a look. "</strong>
    "It earns no dot, patch or medal, and its rectangle is no longer new ground. Pick a coin from the "
    "tray to aim at it exactly. The three challenges for a handful each need all 121 coins, so keep "
    "it inside the map."
  </p>
}

// A handful's coins, laid out as on the map. Each is a button that aims at its settings.
import widgets/list_keys
import ../aiming
import ../handful { Tray, full_count, grid_side }

// The coin that was aimed at, which is never out of range.
const middle_slot = full_count / 2

pub view TrayOfCoins(tray: Tray) {
  // The whole tray is one stop for Tab, and the arrows move within it.
  var current = middle_slot

  fn press_key(event: KeyEvent) {
    if event.alt or event.ctrl or event.meta or event.shift { return }
    next = slot_after(tray, @current, event.key) else return
    event.prevent_default()
    Window.focus("coin-{next}")
  }

  <div class="tray-space">
    <div
      class="tray"
      role="group"
      aria-label="Your handful. The arrow keys move among its coins, and picking one aims at it."
      on.keydown={press_key(event)}
    >
      for index, slot in tray.slots key index {
        if slot is some(coin) {
          <button
            id="coin-{index}"
            class="plain face-{coin.face.name}"
            aria-label="{coin.face.title} at {coin.launch.describe()}"
            tabindex={if index == @current { 0 } else { -1 }}
            on.focus={@current = index}
            on.click={aiming.aim_exactly(coin.launch)}
          >
            <span>
              if coin.face != :edge { {coin.face.title[..1]} }
            </span>
          </button>
        } else {
          <span></span>
        }
      }
    </div>
  </div>
}

// Where a key moves the focus to, or none if it's not a key of the tray's.
fn slot_after(tray: Tray, slot: Int, key: Str) -> Int? {
  (row, column) = (slot / grid_side, slot % grid_side)
  if list_keys.move_for(key, :row) is some(move) {
    return slot_along(tray, move, row * grid_side, 1, column)
  }

  slot_along(tray, try list_keys.move_for(key, :column), column, grid_side, row)
}

// Moves along the line of slots that starts at `first`, and stops at its last coin.
fn slot_along(tray: Tray, move: list_keys.Move, first: Int, stride: Int, from: Size) -> Int? {
  to = try list_keys.item_after(
    move,
    from,
    grid_side,
    :stop,
    i => tray.slots[first + i * stride] is not none,
  )
  first + to * stride
}

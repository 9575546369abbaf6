// A toss can be seen, whatever the screen and wherever the page has been scrolled to.
import random
import test_tabs { BoundingBox, BrowserTab, becomes_true, css, wait }
import ./helpers {
  aim_at, are_apart, open_game, open_on_phone, shown_handful, shown_verdict, toss_button,
  toss_quickly,
}

with test_tabs

data Screen { width: Int, height: Int }

const phones = [
  Screen { width: 320, height: 568 },
  Screen { width: 375, height: 667 },
  Screen { width: 667, height: 375 },
  Screen { width: 915, height: 412 },
]

type Side = top | bottom

// Scrolls until the toss button is at that side of the screen, or as near as it goes.
fn scroll_button_to(tab: BrowserTab, screen: Screen, side: Side) {
  tab.hover(toss_button)
  button = tab.bounding_box(toss_button)
  wanted = if side == :top { 0.0 } else { F64(screen.height) - button.height }
  tab.scroll_by(toss_button, 0.0, button.y - wanted)
  wait(500ms)
}

fn holds(outer: BoundingBox, inner: BoundingBox) -> Bool {
  outer.x <= inner.x
    and inner.x + inner.width <= outer.x + outer.width
    and outer.y <= inner.y
    and inner.y + inner.height <= outer.y + outer.height
}

// Those of the selectors that match something that isn't wholly on the screen.
fn out_of_view(tab: BrowserTab, screen: Screen, selectors: [Str]) -> List<Text> {
  view_box = BoundingBox { x: 0.0, y: 0.0, width: F64(screen.width), height: F64(screen.height) }
  selectors
    .filter(it => not tab.bounding_boxes(css(it)).all(box => holds(view_box, box)))
    .map(it => "{it}")
}

test "on a phone, the stage and the button are in view for a toss, and then so is its verdict" {
  set_time_limit(2m)
  screen = phones[each(0..phones.size)]
  tab = open_on_phone(screen.width, screen.height)
  toss_quickly(tab)
  tab.click("Slow motion")
  for side in Side.all {
    scroll_button_to(tab, screen, side)
    tab.tap(toss_button)
    expect tab.is_visible("Skip to the end")
    expect (side, out_of_view(tab, screen, [".stage", ".toss"])) == (side, [])
    expect becomes_true(2s, () => tab.is_visible("Toss it again"))
    expect shown_verdict(tab)[0] == "Heads"
    expect (side, out_of_view(tab, screen, [".stage", ".verdict > *", ".toss"])) == (side, [])
  }
}

test "on a phone, a handful's tray, its counts and the button are in view" {
  set_time_limit(2m)
  screen = phones[each(0..phones.size)]
  tab = open_on_phone(screen.width, screen.height)
  toss_quickly(tab)
  tab.tap("Shaky")
  for side in Side.all {
    scroll_button_to(tab, screen, side)
    tab.tap("Toss a handful")
    expect shown_handful(tab).starts_with("121 coins, Heads 119, Tails 0, Edge 2,")
    expect (side, out_of_view(tab, screen, [".stage", ".tray", ".counts", ".toss"])) == (side, [])
  }
}

// Those phones, and then screens that are at least 320 by 568, or 667 by 375.
fn some_screens(seed: Int) -> List<Screen> {
  var dice = random.new(seed)
  var screens = List.filled_by(phones.size, i => phones[i])
  while screens.size < 20 {
    screen = Screen { width: 320 + dice.below(900), height: 375 + dice.below(480) }
    if screen.width >= 667 or screen.height >= 568 { screens.push(screen) }
  }

  screens
}

// The toss lands on its edge and the handful wins a challenge, so both have long verdicts.
test "on any screen, a throw from anywhere on the page is in view, and nothing overlaps" {
  set_time_limit(2m)
  (seed, has_touch, hand) =
    each((1, true, "Exact"), (2, true, "Steady"), (3, false, "Exact"), (4, false, "Steady"))
  tab = if has_touch { open_on_phone(390, 800) } else { open_game() }
  tab.set_reduced_motion(true)
  aim_at(tab, 1350, 872)
  for label in ["Call edge", hand] { tab.click(label) }
  for screen in some_screens(seed) {
    tab.resize(screen.width, screen.height)
    for place in ["h1", ".feats li:last-child"] {
      tab.hover(css(place))
      tab.press("f")
      expect (screen, out_of_view(tab, screen, [".stage", ".toss"])) == (screen, [])
      if hand == "Exact" { tab.press("f") }
    }

    stage = tab.bounding_box(css(".stage"))
    expect (screen, out_of_view(tab, screen, [".stage", ".toss"])) == (screen, [])
    expect tab.bounding_boxes(css(".verdict > *, .tray, .stage-buttons"))
      .all(box => holds(stage, box))
    expect are_apart(tab, ".verdict", ".stage-buttons") and are_apart(tab, ".stage", ".controls")
    expect not tab.overflows_horizontally(css("html, .controls, .toss"))
    if hand != "Exact" {
      expect are_apart(tab, ".tray", ".verdict") and are_apart(tab, ".tray", ".stage-buttons")
      expect (screen, tab.bounding_box(css("#coin-60")).width > 18.0) == (screen, true)
    }
  }
}

test "a throw that's already in view scrolls nothing" {
  screen = each(phones[0], phones[1], Screen { width: 1280, height: 800 })
  tab = open_on_phone(screen.width, screen.height)
  scroll_button_to(tab, screen, :bottom)
  before = tab.bounding_box(toss_button)
  for _ in 0..2 {
    tab.tap(toss_button)
    expect tab.bounding_box(toss_button) == before
  }
}

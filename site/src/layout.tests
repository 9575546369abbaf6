// On each size of screen, the page fits, a toss can be seen, and nothing overlaps or jumps.
import random
import test_tabs { BoundingBox, BrowserTab, becomes_true, css, wait }
import ./helpers {
  aim_at, are_apart, map_point, open_game, open_on_phone, open_save, open_with_a_patch, save_of,
  shown_handful, shown_notice, shown_readout, shown_settings, shown_verdict, speed_slider,
  spin_slider, toss_at, toss_button, toss_handful, toss_quickly,
}

with test_tabs

data Screen { width: Int, height: Int }

const phones = [
  Screen { width: 320, height: 568 },
  Screen { width: 375, height: 667 },
  Screen { width: 667, height: 375 },
  Screen { width: 915, height: 412 },
]

type Side = top | bottom

// Scrolls until the toss button is at that side of the screen, or as near as it goes.
fn scroll_button_to(tab: BrowserTab, screen: Screen, side: Side) {
  tab.hover(toss_button)
  button = tab.bounding_box(toss_button)
  wanted = if side == :top { 0.0 } else { F64(screen.height) - button.height }
  tab.scroll_by(toss_button, 0.0, button.y - wanted)
  wait(500ms)
}

fn holds(outer: BoundingBox, inner: BoundingBox) -> Bool {
  outer.x <= inner.x
    and inner.x + inner.width <= outer.x + outer.width
    and outer.y <= inner.y
    and inner.y + inner.height <= outer.y + outer.height
}

// Those of the selectors that match something that isn't wholly on the screen.
fn out_of_view(tab: BrowserTab, screen: Screen, selectors: [Str]) -> List<Text> {
  view_box = BoundingBox { x: 0.0, y: 0.0, width: F64(screen.width), height: F64(screen.height) }
  selectors
    .filter(it => not tab.bounding_boxes(css(it)).all(box => holds(view_box, box)))
    .map(it => "{it}")
}

test "on a phone, the stage and the button are in view for a toss, and then so is its verdict" {
  set_time_limit(2m)
  screen = phones[each(0..phones.size)]
  tab = open_on_phone(screen.width, screen.height)
  toss_quickly(tab)
  tab.click("Slow motion")
  for side in Side.all {
    scroll_button_to(tab, screen, side)
    tab.tap(toss_button)
    expect tab.is_visible("Skip to the end")
    expect (side, out_of_view(tab, screen, [".stage", ".toss"])) == (side, [])
    expect becomes_true(2s, () => tab.is_visible("Toss it again"))
    expect shown_verdict(tab)[0] == "Heads"
    expect (side, out_of_view(tab, screen, [".stage", ".verdict > *", ".toss"])) == (side, [])
  }
}

test "on a phone, a handful's tray, its counts and the button are in view" {
  set_time_limit(2m)
  screen = phones[each(0..phones.size)]
  tab = open_on_phone(screen.width, screen.height)
  toss_quickly(tab)
  tab.tap("Shaky")
  for side in Side.all {
    scroll_button_to(tab, screen, side)
    tab.tap("Toss a handful")
    expect shown_handful(tab).starts_with("121 coins, Heads 119, Tails 0, Edge 2,")
    expect (side, out_of_view(tab, screen, [".stage", ".tray", ".counts", ".toss"])) == (side, [])
  }
}

// Those phones, and then screens that are at least 320 by 568, or 667 by 375.
fn some_screens(seed: Int) -> List<Screen> {
  var dice = random.new(seed)
  var screens = List.filled_by(phones.size, i => phones[i])
  while screens.size < 20 {
    screen = Screen { width: 320 + dice.below(900), height: 375 + dice.below(480) }
    if screen.width >= 667 or screen.height >= 568 { screens.push(screen) }
  }

  screens
}

// The toss lands on its edge and the handful wins a challenge, so both have long verdicts.
test "on any screen, a throw from anywhere on the page is in view, and nothing overlaps" {
  set_time_limit(8m)
  (seed, has_touch, hand) =
    each((1, true, "Exact"), (2, true, "Steady"), (3, false, "Exact"), (4, false, "Steady"))
  tab = if has_touch { open_on_phone(390, 800) } else { open_game() }
  tab.set_reduced_motion(true)
  aim_at(tab, 1350, 872)
  for label in ["Call edge", hand] { tab.click(label) }
  for screen in some_screens(seed) {
    tab.resize(screen.width, screen.height)
    for place in ["h1", ".handful-challenges li:last-child"] {
      tab.hover(css(place))
      tab.press("f")
      expect (screen, out_of_view(tab, screen, [".stage", ".toss"])) == (screen, [])
      if hand == "Exact" { tab.press("f") }
    }

    stage = tab.bounding_box(css(".stage"))
    expect (screen, out_of_view(tab, screen, [".stage", ".toss"])) == (screen, [])
    expect tab.bounding_boxes(css(".verdict > *, .tray, .stage-buttons"))
      .all(box => holds(stage, box))
    expect are_apart(tab, ".verdict", ".stage-buttons") and are_apart(tab, ".stage", ".controls")
    expect not tab.overflows_horizontally(css("html, .controls, .toss"))
    if hand != "Exact" {
      expect are_apart(tab, ".tray", ".verdict") and are_apart(tab, ".tray", ".stage-buttons")
      expect (screen, tab.bounding_box(css("#coin-60")).width > 18.0) == (screen, true)
    }
  }
}

test "a throw that's already in view scrolls nothing" {
  screen = each(phones[0], phones[1], Screen { width: 1280, height: 800 })
  tab = open_on_phone(screen.width, screen.height)
  scroll_button_to(tab, screen, :bottom)
  before = tab.bounding_box(toss_button)
  for _ in 0..2 {
    tab.tap(toss_button)
    expect tab.bounding_box(toss_button) == before
  }
}

test "the toss button is above the sliders only on a low screen, and always follows Wild for Tab" {
  (width, height, side) = each((375, 667, Side.top), (390, 800, Side.bottom))
  tab = open_on_phone(width, height)
  button = tab.bounding_box(toss_button)
  for slider in [speed_slider, spin_slider].map(it => tab.bounding_box(it)) {
    match side {
      :top => expect button.y + button.height <= slider.y
      :bottom => expect slider.y + slider.height <= button.y
    }
  }

  tab.press_in("Wild", "tab")
  expect tab.is_focused(toss_button)
}

test "the page fits a phone and a tablet" {
  tab = open_game()
  toss_at(tab, 2319, "Call heads")
  for width in [340, 800, 920] {
    tab.resize(width, 800)
    expect not tab.overflows_horizontally(css("html"))
    expect tab.bounding_box(css("#map")).width > 240.0
  }
}

// This handful wins a challenge, so it has a long verdict.
test "a tray has room at any width, overlaps nothing, and moves no control" {
  set_time_limit(2m)
  tab = open_game()
  aim_at(tab, 1350, 872)
  tab.click("Call edge")
  for width in [340, 390, 560, 920, 1280] {
    tab.resize(width, 800)
    tab.click("Exact")
    stage = tab.bounding_box(css(".stage"))
    toss_handful(tab, "Steady")
    expect tab.bounding_box(css(".stage")).height == stage.height
    expect not tab.overflows_horizontally(css("html"))
    expect (width, tab.bounding_box(css("#coin-60")).width > 19.0) == (width, true)
    expect are_apart(tab, ".tray", ".verdict") and are_apart(tab, ".tray", ".stage-buttons")
    expect are_apart(tab, ".verdict", ".stage-buttons")
  }
}

test "the whole page fits 1280 by 800, with a tray on the stage" {
  tab = open_game()
  tab.resize(1280, 800)
  toss_handful(tab, "Wild")
  expect tab.bounding_box(css("main")).height <= 800.0
}

test "the notice fits a phone, and goes as the coin is thrown, without moving the controls" {
  tab = open_save(save_of([`{"surface":"felt","launch":{"speed":9,"spin":2000},"call":"tails"}`]))
  tab.resize(340, 700)
  expect shown_notice(tab) == "1 toss couldn't be read from your save, and won't count."
  expect not tab.overflows_horizontally(css("html"))
  button = tab.bounding_box(toss_button)
  tab.press("f")
  expect shown_notice(tab) == "" and tab.bounding_box(toss_button) == button
}

// These are measured from the top of the page, since a step may scroll it.
fn layout(tab: BrowserTab) -> List<BoundingBox> {
  top = tab.bounding_box(css("main")).y
  tab.bounding_boxes(css(".readout, #map, .controls, .mapping > :not(.sr-only), .challenges"))
    .map(box => BoundingBox { ..box, y: box.y - top })
}

test "on a phone, the readout follows a tap and the buttons, on one line, and nothing moves" {
  set_time_limit(2m)
  tab = open_on_phone(320, 700)
  toss_quickly(tab)
  wait(1s)
  before = layout(tab)

  (x, y) = map_point(tab, 2200, 1900)
  tab.finger_down(css("#map"), x, y)
  expect shown_readout(tab) == "2.400 m/s, 2000°/s: Heads"
  tab.finger_up()
  tapped = shown_settings(tab)
  expect shown_readout(tab) == tapped.replace(" ", " m/s, ") + "°/s: Tails"
  tab.tap("Speed up")
  expect shown_settings(tab) != tapped
  expect shown_readout(tab) == shown_settings(tab).replace(" ", " m/s, ") + "°/s: Tails"
  expect layout(tab) == before

  // A touch screen has larger text and buttons, and would widen the page to hold them.
  expect not tab.overflows_horizontally(css("main, .controls, .dial input, .readout"))
}

test "at any width, the readout has a line to itself, and nothing moves when its words change" {
  set_time_limit(2m)
  tab = open_with_a_patch()
  wait(1s)
  for width in [320, 900, 1280] {
    tab.resize(width, 800)
    aim_at(tab, 800, 800)
    before = layout(tab)
    aim_at(tab, 2400, 2000)
    expect layout(tab) == before

    line = tab.bounding_box(css(".readout"))
    expect line.height < 20.0
    expect not tab.bounding_boxes(css("#map, .mapping > header, .tick"))
      .any(it => it.overlaps(line))
    expect not tab.overflows_horizontally(css(".readout"))
    expect not tab.overflows_horizontally(css("html"))
  }

  expect tab.bounding_box(css("main")).height <= 800.0
}

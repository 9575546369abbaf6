import test_tabs { BoundingBox, BrowserTab, css, open_blank_tab, wait }
import ../helpers {
  aim_at, map_point, open_game, shown_settings, toss_at, toss_handful, toss_quickly,
}

with test_tabs

fn shown_readout(tab: BrowserTab) -> Text { tab.texts(css(".readout"))[0] }

// The patch has a radius of 400, around 2.400 m/s and 2000°/s on felt.
fn open_with_a_patch() -> BrowserTab {
  tab = open_game()
  toss_quickly(tab)
  tab
}

test "the readout gives the aim and its face, with any hand" {
  tab = open_with_a_patch()
  expect shown_readout(tab) == "2.400 m/s, 2000°/s: Heads"
  expect tab.count(css(".readout .swatch.face-heads")) == 1
  tab.type("Speed in m/s", "2.2")
  tab.type("Spin in °/s", "1900")
  tab.press("enter")
  expect shown_readout(tab) == "2.200 m/s, 1900°/s: Tails"
  expect tab.count(css(".readout .swatch.face-tails")) == 1
  tab.click("Wild")
  expect shown_readout(tab) == "2.200 m/s, 1900°/s: Tails"
}

test "the readout is about the surface that's chosen" {
  tab = open_with_a_patch()
  tab.click("Stone")
  expect shown_readout(tab) == "2.400 m/s, 2000°/s"
  toss_at(tab, 2400, "Call tails")
  expect shown_readout(tab) == "2.400 m/s, 2000°/s: Tails"
  tab.click("Felt")
  expect shown_readout(tab) == "2.400 m/s, 2000°/s: Heads"
}

test "no face is given before the coin is at rest, or after starting over" {
  set_time_limit(2m)
  tab = open_game()
  expect shown_readout(tab) == "2.400 m/s, 2000°/s" and tab.count(css(".readout .swatch")) == 0
  tab.click("Toss")
  wait(1s)
  expect shown_readout(tab) == "2.400 m/s, 2000°/s"
  wait(2s)
  expect shown_readout(tab) == "2.400 m/s, 2000°/s: Heads"
  for label in ["Start over", "Erase"] { tab.click(label) }
  expect shown_readout(tab) == "2.400 m/s, 2000°/s"
}

test "a handful's faces go with its tray" {
  tab = open_game()
  toss_handful(tab, "Wild")
  expect shown_readout(tab) == "2.400 m/s, 2000°/s: Heads"
  tab.click("Exact")
  expect shown_readout(tab) == "2.400 m/s, 2000°/s"
}

// These are measured from the top of the page, since a step may scroll it.
fn layout(tab: BrowserTab) -> List<BoundingBox> {
  top = tab.bounding_box(css("main")).y
  tab.bounding_boxes(css(".readout, #map, .controls, .mapping > *, .challenges"))
    .map(box => BoundingBox { ..box, y: box.y - top })
}

test "on a phone, the readout follows a tap and the buttons, on one line, and nothing moves" {
  set_time_limit(2m)
  tab = open_blank_tab()
  tab.add_touch_screen()
  tab.resize(320, 700)
  tab.visit("/")
  tab.set_frame_rate(10)
  toss_quickly(tab)
  wait(1s)
  before = layout(tab)

  (x, y) = map_point(tab, 2200, 1900)
  tab.finger_down(css("#map"), x, y)
  expect shown_readout(tab) == "2.400 m/s, 2000°/s: Heads"
  tab.finger_up()
  tapped = shown_settings(tab)
  expect shown_readout(tab) == tapped.replace(" ", " m/s, ") + "°/s: Tails"
  tab.tap("Speed up")
  expect shown_settings(tab) != tapped
  expect shown_readout(tab) == shown_settings(tab).replace(" ", " m/s, ") + "°/s: Tails"
  expect layout(tab) == before

  // A touch screen has larger text and buttons, and would widen the page to hold them.
  expect not tab.overflows_horizontally(css("main, .controls, .dial input, .readout"))
}

test "at any width, the readout has a line to itself, and nothing moves when its words change" {
  set_time_limit(2m)
  tab = open_with_a_patch()
  wait(1s)
  for width in [320, 900, 1280] {
    tab.resize(width, 800)
    aim_at(tab, 800, 800)
    before = layout(tab)
    aim_at(tab, 2400, 2000)
    expect layout(tab) == before

    line = tab.bounding_box(css(".readout"))
    expect line.height < 20.0
    expect not tab.bounding_boxes(css("#map, .mapping > header, .tick"))
      .any(it => it.overlaps(line))
    expect not tab.overflows_horizontally(css(".readout"))
    expect not tab.overflows_horizontally(css("html"))
  }

  expect tab.bounding_box(css("main")).height <= 800.0
}

// What becomes of a setting that's typed without Enter.
import test_tabs { BrowserTab, css }
import ./helpers {
  click_in_place, map_point, open_game, open_on_phone, read_settings, saved_tosses, shown_readout,
  shown_settings, shown_streak, shown_tally, shown_verdict, toss_quickly,
}
import ./launch { speed_text }

with test_tabs

const speed_field = "Speed in m/s"
const spin_field = "Spin in °/s"

fn slider(name: Str) -> Text { css("input[aria-label={name}]") }

fn slider_setting(tab: BrowserTab, name: Str) -> Int {
  tab.value(slider(name)).to_int() else panic("a slider holds a number")
}

// Moves a finger along a slider, between two shares of its length. The focus stays where it was.
fn slide_finger(tab: BrowserTab, name: Str, from: F64, to: F64) {
  box = tab.bounding_box(slider(name))
  tab.finger_down(slider(name), from * box.width, box.height / 2.0)
  tab.finger_move(slider(name), to * box.width, box.height / 2.0)
  tab.finger_up()
}

fn tap_at(tab: BrowserTab, target: Str, x: F64, y: F64) {
  tab.finger_down(target, x, y)
  tab.finger_up()
}

fn tap_toss_and_skip(tab: BrowserTab) {
  for target in [css(".toss"), "Skip to the end"] { tab.tap(target) }
}

test "a finger on the slider replaces a typed speed, in the field and in the toss" {
  set_time_limit(2m)
  tab = open_on_phone(390, 800)
  toss_quickly(tab)
  tab.type(speed_field, "1.2")
  slide_finger(tab, "Speed", 0.3, 0.53)
  speed = slider_setting(tab, "Speed")
  expect 2450 <= speed <= 2600
  expect shown_settings(tab) == "{speed_text(speed)} 2000"
  expect shown_readout(tab) == "{speed_text(speed)} m/s, 2000°/s: Heads"

  tap_toss_and_skip(tab)
  expect saved_tosses(tab) == ["felt 2400 2000 heads", "felt {speed} 2000 heads"]
  expect shown_tally(tab).starts_with("Heads 2, Tails 0, Edge 0") and shown_streak(tab) == "1/3"
}

test "a finger on the spin's slider replaces a typed spin, and keeps a typed speed" {
  set_time_limit(2m)
  tab = open_on_phone(390, 800)
  toss_quickly(tab)
  tab.type(spin_field, "1000")
  slide_finger(tab, "Spin", 0.4, 0.65)
  first = slider_setting(tab, "Spin")
  expect first > 2000 and shown_settings(tab) == "2.400 {first}"

  tab.type(speed_field, "1.2")
  slide_finger(tab, "Spin", 0.65, 0.9)
  second = slider_setting(tab, "Spin")
  tap_toss_and_skip(tab)
  expect second > first and saved_tosses(tab)[1] == "felt 1200 {second} heads"
}

test "a click on a zoomed map aims at what the readout showed, though a speed was typed" {
  tab = open_game()
  toss_quickly(tab)
  tab.click("Zoom in")
  tab.type(speed_field, "3.5")
  tab.hover(css("#map"))
  expect shown_readout(tab) == "2.400 m/s, 2000°/s: Heads"
  click_in_place(tab)
  expect shown_settings(tab) == "2.400 2000"
}

test "a click on the slider's track sets the same speed, whether or not a typed one was entered" {
  tab = open_game()
  toss_quickly(tab)
  tab.type(speed_field, "1.2")
  if each(true, false) { tab.press("enter") }
  box = tab.bounding_box(slider("Speed"))
  tab.point_at(slider("Speed"), 0.8 * box.width, box.height / 2.0)
  click_in_place(tab)
  expect shown_settings(tab) == "3.395 2000"
}

test "a tap on the dot, or straight above it, replaces a typed speed, and a tap on Toss doesn't" {
  set_time_limit(2m)
  tab = open_on_phone(390, 800)
  toss_quickly(tab)
  (x, y) = map_point(tab, 2400, 2000)
  for (height, settings) in [(y, "2.400 2000"), (y - 60.0, "2.400 "), (y, "2.400 2000")] {
    tab.type(speed_field, "1.2")
    tap_at(tab, css("#map"), x, height)
    expect shown_settings(tab).starts_with(settings) and read_settings(tab) == shown_settings(tab)
  }

  tab.type(speed_field, "1.2")
  tap_toss_and_skip(tab)
  expect saved_tosses(tab)[1] == "felt 1200 2000 heads"
  expect shown_verdict(tab)[0] == "Tails" and shown_streak(tab) == "0/3"
}

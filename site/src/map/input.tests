import test_tabs { css }
import ../helpers {
  click_in_place, open_game, point_to, shown_settings, speed_field, speed_ticks, spin_field, tap_at,
  toss_at,
}

with test_tabs

test "a click aims, to within a pixel" {
  tab = open_game()
  point_to(tab, 1600, 3200)
  click_in_place(tab)
  expect tab.value(speed_field).to_float() is some(speed) and speed.is_near(1.6, 0.007)
  expect tab.value(spin_field).to_float() is some(spin) and spin.is_near(3200.0, 7.0)
}

test "a right click, as to save the picture, leaves the aim" {
  tab = open_game()
  point_to(tab, 1600, 3200)
  tab.right_click(css("#map"))
  expect shown_settings(tab) == "2.400 2000"
}

// Alt and an arrow key, for instance, goes back or forward a page.
test "only the main button and the plain arrow keys aim, and the rest are left to the browser" {
  set_time_limit(2m)
  tab = open_game()
  for (key, aimed) in [
    ("left", "2.368 2000"), ("up", "2.368 2032"), ("right", "2.400 2032"), ("down", "2.400 2000"),
  ] {
    tab.press_in(css("#map"), key)
    for held in ["alt", "ctrl", "meta", "shift"] {
      tab.press("{held}+{key}")
      expect shown_settings(tab) == aimed
    }

    tab.right_click(css("#map"))
    expect shown_settings(tab) == aimed
  }
}

test "a drag moves the view and leaves the aim" {
  tab = open_game()
  tab.click("Zoom in")
  expect speed_ticks(tab) == "2 2.5 3"
  point_to(tab, 3000, 3000)
  tab.pointer_down()
  point_to(tab, 2000, 3000)
  tab.pointer_up()
  expect speed_ticks(tab) == "2.5 3 3.5" and shown_settings(tab) == "2.400 2000"
}

test "a pinch or the wheel zooms, and leaves the aim" {
  tab = open_game()
  whole = speed_ticks(tab)
  if each(true, false) {
    tab.finger_down(css("#map"), 200.0, 200.0)
    tab.finger_down(css("#map"), 260.0, 200.0, finger: 2)
    tab.finger_move(css("#map"), 380.0, 200.0, finger: 2)
    tab.finger_up(finger: 2)
    tab.finger_up()
  } else {
    tab.scroll_by(css("#map"), 0.0, -400.0)
  }

  expect speed_ticks(tab) != whole and shown_settings(tab) == "2.400 2000"
}

test "a click on a dot aims at exactly that toss" {
  tab = open_game()
  for speed in [1234, 3000] { toss_at(tab, speed, "No call") }
  point_to(tab, 1255, 2015)
  click_in_place(tab)
  expect shown_settings(tab) == "1.234 2000"
}

test "the wheel scrolls the page past a map that's zoomed all the way out" {
  tab = open_game()
  tab.resize(600, 1100)
  top = tab.bounding_box(css("#map")).y
  tab.scroll_by(css("#map"), 0.0, 100.0)
  expect tab.bounding_box(css("#map")).y == top - 100.0
}

test "a touch that's interrupted doesn't aim, and the next tap does" {
  tab = open_game()
  tab.finger_down(css("#map"), 100.0, 100.0)
  tab.cancel_touch()
  expect shown_settings(tab) == "2.400 2000"
  tap_at(tab, css("#map"), 100.0, 100.0)
  expect shown_settings(tab) != "2.400 2000"
}

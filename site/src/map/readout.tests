import test_tabs { BoundingBox, BrowserTab, css, wait }
import ../helpers {
  aim_at, click_in_place, map_point, open_game, open_with_a_patch, point_to, read_settings,
  saved_throws, shown_handful, shown_readout, shown_settings, shown_tally, speed_field,
  speed_slider, spin_field, start_over, toss_at, toss_handful, zoom_right_in,
}

with test_tabs

// What a screen reader is told.
fn spoken_words(tab: BrowserTab) -> Text { tab.texts(css(".mapping [role=status]")).join("") }

test "the readout gives the aim and its face, with any hand" {
  tab = open_with_a_patch()
  expect shown_readout(tab) == "2.400 m/s, 2000°/s: Heads"
  expect tab.count(css(".readout .swatch.face-heads")) == 1
  tab.type(speed_field, "2.2")
  tab.type(spin_field, "1900")
  tab.press("enter")
  expect shown_readout(tab) == "2.200 m/s, 1900°/s: Tails"
  expect tab.count(css(".readout .swatch.face-tails")) == 1
  tab.click("Wild")
  expect shown_readout(tab) == "2.200 m/s, 1900°/s: Tails"
}

test "the readout is about the surface that's chosen" {
  tab = open_with_a_patch()
  tab.click("Stone")
  expect shown_readout(tab) == "2.400 m/s, 2000°/s"
  toss_at(tab, 2400, "Call tails")
  expect shown_readout(tab) == "2.400 m/s, 2000°/s: Tails"
  tab.click("Felt")
  expect shown_readout(tab) == "2.400 m/s, 2000°/s: Heads"
}

test "no face is given before the coin is at rest, or after starting over" {
  set_time_limit(2m)
  tab = open_game()
  expect shown_readout(tab) == "2.400 m/s, 2000°/s" and tab.count(css(".readout .swatch")) == 0
  tab.click("Toss")
  wait(1s)
  expect shown_readout(tab) == "2.400 m/s, 2000°/s"
  wait(2s)
  expect shown_readout(tab) == "2.400 m/s, 2000°/s: Heads"
  start_over(tab)

  // The dialog's button was over the map, so now the mouse is.
  expect shown_readout(tab).ends_with("°/s")
  tab.hover(css("h1"))
  expect shown_readout(tab) == "2.400 m/s, 2000°/s"
}

test "a handful's faces go with its tray" {
  tab = open_game()
  toss_handful(tab, "Wild")
  expect shown_readout(tab) == "2.400 m/s, 2000°/s: Heads"
  tab.click("Exact")
  expect shown_readout(tab) == "2.400 m/s, 2000°/s"
}

fn is_read_near(tab: BrowserTab, speed: F64, spin: F64) -> Bool {
  [some(across), some(up)] =
    read_settings(tab).split(' ').list().map(it => it.to_float()) else return false

  across.is_near(speed, 0.010) and up.is_near(spin, 10.0)
}

test "the readout follows a mouse while it's over the map, and a click aims at what it showed" {
  tab = open_with_a_patch()
  point_to(tab, 2200, 1900)
  expect is_read_near(tab, 2.2, 1900.0) and shown_readout(tab).ends_with(": Tails")
  expect shown_settings(tab) == "2.400 2000"
  tab.hover(css("h1"))
  expect shown_readout(tab) == "2.400 m/s, 2000°/s: Heads"

  point_to(tab, 2200, 1900)
  read_out = read_settings(tab)
  click_in_place(tab)
  expect shown_settings(tab) == read_out and is_read_near(tab, 2.2, 1900.0)
  expect shown_tally(tab) == "Heads 1, Tails 0, Edge 0, 4.9% charted"

  point_to(tab, 3500, 3500)
  expect is_read_near(tab, 3.5, 3500.0) and shown_readout(tab).ends_with("°/s")
}

test "near a dot, the point is that dot, on the dot's own surface" {
  tab = open_with_a_patch()
  toss_at(tab, 1200, "Call heads")
  expect shown_readout(tab) == "1.200 m/s, 2000°/s: Tails"
  (x, y) = map_point(tab, 2400, 2000)
  tab.point_at(css("#map"), x + 2.0, y)
  expect shown_readout(tab) == "2.400 m/s, 2000°/s: Heads"
  tab.press_in("Wood", "enter")
  expect is_read_near(tab, 2.414, 2000.0) and shown_readout(tab).ends_with("°/s")
}

test "a landing shows under a mouse that's still" {
  tab = open_game()
  point_to(tab, 2200, 1900)
  read_out = shown_readout(tab)
  tab.press("f")
  expect shown_readout(tab) == read_out and read_out.ends_with("°/s")
  tab.press("f")
  expect shown_readout(tab) == read_out + ": Tails"
}

test "pointing lands no coin, clears no tray and saves nothing" {
  set_time_limit(2m)
  tab = open_with_a_patch()
  tab.click("Toss it again")
  for speed in [2200, 2400, 2600] { point_to(tab, speed, 1900) }
  expect tab.is_visible("Skip to the end") and saved_throws(tab).size == 1
  wait(3s)
  expect shown_tally(tab) == "Heads 2, Tails 0, Edge 0, 4.9% charted"

  toss_handful(tab, "Shaky")
  for speed in [2200, 2400, 2600] { point_to(tab, speed, 1900) }
  expect shown_handful(tab).starts_with("121 coins, Heads 119, Tails 0, Edge 2,")
  expect shown_settings(tab) == "2.400 2000"
  expect saved_throws(tab)
    == ["felt 2400 2000 heads", "felt 2400 2000 heads", "felt 2400 2000 heads shaky"]
}

test "an arrow key makes the aim the point, until the mouse next moves" {
  set_time_limit(2m)
  tab = open_with_a_patch()
  toss_at(tab, 2319, "Call edge")
  zoom_right_in(tab)
  expect shown_readout(tab) == "2.319 m/s, 2000°/s: Edge"
  tab.point_at(css("#map"), 100.0, 100.0)
  tab.focus(css("#map"))
  under_mouse = shown_readout(tab)
  for (speed, face) in [("2.320", "Edge"), ("2.321", "Edge"), ("2.322", "Heads")] {
    tab.press("right")
    expect shown_readout(tab) == "{speed} m/s, 2000°/s: {face}"
    expect spoken_words(tab) == shown_readout(tab)
  }

  for _ in 0..3 { tab.press("left") }
  tab.point_at(css("#map"), 100.0, 100.0)
  expect shown_readout(tab) == "2.319 m/s, 2000°/s: Edge"
  tab.point_at(css("#map"), 100.0, 101.0)
  expect shown_readout(tab) == under_mouse and is_read_near(tab, 2.305, 2014.0)
}

test "a key in any control makes the aim the point too, and so does a finger" {
  tab = open_with_a_patch()
  for (control, key, speed) in [
    (speed_slider, "right", "2.401"),
    ("Speed down", "enter", "2.400"),
  ] {
    point_to(tab, 3500, if key == "right" { 3500 } else { 3000 })
    expect shown_readout(tab).ends_with("°/s")
    tab.press_in(control, key)
    expect shown_readout(tab) == "{speed} m/s, 2000°/s: Heads"
  }

  point_to(tab, 3500, 3500)
  tab.finger_down(css("#map"), 50.0, 50.0)
  tab.finger_move(css("#map"), 90.0, 50.0)
  expect shown_readout(tab) == "2.400 m/s, 2000°/s: Heads"
}

test "a screen reader is told of the arrow keys, and never of the mouse" {
  set_time_limit(2m)
  tab = open_with_a_patch()
  point_to(tab, 2200, 1900)
  expect spoken_words(tab) == ""
  tab.press_in(css("#map"), "up")
  expect spoken_words(tab) == "2.400 m/s, 2032°/s: Heads"
  point_to(tab, 3500, 3500)
  expect spoken_words(tab) == "2.400 m/s, 2032°/s: Heads"
  click_in_place(tab)
  expect spoken_words(tab) == ""

  aim_at(tab, 2800, 2000)
  tab.press_in(speed_slider, "right")
  expect spoken_words(tab) == "2.801 m/s, 2000°/s"
  tab.press("left")
  expect spoken_words(tab) == "2.800 m/s, 2000°/s: Tails"
  for surface in ["Stone", "Felt"] {
    tab.click(surface)
    expect spoken_words(tab) == ""
  }
}

// The mouse stays where it is, so the click's own event says what was really under it.
test "a click aims at what the readout showed, however the map has moved under the mouse" {
  set_time_limit(2m)
  tab = open_with_a_patch()
  tab.resize(1000, 600)
  for change in ["zoom", "wheel", "scroll", "resize"] {
    tab.point_at(css("#map"), 100.0, 80.0)
    click_in_place(tab)
    match change {
      "zoom" => tab.press("z")
      "wheel" => tab.scroll_by(css("#map"), 0.0, 1000.0)
      "scroll" => tab.press("pagedown")
      else => tab.resize(1060, 700)
    }

    wait(1s)
    read_out = read_settings(tab)
    expect (change, read_out) != (change, shown_settings(tab))
    click_in_place(tab)
    expect (change, shown_settings(tab)) == (change, read_out)
  }
}

test "a drag keeps its point under the mouse, until the mouse is off the map" {
  tab = open_with_a_patch()
  tab.click("Zoom in")
  tab.point_at(css("#map"), 100.0, 100.0)
  grabbed = shown_readout(tab)
  tab.pointer_down()
  tab.point_at(css("#map"), 200.0, 150.0)
  expect shown_readout(tab) == grabbed and is_read_near(tab, 1.938, 2462.0)
  tab.point_at(css("#map"), -40.0, 150.0)
  expect shown_readout(tab) == "2.400 m/s, 2000°/s: Heads"
  tab.pointer_up()
  expect shown_settings(tab) == "2.400 2000"
}

test "a press that slips, even off the map, aims at what the readout showed or not at all" {
  set_time_limit(2m)
  tab = open_game()
  var clicks = 0
  for slip in 1..=8 {
    aimed = shown_settings(tab)
    tab.point_at(css("#map"), 1.0, F64(20 * slip))
    tab.pointer_down()
    tab.point_at(css("#map"), F64(1 - slip), F64(20 * slip))
    read_out = read_settings(tab)
    tab.pointer_up()
    if shown_settings(tab) != aimed {
      expect (slip, shown_settings(tab)) == (slip, read_out)
      clicks += 1
    }
  }

  expect clicks == 4
}

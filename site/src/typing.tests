// What becomes of a setting that's typed. The rule is in aiming.stet.
import test_tabs { BrowserTab, css, wait }
import ./helpers {
  Presser, aim_at, click_in_place, map_point, met_challenges, open_game, open_on_phone, point_to,
  press, press_along, read_settings, saved_throws, shown_button, shown_handful, shown_readout,
  shown_settings, shown_streak, shown_tally, shown_verdict, speed_field, speed_slider, speed_ticks,
  spin_field, spin_slider, tap_at, toss_button, toss_quickly,
}
import ./launch { speed_text }

with test_tabs

fn slider_setting(tab: BrowserTab, slider: Str) -> Int {
  tab.value(slider).to_int() else panic("a slider holds a number")
}

fn tap_toss_and_skip(tab: BrowserTab) {
  for target in [toss_button, "Skip to the end"] { tab.tap(target) }
}

// A finger on a slider leaves the focus in the field.
test "a finger on the slider replaces a typed speed, in the field and in the toss" {
  set_time_limit(2m)
  tab = open_on_phone(390, 800)
  toss_quickly(tab)
  tab.type(speed_field, "1.2")
  press_along(tab, :finger, speed_slider, 0.3, 0.53)
  speed = slider_setting(tab, speed_slider)
  expect 2450 <= speed <= 2600
  expect shown_settings(tab) == "{speed_text(speed)} 2000"
  expect shown_readout(tab) == "{speed_text(speed)} m/s, 2000°/s: Heads"

  tap_toss_and_skip(tab)
  expect saved_throws(tab) == ["felt 2400 2000 heads", "felt {speed} 2000 heads"]
  expect shown_tally(tab).starts_with("Heads 2, Tails 0, Edge 0") and shown_streak(tab) == "1/3"
}

test "a finger on the spin's slider replaces a typed spin, and keeps a typed speed" {
  set_time_limit(2m)
  tab = open_on_phone(390, 800)
  toss_quickly(tab)
  tab.type(spin_field, "1000")
  press_along(tab, :finger, spin_slider, 0.4, 0.65)
  first = slider_setting(tab, spin_slider)
  expect first > 2000 and shown_settings(tab) == "2.400 {first}"

  tab.type(speed_field, "1.2")
  press_along(tab, :finger, spin_slider, 0.65, 0.9)
  second = slider_setting(tab, spin_slider)
  tap_toss_and_skip(tab)
  expect second > first and saved_throws(tab)[1] == "felt 1200 {second} heads"
}

test "a click on a zoomed map aims at what the readout showed, though a speed was typed" {
  tab = open_game()
  toss_quickly(tab)
  tab.click("Zoom in")
  tab.type(speed_field, "3.5")
  tab.hover(css("#map"))
  expect shown_readout(tab) == "2.400 m/s, 2000°/s: Heads"
  click_in_place(tab)
  expect shown_settings(tab) == "2.400 2000"
}

test "a click on the slider's track sets the same speed, whether or not a typed one was entered" {
  tab = open_game()
  toss_quickly(tab)
  tab.type(speed_field, "1.2")
  if each(true, false) { tab.press("enter") }
  press_along(tab, :mouse, speed_slider, 0.8, 0.8)
  expect shown_settings(tab) == "3.395 2000"
}

test "a tap on the dot, or straight above it, replaces a typed speed, and a tap on Toss doesn't" {
  set_time_limit(2m)
  tab = open_on_phone(390, 800)
  toss_quickly(tab)
  (x, y) = map_point(tab, 2400, 2000)
  for (height, settings) in [(y, "2.400 2000"), (y - 60.0, "2.400 "), (y, "2.400 2000")] {
    tab.type(speed_field, "1.2")
    tap_at(tab, css("#map"), x, height)
    expect shown_settings(tab).starts_with(settings) and read_settings(tab) == shown_settings(tab)
  }

  tab.type(speed_field, "1.2")
  tap_toss_and_skip(tab)
  expect saved_throws(tab)[1] == "felt 1200 2000 heads"
  expect shown_verdict(tab)[0] == "Tails" and shown_streak(tab) == "0/3"
}

// What a gesture should do to a setting that was typed before it.
type Effect = replaces | adds_one | keeps

// Each slider's thumb starts at its middle, and so does the map's dot.
table Gesture   | target: Str     | from: F64 | to: F64 | on_speed: Effect | on_spin: Effect {
  speed_track   | speed_slider    | 0.8       | 0.8     | :replaces        | :keeps
  speed_thumb   | speed_slider    | 0.5       | 0.5     | :replaces        | :keeps
  speed_drag    | speed_slider    | 0.5       | 0.2     | :replaces        | :keeps
  spin_track    | spin_slider     | 0.8       | 0.8     | :keeps           | :replaces
  spin_drag     | spin_slider     | 0.5       | 0.2     | :keeps           | :replaces
  speed_up      | "Speed up"      | 0.5       | 0.5     | :adds_one        | :keeps
  spin_up       | "Spin up"       | 0.5       | 0.5     | :keeps           | :adds_one
  dot           | css("#map")     | 0.5       | 0.5     | :replaces        | :replaces
  open_map      | css("#map")     | 0.3       | 0.3     | :replaces        | :replaces
  map_drag      | css("#map")     | 0.3       | 0.6     | :keeps           | :keeps
  tray_coin     | css("#coin-14") | 0.5       | 0.5     | :replaces        | :replaces
  given_up_coin | css("#coin-14") | 0.5       | 3.5     | :keeps           | :keeps
  medal         | css(".won")     | 0.5       | 0.5     | :replaces        | :replaces
  call          | "Call edge"     | 0.5       | 0.5     | :keeps           | :keeps
}

// Puts a tray on the stage, and zooms in on the aim, which is the middle of both settings.
fn set_the_scene(tab: BrowserTab) {
  aim_at(tab, 2400, 2400)
  tab.click("Steady")
  for key in ["f", "x", "z"] { tab.press(key) }
}

fn slider_settings(tab: BrowserTab) -> (Int, Int) {
  (slider_setting(tab, speed_slider), slider_setting(tab, spin_slider))
}

// What a gesture chooses is learned by making it with nothing typed.
test "whatever follows typing, each setting is the last one chosen, and is shown and thrown" {
  set_time_limit(2m)
  presser = each(Presser.mouse, Presser.finger)
  gesture = Gesture.all[each(0..Gesture.all.size)]
  tab = if presser == :finger { open_on_phone(390, 800) } else { open_game() }
  for (speed, spin) in [(2319, 2000), (2400, 2400)] {
    aim_at(tab, speed, spin)
    for _ in 0..2 { tab.press("f") }
  }

  set_the_scene(tab)
  press_along(tab, presser, gesture.target, gesture.from, gesture.to)
  untyped = slider_settings(tab)

  for field in [speed_field, spin_field] {
    set_the_scene(tab)
    tab.type(field, if field == speed_field { "3.500" } else { "3500" })
    press_along(tab, presser, gesture.target, gesture.from, gesture.to)
    (speed, spin) = match (field == speed_field, gesture.on_speed, gesture.on_spin) {
      (true, :keeps, _) => (3500, untyped.1)
      (true, :adds_one, _) => (3501, untyped.1)
      (false, _, :keeps) => (untyped.0, 3500)
      (false, _, :adds_one) => (untyped.0, 3501)
      else => untyped
    }

    expect (gesture, shown_settings(tab)) == (gesture, "{speed_text(speed)} {spin}")

    earlier = saved_throws(tab).size
    press(tab, presser, toss_button)
    if tab.is_visible("Skip to the end") { tab.press("f") }
    expect saved_throws(tab)[earlier].starts_with("felt {speed} {spin} ")
    expect slider_settings(tab) == (speed, spin)
    expect read_settings(tab) == "{speed_text(speed)} {spin}"
  }
}

// Entering what was typed would land the coin, and its new dot would draw the click to itself.
test "a click aims at what the readout showed, though a speed was typed in midair" {
  tab = open_game()
  tab.click("Toss")
  tab.type(speed_field, "3.5")
  point_to(tab, 2420, 2000)
  read_out = read_settings(tab)
  click_in_place(tab)
  expect shown_settings(tab) == read_out and read_out != "2.400 2000"
  expect saved_throws(tab) == ["felt 2400 2000 heads"]
}

type Exit = enter | tab_key | click | tap | click_given_up

test "a typed setting is entered by Enter or by leaving its field, and no sooner" {
  set_time_limit(2m)
  tab = open_game()
  for i, exit in Exit.all {
    earlier = shown_readout(tab)
    tab.type(spin_field, "{3000 + i}")
    tab.click(spin_field)
    wait(100ms)
    expect (exit, shown_readout(tab)) == (exit, earlier)
    match exit {
      :enter => tab.press("shift+enter")
      :tab_key => tab.press("tab")
      :click => tab.click(css("h1"))
      :tap => tab.tap(speed_field)
      :click_given_up => press_along(tab, :mouse, "Zoom in", 0.5, 1.5)
    }

    wait(100ms)
    expect (exit, shown_readout(tab)) == (exit, "2.400 m/s, {3000 + i}°/s")
  }
}

test "zooming in after typing centers the map on what was typed" {
  tab = open_game()
  tab.type(speed_field, "2.9")
  tab.click("Zoom in")
  expect speed_ticks(tab) == "2.5 3 3.5"
}

test "after typing and a drag of the map, a click still aims at what the readout shows" {
  tab = open_game()
  tab.click("Zoom in")
  tab.type(speed_field, "3.5")
  press_along(tab, :mouse, css("#map"), 0.3, 0.6)
  wait(100ms)
  read_out = read_settings(tab)
  expect shown_settings(tab) == "3.500 2000" and read_out != "3.500 2000"
  click_in_place(tab)
  expect shown_settings(tab) == read_out
}

test "text that isn't a number is replaced without a warning by a later choice" {
  tab = open_game()
  warning = "Speed has to be a number, so it's still 2.400 m/s."
  tab.type(speed_field, "fast")
  press(tab, :mouse, speed_slider)
  expect shown_settings(tab) == "2.400 2000" and not tab.is_visible(warning)
  tab.type(speed_field, "fast")
  toss_quickly(tab)
  expect saved_throws(tab) == ["felt 2400 2000 heads"] and tab.is_visible(warning)
}

test "a typed speed becomes the nearest one that's allowed" {
  tab = open_game()
  for (typed, kept) in [
    ("1.005", "1.005"), (" 3,25 ", "3.250"), ("2.0006", "2.001"), ("99", "4.000"),
    ("1e308", "4.000"), ("-1", "0.800"),
  ] {
    tab.type(speed_field, typed)
    tab.press("enter")
    expect shown_settings(tab) == "{kept} 2000"
  }

  tab.click("Speed down")
  expect shown_settings(tab) == "0.800 2000"
}

test "a spin can be typed with a comma after its thousands" {
  tab = open_game()
  tab.type(spin_field, "2,500")
  tab.press("enter")
  expect shown_settings(tab) == "2.400 2500"
}

test "text that isn't a number leaves the setting as it was, and the page says so" {
  tab = open_game()
  tab.type(spin_field, each("", "fast"))
  tab.press("enter")
  expect shown_settings(tab) == "2.400 2000"
  expect tab.is_visible("Spin has to be a number, so it's still 2000 °/s.")
}

test "skipping to the end after typing a speed lands the coin, and keeps that speed for later" {
  set_time_limit(2m)
  tab = open_game()
  tab.click("Toss")
  wait(300ms)
  tab.type(speed_field, "1.2")
  tab.click("Skip to the end")
  wait(5s)
  expect shown_tally(tab) == "Heads 1, Tails 0, Edge 0, 4.9% charted"
  expect shown_streak(tab) == "1/3"
  expect shown_settings(tab) == "1.200 2000" and shown_button(tab) == "Toss"
}

test "with no coin in the air, one click throws a speed that has just been typed" {
  set_time_limit(2m)
  tab = open_game()
  tab.type(speed_field, "1.2")
  tab.click("Toss")
  wait(5s)
  expect shown_settings(tab) == "1.200 2000" and shown_verdict(tab)[0] == "Tails"
  expect shown_tally(tab) == "Heads 0, Tails 1, Edge 0, 0.0% charted"
}

test "a setting that's typed before a click or a tap is for the next toss that's asked for" {
  set_time_limit(2m)
  presser = each(Presser.mouse, Presser.finger)
  tab = open_game()
  for (field, typed, label_after) in [
    (speed_field, "1.2", "Skip to the end"),
    (spin_field, "900", "Toss"),
    (spin_field, "1000", "Skip to the end"),
    (speed_field, "1.6", "Toss"),
  ] {
    tab.type(field, typed)
    press(tab, presser, toss_button)
    expect (typed, shown_button(tab)) == (typed, label_after)
  }

  expect saved_throws(tab) == ["felt 1200 2000 heads", "felt 1200 1000 heads"]
  expect shown_settings(tab) == "1.600 1000"
}

test "a handful is thrown at a speed and a spin that have both just been typed" {
  set_time_limit(2m)
  tab = open_game()
  for label in ["Steady", "Call edge"] { tab.click(label) }
  tab.type(speed_field, "1.35")
  tab.type(spin_field, "872")
  tab.click("Toss a handful")
  expect shown_settings(tab) == "1.350 872"
  expect shown_handful(tab)
    == "121 coins, Heads 59, Tails 0, Edge 62, 62 matched your call of edge. That wins “Find a safe edge”!"
  expect met_challenges(tab) == ["Find a safe edge"]
  expect saved_throws(tab) == ["felt 1350 872 edge steady"]
}

test "a step after text that isn't a number warns of it, and goes on from the old setting" {
  tab = open_game()
  tab.type(speed_field, "fast")
  tab.click("Speed up")
  expect tab.is_visible("Speed has to be a number, so it's still 2.400 m/s.")
  expect shown_settings(tab) == "2.401 2000"
}

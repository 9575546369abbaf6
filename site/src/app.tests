import test_tabs { BrowserTab, css, role }
import ./helpers {
  aim_at, are_apart, open_game, shown_button, shown_tally, shown_verdict, speed_slider, toss_at,
  toss_button, toss_handful,
}

with test_tabs

test "a toss can be called and made from the keyboard" {
  tab = open_game()
  for key in ["t", "f", "f"] { tab.press(key) }
  expect shown_verdict(tab) == ["Heads", "You called tails. Call heads and toss it again."]

  tab.press_in(speed_slider, "right")
  for key in ["h", "f", "f", "z"] { tab.press(key) }
  expect shown_tally(tab) == "Heads 2, Tails 0, Edge 0, 4.9% charted"
  expect not tab.is_disabled("Zoom out")
}

test "holding F down makes one toss, and doesn't skip it" {
  tab = open_game()
  tab.key_down("f")
  for _ in 0..9 { tab.key_repeat("f") }
  tab.key_up("f")
  expect shown_tally(tab) == "Heads 0, Tails 0, Edge 0, 0.0% charted"
  expect shown_button(tab) == "Skip to the end"
}

test "no key tosses or lands the coin by being held" {
  set_time_limit(2m)
  is_in_the_air = each(false, true)
  tab = open_game()
  for key in keyboard.commands.map(command => "{command.keys}") + ["enter", "space"] {
    tab.focus(toss_button)
    if tab.is_visible("Skip to the end") != is_in_the_air { tab.click(toss_button) }
    tab.key_down(key)
    once_pressed = tab.texts(css(".toss, .key li"))
    for _ in 0..2 { tab.key_repeat(key) }
    expect (key, tab.texts(css(".toss, .key li"))) == (key, once_pressed)
    tab.key_up(key)
  }
}

test "the help opens and closes, and no key tosses the coin behind it" {
  tab = open_game()
  tab.click("How it works")
  expect tab.has_text(role(:dialog), "Nothing here is random.")
  expect tab.has_text(role(:dialog), "That's why real tosses look random.")
  expect tab.has_text(role(:dialog), "The readout above it gives the settings")
  tab.press("f")
  tab.click("Close")
  expect tab.count(role(:dialog)) == 0 and shown_button(tab) == "Toss"
}

test "the page fits a phone and a tablet" {
  tab = open_game()
  toss_at(tab, 2319, "Call heads")
  for width in [340, 800, 920] {
    tab.resize(width, 800)
    expect not tab.overflows_horizontally(css("html"))
    expect tab.bounding_box(css("#map")).width > 240.0
  }
}

// This handful wins a challenge, so it has a long verdict.
test "a tray has room at any width, overlaps nothing, and moves no control" {
  set_time_limit(2m)
  tab = open_game()
  aim_at(tab, 1350, 872)
  tab.click("Call edge")
  for width in [340, 390, 560, 920, 1280] {
    tab.resize(width, 800)
    tab.click("Exact")
    stage = tab.bounding_box(css(".stage"))
    toss_handful(tab, "Steady")
    expect tab.bounding_box(css(".stage")).height == stage.height
    expect not tab.overflows_horizontally(css("html"))
    expect (width, tab.bounding_box(css("#coin-60")).width > 19.0) == (width, true)
    expect are_apart(tab, ".tray", ".verdict") and are_apart(tab, ".tray", ".stage-buttons")
    expect are_apart(tab, ".verdict", ".stage-buttons")
  }
}

test "the whole page fits 1280 by 800, with a tray on the stage" {
  tab = open_game()
  tab.resize(1280, 800)
  toss_handful(tab, "Wild")
  expect tab.bounding_box(css("main")).height <= 800.0
}

test "random use doesn't break the page" {
  set_time_limit(2m)
  open_game().run_random_steps(60)
}

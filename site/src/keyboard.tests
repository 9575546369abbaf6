import test_tabs { css }
import ./helpers { open_game, shown_button, shown_tally, shown_verdict, speed_slider, toss_button }

with test_tabs

test "a toss can be called and made from the keyboard" {
  tab = open_game()
  for key in ["t", "f", "f"] { tab.press(key) }
  expect shown_verdict(tab) == ["Heads", "You called tails. Call heads and toss it again."]

  tab.press_in(speed_slider, "right")
  for key in ["h", "f", "f", "z"] { tab.press(key) }
  expect shown_tally(tab) == "Heads 2, Tails 0, Edge 0, 4.9% charted"
  expect not tab.is_disabled("Zoom out")
}

test "holding F down makes one toss, and doesn't skip it" {
  tab = open_game()
  tab.key_down("f")
  for _ in 0..9 { tab.key_repeat("f") }
  tab.key_up("f")
  expect shown_tally(tab) == "Heads 0, Tails 0, Edge 0, 0.0% charted"
  expect shown_button(tab) == "Skip to the end"
}

test "no key tosses or lands the coin by being held" {
  set_time_limit(2m)
  is_in_the_air = each(false, true)
  tab = open_game()
  for key in commands.map(command => "{command.keys}") + ["enter", "space"] {
    tab.focus(toss_button)
    if tab.is_visible("Skip to the end") != is_in_the_air { tab.click(toss_button) }
    tab.key_down(key)
    once_pressed = tab.texts(css(".toss, .key li"))
    for _ in 0..2 { tab.key_repeat(key) }
    expect (key, tab.texts(css(".toss, .key li"))) == (key, once_pressed)
    tab.key_up(key)
  }
}

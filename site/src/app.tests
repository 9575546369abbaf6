import test_tabs { css, role }
import ./helpers { open_game, shown_button }

with test_tabs

test "the help opens and closes, and no key tosses the coin behind it" {
  tab = open_game()
  tab.click("How it works")
  expect tab.has_text(role(:dialog), "Nothing here is random.")
  expect tab.has_text(role(:dialog), "That's why real tosses look random.")
  expect tab.has_text(role(:dialog), "The readout above it gives the settings")
  tab.press("f")
  tab.click("Close")
  expect tab.count(role(:dialog)) == 0 and shown_button(tab) == "Toss"
}

test "random use doesn't break the page" {
  set_time_limit(2m)
  open_game().run_random_steps(60)
}

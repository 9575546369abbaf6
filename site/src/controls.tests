import test_tabs
import ./helpers { open_game, shown_settings }

with test_tabs

test "the buttons move a setting by one step" {
  tab = open_game()
  tab.click("Speed up")
  tab.click("Spin down")
  expect shown_settings(tab) == "2.401 1999"
}

test "a typed speed becomes the nearest one that's allowed" {
  tab = open_game()
  for (typed, kept) in [
    ("1.005", "1.005"), (" 3,25 ", "3.250"), ("2.0006", "2.001"), ("99", "4.000"),
    ("1e308", "4.000"), ("-1", "0.800"),
  ] {
    tab.type("Speed in m/s", typed)
    tab.press("enter")
    expect shown_settings(tab) == "{kept} 2000"
  }

  tab.click("Speed down")
  expect shown_settings(tab) == "0.800 2000"
}

test "a spin can be typed with a comma after its thousands" {
  tab = open_game()
  tab.type("Spin in °/s", "2,500")
  tab.press("enter")
  expect shown_settings(tab) == "2.400 2500"
}

test "text that isn't a number leaves the setting as it was, and the page says so" {
  tab = open_game()
  tab.type("Spin in °/s", each("", "fast"))
  tab.press("enter")
  expect shown_settings(tab) == "2.400 2000"
  expect tab.is_visible("Spin has to be a number, so it's still 2000 °/s.")
}

import test_tabs { becomes_true, css, wait }
import ./helpers { open_game, shown_settings, shown_tally, shown_verdict }

with test_tabs

test "the buttons move a setting by one step" {
  tab = open_game()
  tab.click("Speed up")
  tab.click("Spin down")
  expect shown_settings(tab) == "2.401 1999"
}

test "a typed speed becomes the nearest one that's allowed" {
  tab = open_game()
  for (typed, kept) in [
    ("1.005", "1.005"), (" 3,25 ", "3.250"), ("2.0006", "2.001"), ("99", "4.000"),
    ("1e308", "4.000"), ("-1", "0.800"),
  ] {
    tab.type("Speed in m/s", typed)
    tab.press("enter")
    expect shown_settings(tab) == "{kept} 2000"
  }

  tab.click("Speed down")
  expect shown_settings(tab) == "0.800 2000"
}

test "a spin can be typed with a comma after its thousands" {
  tab = open_game()
  tab.type("Spin in °/s", "2,500")
  tab.press("enter")
  expect shown_settings(tab) == "2.400 2500"
}

test "text that isn't a number leaves the setting as it was, and the page says so" {
  tab = open_game()
  tab.type("Spin in °/s", each("", "fast"))
  tab.press("enter")
  expect shown_settings(tab) == "2.400 2000"
  expect tab.is_visible("Spin has to be a number, so it's still 2000 °/s.")
}

test "skipping to the end after typing a speed lands the coin, and keeps that speed for later" {
  set_time_limit(2m)
  tab = open_game()
  tab.click("Toss")
  wait(300ms)
  tab.type("Speed in m/s", "1.2")
  tab.click("Skip to the end")
  wait(5s)
  expect shown_tally(tab) == "Heads 1, Tails 0, Edge 0, 4.9% charted"
  expect tab.texts(css(".badge"))[0] == "1/3"
  expect shown_settings(tab) == "1.200 2000" and tab.texts(css(".toss")) == ["Toss"]
}

test "a skip that's held until the coin has landed throws nothing, and the next click throws" {
  set_time_limit(2m)
  tab = open_game()
  tab.click("Toss")
  tab.hover("Skip to the end")
  tab.pointer_down()
  expect becomes_true(5s, () => tab.is_visible("Toss it again"))
  tab.pointer_up()
  expect shown_verdict(tab) == ["Heads", "Called it! You charted 4.9% of the map."]
  wait(5s)
  expect shown_tally(tab) == "Heads 1, Tails 0, Edge 0, 4.9% charted"
  tab.click("Toss it again")
  expect tab.texts(css(".toss")) == ["Skip to the end"]
}

test "with no coin in the air, one click throws a speed that has just been typed" {
  set_time_limit(2m)
  tab = open_game()
  tab.type("Speed in m/s", "1.2")
  tab.click("Toss")
  wait(5s)
  expect shown_settings(tab) == "1.200 2000" and shown_verdict(tab)[0] == "Tails"
  expect shown_tally(tab) == "Heads 0, Tails 1, Edge 0, 0.0% charted"
}

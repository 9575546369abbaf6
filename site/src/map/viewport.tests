import test_tabs { css }
import ../helpers { open_game, shown_settings, speed_slider, speed_ticks, zoom_right_in }

with test_tabs

test "the buttons zoom in on the aim, where an arrow key moves it by one step" {
  tab = open_game()
  tab.press_in(css("#map"), "up")
  expect shown_settings(tab) == "2.400 2032"
  zoom_right_in(tab)
  expect speed_ticks(tab) == "2.38 2.39 2.4 2.41 2.42"
  expect tab.texts(css(".spin-axis .tick")) == ["2010", "2020", "2030", "2040", "2050"]
  tab.press_in(css("#map"), "left")
  expect shown_settings(tab) == "2.399 2032"
}

test "the view follows an aim that leaves it" {
  tab = open_game()
  zoom_right_in(tab)
  tab.type(speed_slider, "800")
  expect speed_ticks(tab) == "0.8 0.81 0.82 0.83 0.84"
}

import test_tabs { css, wait }
import ../helpers { map_shows, open_game, toss_at }

with test_tabs

test "each toss adds a dot of its color to its own surface's map" {
  set_time_limit(2m)
  tab = open_game()
  for speed in [1200, 1600, 2600, 2319] { toss_at(tab, speed, "No call") }
  expect [1200, 1600, 2319, 3300].map(speed => map_shows(tab, speed, 2000))
    == ["tails", "heads", "edge", "blank"]
  expect tab.texts(css(".key li")) == ["Heads 2", "Tails 1", "Edge 1"]
  tab.click("Wood")
  expect map_shows(tab, 1200, 2000) == "blank"
  expect tab.texts(css(".key li")) == ["Heads 0", "Tails 0", "Edge 0"]
}

test "the dot doesn't give the result away while the coin is in the air" {
  set_time_limit(2m)
  tab = open_game()
  tab.click("Toss")
  wait(1s)
  expect map_shows(tab, 2400, 2000) == "blank"
  wait(2s)
  expect map_shows(tab, 2400, 2000) == "heads"
}

import test_tabs { css, wait }
import ../helpers { map_point, map_shows, open_game, toss_at }

with test_tabs

test "each toss adds a dot of its color to its own surface's map" {
  set_time_limit(2m)
  tab = open_game()
  for speed in [1200, 1600, 2600, 2319] { toss_at(tab, speed, "No call") }
  expect [1200, 1600, 2319, 3300].map(speed => map_shows(tab, speed, 2000))
    == ["tails", "heads", "edge", "blank"]
  expect tab.texts(css(".key li")) == ["Heads 2", "Tails 1", "Edge 1"]
  tab.click("Wood")
  expect map_shows(tab, 1200, 2000) == "blank"
  expect tab.texts(css(".key li")) == ["Heads 0", "Tails 0", "Edge 0"]
}

test "the dot doesn't give the result away while the coin is in the air" {
  set_time_limit(2m)
  tab = open_game()
  tab.click("Toss")
  wait(1s)
  expect map_shows(tab, 2400, 2000) == "blank"
  wait(2s)
  expect map_shows(tab, 2400, 2000) == "heads"
}

test "the crosshair and the ticks are where their settings are" {
  tab = open_game()
  tab.type(css("input[aria-label=Speed]"), "3500")
  (x, y) = map_point(tab, 3500, 2000)
  expect tab.color_at(css("#map"), x + 15.0, y).g > 200

  map = tab.bounding_box(css("#map"))
  speed_tick = tab.bounding_box(css(".speed-axis .tick", text: "3.5"))
  spin_tick = tab.bounding_box(css(".spin-axis .tick", text: "2000"))
  expect (speed_tick.x + speed_tick.width / 2.0).is_near(map.x + x, 1.0)
  expect (spin_tick.y + spin_tick.height / 2.0).is_near(map.y + y, 1.0)
}

import test_tabs { BrowserTab, css, wait }
import ../helpers {
  map_point, map_shows, open_game, speed_slider, start_over, toss_at, toss_handful,
}
import ../launch { Launch }
import ../toss { outcome }

with test_tabs

test "each toss adds a dot of its color to its own surface's map" {
  set_time_limit(2m)
  tab = open_game()
  for speed in [1200, 1600, 2600, 2319] { toss_at(tab, speed, "No call") }
  expect [1200, 1600, 2319, 3300].map(speed => map_shows(tab, speed, 2000))
    == ["tails", "heads", "edge", "blank"]
  expect tab.texts(css(".key li")) == ["Heads 2", "Tails 1", "Edge 1"]
  tab.click("Wood")
  expect map_shows(tab, 1200, 2000) == "blank"
  expect tab.texts(css(".key li")) == ["Heads 0", "Tails 0", "Edge 0"]
}

test "the dot doesn't give the result away while the coin is in the air" {
  set_time_limit(2m)
  tab = open_game()
  tab.click("Toss")
  wait(1s)
  expect map_shows(tab, 2400, 2000) == "blank"
  wait(2s)
  expect map_shows(tab, 2400, 2000) == "heads"
}

test "the crosshair and the ticks are where their settings are" {
  tab = open_game()
  tab.type(speed_slider, "3500")
  (x, y) = map_point(tab, 3500, 2000)
  expect tab.color_at(css("#map"), x + 15.0, y).g > 200

  map = tab.bounding_box(css("#map"))
  speed_tick = tab.bounding_box(css(".speed-axis .tick", text: "3.5"))
  spin_tick = tab.bounding_box(css(".spin-axis .tick", text: "2000"))
  expect (speed_tick.x + speed_tick.width / 2.0).is_near(map.x + x, 1.0)
  expect (spin_tick.y + spin_tick.height / 2.0).is_near(map.y + y, 1.0)
}

// The brightest green within a pixel of a vertical line, which may fall between two.
fn brightness_near(tab: BrowserTab, speed: Int, spin: Int) -> Int {
  (x, y) = map_point(tab, speed, spin)
  [-1.0, 0.0, 1.0].map(off => Int(tab.color_at(css("#map"), x + off, y).g)).max() else 0
}

test "a hand's reach is outlined beforehand, with no result in it" {
  set_time_limit(2m)
  tab = open_game()
  expect brightness_near(tab, 2100, 2210) < 50
  tab.click("Wild")
  expect [2100, 2700].all(speed => brightness_near(tab, speed, 2210) > 150)
  for speed in 2160..=2640 by 120 { expect map_shows(tab, speed, 2240) == "blank" }
  tab.click("Exact")
  expect brightness_near(tab, 2100, 2210) < 50
}

test "each coin is marked in its color until the tray goes, and a faint outline stays" {
  set_time_limit(2m)
  tab = open_game()
  toss_handful(tab, "Wild")
  for speed in 2100..=2700 by 60 {
    for spin in [1700, 2000, 2240] {
      expect map_shows(tab, speed, spin) == outcome(:felt, Launch { speed, spin }).name
    }
  }

  tab.click("Exact")
  for _ in 0..2 {
    expect map_shows(tab, 2220, 2240) == "blank"
    expect [2100, 2700].all(speed => 50 < brightness_near(tab, speed, 2210) < 120)
    tab.click("Wood")
    expect brightness_near(tab, 2100, 2210) < 50
    tab.reload()
  }

  start_over(tab)
  expect brightness_near(tab, 2100, 2210) < 50
}

import test_tabs { css, wait }
import ../helpers { map_shows, open_game, toss_at }

with test_tabs

test "a right call uncovers a round patch of true stripes, on its own surface" {
  tab = open_game()
  toss_at(tab, 2500, "Call heads")
  wait(1s)
  along_the_middle = [2070, 2150, 2650, 2860, 2930].map(speed => map_shows(tab, speed, 2000))
  expect along_the_middle == ["blank", "tails", "heads", "tails", "blank"]
  expect map_shows(tab, 2500, 2300) == "tails" and map_shows(tab, 2830, 2330) == "blank"
  expect tab.texts(css(".charted")) == ["4.9% charted"]

  tab.click("Stone")
  wait(100ms)
  expect map_shows(tab, 2150, 2000) == "blank"
  expect tab.texts(css(".charted, .sample-count")) == ["0.0% charted", "0 simulated tosses"]
}

test "a wrong call uncovers nothing" {
  tab = open_game()
  toss_at(tab, 2500, "Call tails")
  wait(1s)
  expect map_shows(tab, 2650, 2000) == "blank"
}

test "showing the samples dims a stripe between them" {
  tab = open_game()
  toss_at(tab, 2500, "Call heads")
  wait(1s)
  expect map_shows(tab, 2672, 1872) == "heads"
  tab.click("Show samples")
  wait(100ms)
  (x, y) = helpers.map_point(tab, 2672, 1872)
  expect 50 < tab.color_at(css("#map"), x, y).r < 80
}

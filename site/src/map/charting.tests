import test_tabs { css, wait }
import ../helpers {
  click_in_place, map_pixel, map_point, map_shows, open_game, shown_settings, speed_slider, toss_at,
  toss_quickly, zoom_right_in,
}
import ../launch { Launch }
import ../patch { Patch }
import ./region { Region }

with test_tabs

test "a right call uncovers a round patch of true stripes, on its own surface" {
  set_time_limit(2m)
  tab = open_game()
  toss_at(tab, 2500, "Call heads")
  wait(1s)
  along_the_middle = [2070, 2150, 2650, 2860, 2930].map(speed => map_shows(tab, speed, 2000))
  expect along_the_middle == ["blank", "tails", "heads", "tails", "blank"]
  expect map_shows(tab, 2500, 2300) == "tails" and map_shows(tab, 2830, 2330) == "blank"
  expect tab.texts(css(".charted")) == ["4.9% charted"]

  tab.click("Stone")
  wait(100ms)
  expect map_shows(tab, 2150, 2000) == "blank"
  expect tab.texts(css(".charted, .sample-count")) == ["0.0% charted", "0 simulated tosses"]
}

test "a wrong call uncovers nothing" {
  set_time_limit(2m)
  tab = open_game()
  toss_at(tab, 2500, "Call tails")
  wait(1s)
  expect map_shows(tab, 2650, 2000) == "blank"
}

test "showing the samples dims a stripe between them" {
  set_time_limit(2m)
  tab = open_game()
  toss_at(tab, 2500, "Call heads")
  wait(1s)
  expect map_shows(tab, 2672, 1872) == "heads"
  tab.click("Show samples")
  wait(100ms)
  (x, y) = map_point(tab, 2672, 1872)
  expect 50 < tab.color_at(css("#map"), x, y).r < 80
}

test "the count of simulated tosses is that of a finished survey" {
  set_time_limit(2m)
  tab = open_game()
  toss_at(tab, 2500, "Call heads")
  wait(1s)

  var direct = Surveyor()
  whole_map = Request {
    surface: :felt,
    patches: [Patch { center: Launch { speed: 2500, spin: 2000 }, radius: 400 }],
    region: Region { left: 799.5, bottom: 799.5, side: 3201.0 },
    shows_samples: false,
  }

  while not direct.take_turn(whole_map).is_done {}
  count = direct.take_turn(whole_map).sample_count
  expect tab.texts(css(".sample-count")) == ["{count.with_commas()} simulated tosses"]
}

// This sliver is one setting wide, so a picture that's half a square out of place would miss it.
test "zoomed right in, a click anywhere on a white square lands the coin on its edge" {
  set_time_limit(2m)
  tab = open_game()
  toss_at(tab, 2290, "Call heads")
  zoom_right_in(tab)
  wait(1s)

  middle = tab.bounding_box(css("#map")).width / 2.0
  square = middle / 25.0
  x = middle - 12.0 * square
  expect [-0.7, 0.7].map(it => map_pixel(tab, x + it * square, middle)) == ["heads", "heads"]
  for off_center in [-0.3 * square, 0.3 * square] {
    expect map_pixel(tab, x + off_center, middle + off_center) == "edge"
    tab.point_at(css("#map"), x + off_center, middle + off_center)
    click_in_place(tab)
    expect shown_settings(tab) == "2.278 2000"
  }

  toss_quickly(tab)
  expect tab.texts(css(".verdict strong, .won")) == ["Edge", "Felt"]
}

test "the map stops at the rim of a patch, though the samples go a little further" {
  set_time_limit(2m)
  tab = open_game()
  toss_at(tab, 2500, "Call heads")
  tab.type(speed_slider, "2900")
  zoom_right_in(tab)
  wait(1s)
  middle = tab.bounding_box(css("#map")).width / 2.0
  expect [-40.0, 40.0].map(it => map_pixel(tab, middle + it, middle)) == ["tails", "blank"]
}

import test_tabs { BrowserTab, css, wait }
import ../helpers {
  Presser, aim_at, met_challenges, open_game, press, saved_throws, shown_button, shown_hand,
  shown_settings, shown_streak, shown_tally, shown_verdict, toss_at, toss_handful, won_medals,
}
import ../launch { Launch, Surface }
import ../toss { outcome }

with test_tabs

fn coin_name(tab: BrowserTab, row: Int, column: Int) -> Text {
  tab.attribute(css("#coin-{row * 11 + column}"), "aria-label") else ""
}

test "a coin that's picked by mouse, finger or key is aimed at exactly, and isn't thrown" {
  set_time_limit(2m)
  tab = open_game()
  tab.click("Call edge")
  aim_at(tab, 2319, 2000)
  toss_handful(tab, "Steady")
  expect [(0, 0), (0, 10), (10, 0), (10, 10)].map(((row, column)) => coin_name(tab, row, column))
    == [
      "Edge at 2.314 m/s, 2005°/s", "Heads at 2.324 m/s, 2005°/s",
      "Heads at 2.314 m/s, 1995°/s", "Edge at 2.324 m/s, 1995°/s",
    ]

  presser = Presser.all[each(0..Presser.all.size)]
  coin = "Edge at 2.320 m/s, 2000°/s"
  if presser is :space | :enter {
    tab.press_in("Slow motion", "shift+tab")
    tab.press("right")
    expect tab.is_focused(coin)
  }

  press(tab, presser, coin)
  expect shown_settings(tab) == "2.320 2000" and shown_hand(tab) == "Exact"
  expect shown_button(tab) == "Toss" and tab.count(css(".tray, .won")) == 0
  expect saved_throws(tab) == ["felt 2319 2000 edge steady"]

  for _ in 0..2 { tab.press("f") }
  expect shown_verdict(tab)[0] == "Edge" and won_medals(tab) == ["Felt"]
  expect shown_tally(tab) == "Heads 0, Tails 0, Edge 1, 37.1% charted"
    and shown_streak(tab) == "0/3"
  expect not met_challenges(tab).has("Repeat a toss")
}

test "the tray shows each coin as its single toss lands, where the map has it" {
  set_time_limit(2m)
  tab = open_game()
  tab.click("Stone")
  aim_at(tab, 900, 3900)
  toss_handful(tab, "Wild")

  var letters = List<Text>()
  for spin in reverse 3600..=3960 by 60 {
    for speed in 840..=1200 by 60 {
      face = outcome(:stone, Launch { speed, spin })
      letters.push(["H", "T", ""][Int(face)])
    }
  }

  expect tab.texts(css(".tray button")) == letters
  middle = tab.bounding_box(css("#coin-60"))
  top_left = tab.bounding_box(css("[aria-label$='0.840 m/s, 3960°/s']"))
  bottom_right = tab.bounding_box(css("[aria-label$='1.200 m/s, 3600°/s']"))
  for (box, gaps) in [(top_left, -1.0), (bottom_right, 5.0)] {
    expect box.x.is_near(middle.x + gaps * middle.width, 1.0)
    expect box.y.is_near(middle.y + gaps * middle.height, 1.0)
  }
}

test "the arrows stop at the last coin of a tray that's cut short" {
  tab = open_game()
  aim_at(tab, 810, 3990)
  toss_handful(tab, "Shaky")
  tab.focus(css("#coin-60"))
  for key in ["left", "left", "up", "up", "down", "down", "enter"] { tab.press(key) }
  expect shown_settings(tab) == "0.800 3980"
}

test "picking the middle coin, or a medal, chooses Exact" {
  set_time_limit(2m)
  tab = open_game()
  toss_at(tab, 2319, "No call")
  for target in [css("#coin-60"), css(".won")] {
    toss_handful(tab, "Wild")
    tab.click(target)
    expect shown_hand(tab) == "Exact" and tab.count(css(".tray")) == 0
    expect shown_settings(tab) == "2.319 2000" and shown_button(tab) == "Toss"
  }
}

test "Home and End go to the ends of a row, and Enter picks the coin" {
  tab = open_game()
  toss_handful(tab, "Shaky")
  tab.focus(css("#coin-60"))
  for (key, coin) in [
    ("home", "Heads at 2.350 m/s, 2000°/s"),
    ("up", "Heads at 2.350 m/s, 2010°/s"),
    ("end", "Heads at 2.450 m/s, 2010°/s"),
  ] {
    tab.press(key)
    expect (key, tab.is_focused(coin)) == (key, true)
  }

  tab.press("enter")
  expect shown_settings(tab) == "2.450 2010" and shown_hand(tab) == "Exact"
  expect saved_throws(tab) == ["felt 2400 2000 heads shaky"]
}

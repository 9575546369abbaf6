import test_tabs { BrowserTab, becomes_true, css, wait }
import ./helpers {
  aim_at, choose_surface, met_challenges, open_game, save_of, shown_handful, shown_settings,
  shown_verdict, speed_field, spin_slider, start_over, store_save, toss_at, toss_handful,
  toss_quickly, won_medals,
}

with test_tabs

// The first three patches are 4.9%, 7.1% and 9.6% of the map, and the fourth is half of 12.6%.
test "the challenges are ticked off as they're met" {
  set_time_limit(2m)
  tab = open_game()
  expect met_challenges(tab).is_empty() and tab.texts(css(".badge")) == ["0/3", "0%", "0/61"]
  toss_at(tab, 2500, "Call heads")
  toss_at(tab, 1600, "Call heads")
  expect met_challenges(tab) == ["Call a toss"]
    and tab.texts(css(".badge")) == ["2/3", "11%", "0/61"]
  toss_quickly(tab)
  expect met_challenges(tab) == ["Call a toss", "Repeat a toss"]

  tab.type(spin_slider, "3400")
  toss_at(tab, 1600, "Call tails")
  expect met_challenges(tab).size == 3 and tab.texts(css(".badge")) == ["21%", "0/61"]
  tab.type(spin_slider, "2000")
  toss_at(tab, 4000, "Call tails")
  expect shown_verdict(tab)[1] == "Called it, 4 in a row! You charted 6.3% of the map."
  expect met_challenges(tab)
    == ["Call a toss", "Repeat a toss", "Call three in a row", "Chart a quarter"]
}

test "an edge wins its surface's medal once it's at rest, and the medal sets that toss up again" {
  set_time_limit(2m)
  tab = open_game()
  tab.click("Stone")
  tab.type(speed_field, "2.562")
  tab.click("Toss")
  wait(2s)
  expect met_challenges(tab).is_empty() and won_medals(tab).is_empty()
  tab.click("Skip to the end")
  expect met_challenges(tab) == ["Land it on its edge"] and won_medals(tab) == ["Stone"]
  expect shown_verdict(tab) == [
    "Edge",
    "It stands, and the stone medal is yours. You called heads. Call edge and toss it again.",
  ]

  tab.click("Felt")
  tab.click("Spin up")
  tab.click("Set up your edge on stone")
  expect shown_settings(tab) == "2.562 2000" and tab.is_visible("Stone map")
}

test "the edge's hint follows the medals, and a medal's tip gives its settings" {
  set_time_limit(2m)
  tab = open_game()
  expect tab.texts(css(".final small")) == ["Zoom in on a white sliver."]
  for (surface, speed, spin, hint) in [
    (Surface.felt, 2319, 2000, "Now try another surface."),
    (Surface.wood, 2275, 1300, "Now try another surface."),
    (Surface.stone, 3200, 3000, "All three. That wasn't luck."),
  ] {
    choose_surface(tab, surface)
    aim_at(tab, speed, spin)
    toss_quickly(tab)
    expect shown_verdict(tab)[0] == "Edge" and tab.texts(css(".final small")) == [hint]
  }

  expect tab.attribute("Set up your edge on felt", "data-tip")
    == "Set it up again: 2.319 m/s, 2000°/s"
}

fn handful_badges(tab: BrowserTab) -> List<Text> { tab.texts(css(".handful-challenges .badge")) }

test "the shake is beaten by a whole handful on stone, all as called" {
  set_time_limit(2m)
  tab = open_game()
  aim_at(tab, 1600, 2000)
  toss_handful(tab, "Shaky")
  expect shown_handful(tab)
    == "121 coins, Heads 121, Tails 0, Edge 0, 121 matched your call of heads."
  for label in ["Stone", "Call tails"] { tab.click(label) }
  aim_at(tab, 800, 800)
  tab.press("f")
  expect shown_handful(tab) == "36 coins, Heads 0, Tails 36, Edge 0, 36 matched your call of tails."

  aim_at(tab, 1419, 1597)
  for (call, remark) in [
    ("Call heads", "0 matched your call of heads."),
    ("No call", "You made no call."),
    ("Call tails", "121 matched your call of tails. That wins “Beat the shake”!"),
  ] {
    expect met_challenges(tab).is_empty()
    tab.click(call)
    tab.press("f")
    expect shown_handful(tab) == "121 coins, Heads 0, Tails 121, Edge 0, {remark}"
  }

  expect met_challenges(tab) == ["Beat the shake"]
  tab.reload()
  wait(100ms)
  expect met_challenges(tab) == ["Beat the shake"]
}

test "a fair handful wins in every window" {
  set_time_limit(2m)
  (tab, other) = (open_game(), open_game())
  aim_at(tab, 3000, 3000)
  toss_handful(tab, "Wild")
  expect shown_handful(tab)
    == "121 coins, Heads 60, Tails 59, Edge 2, 60 matched your call of heads. That wins “Make it fair”!"
  wait(100ms)
  expect met_challenges(tab) == ["Make it fair"] and met_challenges(other) == ["Make it fair"]
}

test "a safe edge shows its best count until it's won, lasts until starting over, and is no medal" {
  set_time_limit(2m)
  tab = open_game()
  aim_at(tab, 1350, 872)
  toss_handful(tab, "Steady")
  expect handful_badges(tab) == ["0/61"]
  tab.click("Call edge")
  for speed in [2319, 2400] {
    aim_at(tab, speed, 2000)
    tab.press("f")
    expect handful_badges(tab) == ["37/61"]
  }

  tab.reload()
  wait(100ms)
  expect handful_badges(tab) == ["37/61"] and met_challenges(tab).is_empty()

  aim_at(tab, 1350, 872)
  tab.click("Call edge")
  toss_handful(tab, "Steady")
  expect shown_handful(tab)
    == "121 coins, Heads 59, Tails 0, Edge 62, 62 matched your call of edge. That wins “Find a safe edge”!"
  for _ in 0..2 {
    expect met_challenges(tab) == ["Find a safe edge"] and handful_badges(tab).is_empty()
    expect won_medals(tab).is_empty()
    tab.reload()
    wait(100ms)
  }

  start_over(tab)
  expect met_challenges(tab).is_empty() and handful_badges(tab) == ["0/61"]
}

test "a hundred saved handfuls are counted while play goes on, and each of them counts" {
  set_time_limit(2m)
  handful = `{"surface":"felt","aim":{"speed":SPEED,"spin":2000},"hand":"steady","call":"edge"}`
  handfuls = List.filled_by(100, i => handful.replace("SPEED", "{2319 + (99 - i) * 10}"))
  tab = open_game()
  store_save(tab, save_of(handfuls))
  expect handful_badges(tab) == ["Counting…"]
  toss_at(tab, 1200, "Call tails")
  expect shown_verdict(tab) == ["Tails", "Called it! You charted 4.9% of the map."]
  expect becomes_true(5s, () => handful_badges(tab) == ["37/61"])
}

import test_tabs { BrowserTab, css, wait }
import ./helpers { open_game, shown_settings, shown_verdict, toss_at, toss_quickly }

with test_tabs

fn met(tab: BrowserTab) -> List<Text> { tab.texts(css(".met strong")) }

// The first three patches are 4.9%, 7.1% and 9.6% of the map, and the fourth is half of 12.6%.
test "the challenges are ticked off as they're met" {
  set_time_limit(2m)
  tab = open_game()
  expect met(tab).is_empty() and tab.texts(css(".badge")) == ["0/3", "0%"]
  toss_at(tab, 2500, "Call heads")
  toss_at(tab, 1600, "Call heads")
  expect met(tab) == ["Call a toss"] and tab.texts(css(".badge")) == ["2/3", "11%"]
  toss_quickly(tab)
  expect met(tab) == ["Call a toss", "Repeat a toss"]

  tab.type(css("input[aria-label=Spin]"), "3400")
  toss_at(tab, 1600, "Call tails")
  expect met(tab).size == 3 and tab.texts(css(".badge")) == ["21%"]
  tab.type(css("input[aria-label=Spin]"), "2000")
  toss_at(tab, 4000, "Call tails")
  expect shown_verdict(tab)[1] == "Called it, 4 in a row! You charted 6.3% of the map."
  expect met(tab) == ["Call a toss", "Repeat a toss", "Call three in a row", "Chart a quarter"]
}

test "an edge wins its surface's medal once it's at rest, and the medal sets that toss up again" {
  set_time_limit(2m)
  tab = open_game()
  tab.click("Stone")
  tab.type("Speed in m/s", "2.562")
  tab.click("Toss")
  wait(2s)
  expect met(tab).is_empty() and tab.count(css(".won")) == 0
  tab.click("Skip to the end")
  expect met(tab) == ["Land it on its edge"] and tab.texts(css(".won")) == ["Stone"]
  expect shown_verdict(tab) == [
    "Edge",
    "It stands, and the stone medal is yours. You called heads. Call edge and toss it again.",
  ]

  tab.click("Felt")
  tab.click("Spin up")
  tab.click("Set up your edge on stone")
  expect shown_settings(tab) == "2.562 2000" and tab.is_visible("Stone map")
}

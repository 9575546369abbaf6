import test_tabs { wait }
import ./helpers { open_game, shown_verdict, toss_at, toss_quickly }

with test_tabs

// A circle of radius 400 is 4.9% of the map, and one of radius 320 is 3.1%.
test "the first toss lands as it's called, and again when it's repeated" {
  set_time_limit(2m)
  tab = open_game()
  tab.click("Toss")
  wait(3s)
  expect shown_verdict(tab) == ["Heads", "Called it! You charted 4.9% of the map."]
  toss_quickly(tab)
  expect shown_verdict(tab)
    == ["Heads", "Same toss, same result. Called it, but this area is already charted."]
}

test "the advice after a wrong call works" {
  tab = open_game()
  toss_at(tab, 1200, "Call heads")
  expect shown_verdict(tab) == ["Tails", "You called heads. Call tails and toss it again."]
  toss_at(tab, 1200, "Call tails")
  expect shown_verdict(tab)
    == ["Tails", "Same toss, same result. Called it! You charted 3.2% of the map."]
}

test "the surface changes the result" {
  tab = open_game()
  toss_at(tab, 2400, "No call")
  expect shown_verdict(tab) == ["Heads", "With no call, it earns just a dot."]
  tab.click("Stone")
  expect shown_verdict(tab).is_empty()
  toss_quickly(tab)
  expect shown_verdict(tab) == ["Tails", "With no call, it earns just a dot."]
}

test "an edge is announced only once the coin is at rest, at any frame rate" {
  set_time_limit(2m)
  seconds = Toss(:felt, Launch { speed: 2319, spin: 2000 }).duration()
  tab = open_game()
  tab.set_frame_rate(each(11, 60))
  tab.click("Slow motion")
  tab.type("Speed in m/s", "2.319")
  tab.click("Toss")
  wait(Duration.from_ms((seconds * 1000.0).to_int_clamped()))
  expect shown_verdict(tab).is_empty()
  wait(400ms)
  expect shown_verdict(tab)[0] == "Edge"
}

test "a call that's changed in midair is for the next toss" {
  set_time_limit(2m)
  tab = open_game()
  tab.click("Call tails")
  tab.click("Toss")
  wait(1s)
  tab.click("Call heads")
  toss_quickly(tab)
  expect shown_verdict(tab)
    == ["Heads", "Same toss, same result. Called it! You charted 3.1% of the map."]
}

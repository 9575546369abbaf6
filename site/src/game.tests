import test_tabs { BrowserTab, css, wait }
import ./helpers {
  aim_at, click_in_place, open_game, point_to, saved_throws, shown_button, shown_hand,
  shown_handful, shown_streak, shown_tally, shown_verdict, speed_slider, spin_field, toss_at,
  toss_handful, toss_quickly,
}

with test_tabs

// A circle of radius 400 is 4.9% of the map, and one of radius 320 is 3.1%.
test "the first toss lands as it's called, and again when it's repeated" {
  set_time_limit(2m)
  tab = open_game()
  tab.click("Toss")
  wait(3s)
  expect shown_verdict(tab) == ["Heads", "Called it! You charted 4.9% of the map."]
  toss_quickly(tab)
  expect shown_verdict(tab)
    == ["Heads", "Same toss, same result. Called it, but this area is already charted."]
}

test "the advice after a wrong call works" {
  tab = open_game()
  toss_at(tab, 1200, "Call heads")
  expect shown_verdict(tab) == ["Tails", "You called heads. Call tails and toss it again."]
  toss_at(tab, 1200, "Call tails")
  expect shown_verdict(tab)
    == ["Tails", "Same toss, same result. Called it! You charted 3.2% of the map."]
}

test "the surface changes the result" {
  tab = open_game()
  toss_at(tab, 2400, "No call")
  expect shown_verdict(tab) == ["Heads", "With no call, it earns just a dot."]
  tab.click("Stone")
  expect shown_verdict(tab).is_empty()
  toss_quickly(tab)
  expect shown_verdict(tab) == ["Tails", "With no call, it earns just a dot."]
}

test "a call that's changed in midair is for the next toss" {
  set_time_limit(2m)
  tab = open_game()
  tab.click("Call tails")
  tab.click("Toss")
  wait(1s)
  tab.click("Call heads")
  toss_quickly(tab)
  expect shown_verdict(tab)
    == ["Heads", "Same toss, same result. Called it! You charted 3.1% of the map."]
}

type Change =
  | surface
  | slider
  | field
  | button
  | arrow_key
  | map_click
  | medal
  | call
  | call_key
  | hand

// From 2.4 m/s and 2000°/s on felt, with a call of heads, and with a dot and a medal to click.
fn make_change(tab: BrowserTab, change: Change) {
  match change {
    :surface => tab.click("Wood")
    :slider => tab.type(speed_slider, "2319")
    :field => {
      tab.type(spin_field, "900")
      tab.press("enter")
    }
    :button => tab.click("Spin up")
    :arrow_key => tab.press_in(css("#map"), "left")
    :map_click => {
      point_to(tab, 1200, 2000)
      click_in_place(tab)
    }
    :medal => tab.click("Set up your edge on stone")
    :call => tab.click("No call")
    :call_key => tab.press("t")
    :hand => for hand in ["Wild", "Exact"] { tab.click(hand) }
  }
}

table set_up_by(change: Change) -> Str {
  :surface   => "wood 2400 2000 heads"
  :slider    => "felt 2319 2000 heads"
  :field     => "felt 2400 900 heads"
  :button    => "felt 2400 2001 heads"
  :arrow_key => "felt 2368 2000 heads"
  :map_click => "felt 1200 2000 heads"
  :medal     => "stone 2562 2000 heads"
  :call      => "felt 2400 2000 uncalled"
  :call_key  => "felt 2400 2000 tails"
  :hand      => "felt 2400 2000 heads"
}

test "whatever is changed in midair, the coin lands once, as it was thrown and called" {
  set_time_limit(2m)
  change = Change.all[each(0..Change.all.size)]
  tab = open_game()
  tab.click("Stone")
  toss_at(tab, 2562, "Call heads")
  tab.click("Felt")
  toss_at(tab, 1200, "Call heads")
  tab.type(speed_slider, "2400")
  earlier = saved_throws(tab)
  tab.click("Toss")
  wait(300ms)
  expect saved_throws(tab) == earlier

  make_change(tab, change)
  expect shown_button(tab) == "Toss" and shown_verdict(tab).is_empty()
  wait(3s)
  expect saved_throws(tab) == earlier + ["felt 2400 2000 heads"]
  toss_quickly(tab)
  expect saved_throws(tab) == earlier + ["felt 2400 2000 heads", set_up_by(change)]
}

test "choosing what's already chosen leaves the coin in the air" {
  tab = open_game()
  tab.type(speed_slider, "4000")
  tab.click("Toss")
  for label in ["Felt", "Call heads", "Speed up"] { tab.click(label) }
  expect shown_button(tab) == "Skip to the end" and saved_throws(tab).is_empty()
}

test "a handful lands at once, is counted in the verdict, and earns nothing" {
  set_time_limit(2m)
  tab = open_game()
  expect shown_hand(tab) == "Exact"
  toss_handful(tab, "Steady")
  expect shown_handful(tab)
    == "121 coins, Heads 121, Tails 0, Edge 0, 121 matched your call of heads."
  toss_handful(tab, "Shaky")
  expect shown_handful(tab)
    == "121 coins, Heads 119, Tails 0, Edge 2, 119 matched your call of heads."
  tab.click("Wild")
  for _ in 0..2 {
    tab.press("f")
    expect shown_handful(tab)
      == "121 coins, Heads 58, Tails 61, Edge 2, 58 matched your call of heads."
  }

  expect shown_tally(tab) == "Heads 0, Tails 0, Edge 0, 0.0% charted" and shown_streak(tab) == "0/3"
  expect tab.count(css(".met, .won")) == 0 and tab.is_enabled("Start over")
  expect saved_throws(tab)
    == ["steady", "shaky", "wild", "wild"].map(hand => "felt 2400 2000 heads {hand}")
}

test "a handful at the map's side leaves out the coins that are out of range" {
  set_time_limit(2m)
  tab = open_game()
  aim_at(tab, 800, 800)
  toss_handful(tab, "Wild")
  expect shown_handful(tab) == "36 coins, Heads 8, Tails 28, Edge 0, 8 matched your call of heads."
  aim_at(tab, 3980, 2000)
  tab.click("No call")
  toss_handful(tab, "Shaky")
  expect shown_handful(tab) == "88 coins, Heads 1, Tails 87, Edge 0, You made no call."
}

test "a toss on ground that a handful has shown builds no streak, before or after a reload" {
  set_time_limit(2m)
  (thrown_on, speed, spin, percent, streak) = each(
    ("Felt", 2450, 2050, "3.1%", "0/3"),
    ("Felt", 2405, 2003, "3.1%", "0/3"),
    ("Felt", 2451, 2000, "4.9%", "1/3"),
    ("Wood", 2400, 2000, "4.9%", "1/3"),
  )

  tab = open_game()
  tab.click(thrown_on)
  toss_handful(tab, "Shaky")
  for label in ["Felt", "Exact"] { tab.click(label) }
  aim_at(tab, speed, spin)
  toss_quickly(tab)
  expect shown_verdict(tab) == ["Heads", "Called it! You charted {percent} of the map."]
  for _ in 0..2 {
    expect shown_tally(tab) == "Heads 1, Tails 0, Edge 0, {percent} charted"
    expect shown_streak(tab) == streak
    tab.reload()
  }
}

test "a hand that's chosen in midair lands the coin, and a wrongly called handful costs nothing" {
  set_time_limit(2m)
  tab = open_game()
  tab.click("Toss")
  wait(300ms)
  tab.click("Shaky")
  expect saved_throws(tab) == ["felt 2400 2000 heads"] and shown_handful(tab) == ""
  expect shown_tally(tab) == "Heads 1, Tails 0, Edge 0, 4.9% charted" and shown_streak(tab) == "1/3"

  tab.click("Call tails")
  tab.click("Toss a handful")
  tab.reload()
  expect saved_throws(tab) == ["felt 2400 2000 heads", "felt 2400 2000 tails shaky"]
  expect shown_tally(tab) == "Heads 1, Tails 0, Edge 0, 4.9% charted" and shown_streak(tab) == "1/3"
  expect shown_hand(tab) == "Exact"
}

test "a handful stays until a choice is changed" {
  set_time_limit(2m)
  tab = open_game()
  toss_handful(tab, "Shaky")
  for label in ["Felt", "Call heads", "Shaky", "Zoom in", "Slow motion"] { tab.click(label) }
  wait(5s)
  for label in ["Speed up", "Spin down", "Wood", "Call tails", "Wild", "Exact"] {
    expect shown_handful(tab).starts_with("121 coins")
    tab.click(label)
    expect (label, shown_handful(tab)) == (label, "")
    tab.press("f")
  }
}

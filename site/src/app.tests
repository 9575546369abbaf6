import test_tabs { becomes_true, role, wait }
import ./helpers {
  open_game, shown_button, shown_handful, shown_verdict, speed_field, toss_handful, won_medals,
}

with test_tabs

test "the README's example goes as it says" {
  set_time_limit(2m)
  tab = open_game()
  tab.click("Toss")
  wait(3s)
  expect shown_verdict(tab) == ["Heads", "Called it! You charted 4.9% of the map."]
  tab.type(speed_field, "2.319")
  for label in ["Call edge", "Toss"] { tab.click(label) }
  expect becomes_true(10s, () => won_medals(tab) == ["Felt"]) and shown_verdict(tab)[0] == "Edge"
  toss_handful(tab, "Steady")
  expect shown_handful(tab).starts_with("121 coins, Heads 84, Tails 0, Edge 37,")
}

test "the help opens and closes, and no key tosses the coin behind it" {
  tab = open_game()
  tab.click("How it works")
  expect tab.has_text(role(:dialog), "Nothing here is random.")
  expect tab.has_text(role(:dialog), "That's why real tosses look random.")
  expect tab.has_text(role(:dialog), "The readout above it gives the settings")
  tab.press("f")
  tab.click("Close")
  expect tab.count(role(:dialog)) == 0 and shown_button(tab) == "Toss"
}

test "random use doesn't break the page" {
  set_time_limit(2m)
  open_game().run_random_steps(60)
}

import test_tabs { BrowserTab, wait }
import ./helpers {
  open_game, saved_throws, shown_button, shown_streak, shown_tally, shown_verdict, speed_field,
  speed_slider, toss_at,
}
import ./launch { Launch }

with test_tabs

test "an edge is announced only once the coin is at rest, at any frame rate" {
  set_time_limit(2m)
  seconds = Toss(:felt, Launch { speed: 2319, spin: 2000 }).duration()
  tab = open_game()
  tab.set_frame_rate(each(11, 60))
  tab.click("Slow motion")
  tab.type(speed_field, "2.319")
  tab.click("Toss")
  wait(Duration.from_ms((seconds * 1000.0).to_int_clamped()))
  expect shown_verdict(tab).is_empty()
  wait(400ms)
  expect shown_verdict(tab)[0] == "Edge"
}

test "a reload in midair doesn't take back a wrong call" {
  set_time_limit(2m)
  tab = open_game()
  toss_at(tab, 2500, "Call heads")
  tab.type(speed_slider, "1200")
  tab.click("Toss")
  wait(500ms)
  expect shown_streak(tab) == "1/3"
  tab.reload()
  expect shown_tally(tab) == "Heads 1, Tails 1, Edge 0, 4.9% charted"
  expect shown_streak(tab) == "0/3"
}

type Exit = reload | other_address | close | hide

// Leaves the page, and returns the tab in which the player comes back to it.
fn leave(tab: BrowserTab, exit: Exit) -> BrowserTab {
  match exit {
    :reload => tab.reload()
    :other_address => tab.visit("/?again")
    :close => {
      tab.close()
      return open_game()
    }
    // A phone may kill a hidden tab without warning, so this one is never shown again.
    :hide => {
      tab.hide()
      return open_game()
    }
  }

  tab
}

test "however and whenever the player leaves, what was thrown is saved once, and nothing else" {
  set_time_limit(2m)
  exit = Exit.all[each(0..Exit.all.size)]
  tab = open_game()
  tab.click("Slow motion")
  var thrown = List<Text>()
  if each(true, false) {
    tab.click("Toss")
    thrown.push("felt 2400 2000 heads")

    // The coin is on the thumb, in the air, or at rest.
    wait(each(0s, 400ms, 1500ms))
  }

  expect saved_throws(leave(tab, exit)) == thrown
}

test "a toss that follows another plays from its own start" {
  set_time_limit(2m)
  tab = open_game()
  tab.click("Slow motion")
  for label in ["Toss", "Toss it again"] {
    tab.click(label)
    wait(400ms)
    expect shown_button(tab) == "Skip to the end"
    wait(2s)
    expect shown_button(tab) == "Toss it again"
  }
}

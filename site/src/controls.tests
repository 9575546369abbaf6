import test_tabs { becomes_true, css, wait }
import ./helpers {
  Presser, begin_press, end_press, open_game, press, saved_throws, shown_button, shown_settings,
  shown_tally, shown_verdict, slide_press, toss_button,
}

with test_tabs

test "the buttons move a setting by one step" {
  tab = open_game()
  tab.click("Speed up")
  tab.click("Spin down")
  expect shown_settings(tab) == "2.401 1999"
}

test "a skip that's held until the coin has landed throws nothing, and the next click throws" {
  set_time_limit(2m)
  tab = open_game()
  tab.click("Toss")
  begin_press(tab, :mouse, "Skip to the end")
  expect becomes_true(5s, () => tab.is_visible("Toss it again"))
  end_press(tab, :mouse)
  expect shown_verdict(tab) == ["Heads", "Called it! You charted 4.9% of the map."]
  wait(5s)
  expect shown_tally(tab) == "Heads 1, Tails 0, Edge 0, 4.9% charted"
  tab.click("Toss it again")
  expect shown_button(tab) == "Skip to the end"
}

// The ways for a coin to come down during a press.
type Landing = by_the_press | by_itself | by_a_call | by_the_skip_key

test "no press that begins as a skip throws, however the coin lands, and the next press does" {
  set_time_limit(2m)
  presser = Presser.all[each(0..Presser.all.size)]
  tab = open_game()
  tab.click("Slow motion")
  for earlier, landing in Landing.all {
    press(tab, presser, toss_button)
    expect tab.is_visible("Skip to the end") and saved_throws(tab).size == earlier

    begin_press(tab, presser, toss_button)
    match landing {
      :by_the_press => {}
      :by_itself => expect becomes_true(2s, () => tab.is_visible("Toss it again"))
      :by_a_call => tab.press("t")
      // Enter has already landed it, and F would then ask for a toss.
      :by_the_skip_key => if presser != :enter { tab.press("f") }
    }

    // Another key doesn't begin the press again.
    tab.press("x")
    end_press(tab, presser)
    expect (landing, tab.is_visible("Skip to the end"), saved_throws(tab).size)
      == (landing, false, earlier + 1)
  }
}

test "a skip that's given up doesn't use up the next press, of any kind" {
  set_time_limit(2m)
  given_up = each(Presser.mouse, Presser.finger, Presser.space)
  tab = open_game()
  tab.click("Toss")
  for next in Presser.all {
    begin_press(tab, given_up, toss_button)
    match given_up {
      :mouse => tab.point_at(css("h1"), 5.0, 5.0)
      :finger => slide_press(tab, :finger, toss_button, down: 2.0)
      else => tab.focus(css("#map"))
    }

    end_press(tab, given_up)
    expect tab.is_visible("Skip to the end")
    tab.press("f")
    press(tab, next, toss_button)
    expect (next, tab.is_visible("Skip to the end")) == (next, true)
  }
}

test "a press that begins as a skip throws no handful, and the next press throws just one" {
  set_time_limit(2m)
  presser = Presser.all[each(0..Presser.all.size)]
  tab = open_game()
  tab.click("Toss")
  begin_press(tab, presser, toss_button)

  // The hand is chosen by whatever isn't holding the button.
  if presser is :mouse | :finger { tab.press_in("Shaky", "enter") } else { tab.click("Shaky") }
  expect shown_button(tab) == "Toss a handful"
  end_press(tab, presser)
  expect saved_throws(tab) == ["felt 2400 2000 heads"]

  press(tab, presser, toss_button)
  expect saved_throws(tab) == ["felt 2400 2000 heads", "felt 2400 2000 heads shaky"]
}

import test_tabs { BrowserTab, css, wait }
import ../helpers { open_game, toss_at }

with test_tabs

// The kind of color at a point, given in hundredths of the stage's height from its middle.
fn tint(tab: BrowserTab, right: F64, down: F64) -> Text {
  box = tab.bounding_box(css("#stage"))
  unit = box.height / 100.0
  color =
    tab.color_at(css("#stage"), box.width / 2.0 + right * unit, box.height / 2.0 + down * unit)
  if color.r > color.b + 30 { return "warm" }
  if color.g > max(color.r + 30, color.b) { return "green" }
  if color.b > color.r + 30 { "blue" } else { "gray" }
}

test "the coin is drawn as it lands" {
  set_time_limit(2m)
  tab = open_game()
  tab.click("Toss")
  wait(3s)
  expect tint(tab, -16.0, 0.0) == "warm" and tint(tab, 0.0, -19.0) == "green"
  toss_at(tab, 1200, "No call")
  expect tint(tab, -16.0, 0.0) == "blue" and tint(tab, 0.0, -19.0) == "green"
  toss_at(tab, 2319, "No call")
  expect tint(tab, -16.0, 0.0) == "green" and tint(tab, 0.0, -19.0) == "gray"
}

test "the table is drawn as the surface that's chosen" {
  tab = open_game()
  for (surface, expected) in [("Wood", "warm"), ("Stone", "gray"), ("Felt", "green")] {
    tab.click(surface)
    expect tint(tab, 25.0, 35.0) == expected
  }
}

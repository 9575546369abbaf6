import test_tabs { css, open_tab, wait }

test "a coin that lands heads is drawn with its gold face up, on green felt" with test_tabs {
  tab = open_tab("/")
  tab.set_frame_rate(10)
  tab.click("Toss")
  wait(3s)
  stage = tab.bounding_box(css("#stage"))
  face = tab.color_at(css("#stage"), stage.width / 2.0, stage.height / 2.0)
  table = tab.color_at(css("#stage"), stage.width / 2.0, stage.height * 0.85)
  expect face.r > face.b + 50 and table.g > table.r + 30
}

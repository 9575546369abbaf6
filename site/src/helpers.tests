// Steps that the page tests share. At the opening spin of 2000°/s on felt, speeds of 0.8 to 1.3 and
// 3.7 to 4 land tails, 1.4 to 1.8 and 2.4 to 2.7 land heads, and 2.317 to 2.321 land on the edge.
import test_tabs { BrowserTab, css, open_tab }

pub fn open_game() -> BrowserTab {
  tab = open_tab("/")
  tab.set_frame_rate(10)
  tab
}

pub fn toss_quickly(tab: BrowserTab) {
  tab.click(css("button.toss"))
  tab.click("Skip to the end")
}

pub fn toss_at(tab: BrowserTab, speed: Int, call: Str) {
  tab.type(css("input[aria-label=Speed]"), "{speed}")
  tab.click(call)
  toss_quickly(tab)
}

pub fn shown_verdict(tab: BrowserTab) -> List<Text> { tab.texts(css(".verdict > *")) }

pub fn shown_settings(tab: BrowserTab) -> Text {
  "{tab.value("Speed in m/s")} {tab.value("Spin in °/s")}"
}

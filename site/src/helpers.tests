// Steps that the tests share. The first test in toss.tests says how their usual speeds land.
import json
import test_tabs { BrowserTab, css, open_blank_tab, open_tab }
import ./launch { Surface }
import ./save { Saved }

pub const speed_slider = css("input[aria-label=Speed]")
pub const spin_slider = css("input[aria-label=Spin]")
pub const speed_field = "Speed in m/s"
pub const spin_field = "Spin in °/s"
pub const toss_button = css(".toss")

// Opening the page

pub fn open_game() -> BrowserTab {
  tab = open_tab("/")
  tab.set_frame_rate(10)
  tab
}

pub fn open_on_phone(width: Int, height: Int) -> BrowserTab {
  tab = open_blank_tab()
  tab.add_touch_screen()
  tab.resize(width, height)
  tab.visit("/")
  tab.set_frame_rate(10)
  tab
}

// The patch has a radius of 400, around 2.400 m/s and 2000°/s on felt.
pub fn open_with_a_patch() -> BrowserTab {
  tab = open_game()
  toss_quickly(tab)
  tab
}

pub fn open_save(text: Str) -> BrowserTab {
  tab = open_game()
  reload_with_save(tab, text)
  tab
}

// Playing

pub fn toss_quickly(tab: BrowserTab) {
  tab.click(toss_button)
  tab.click("Skip to the end")
}

pub fn toss_at(tab: BrowserTab, speed: Int, call: Str) {
  tab.type(speed_slider, "{speed}")
  tab.click(call)
  toss_quickly(tab)
}

pub fn aim_at(tab: BrowserTab, speed: Int, spin: Int) {
  tab.type(speed_slider, "{speed}")
  tab.type(spin_slider, "{spin}")
}

pub fn toss_handful(tab: BrowserTab, hand: Str) {
  tab.click(hand)
  tab.click("Toss a handful")
}

// A medal has its surface's title too.
pub fn choose_surface(tab: BrowserTab, surface: Surface) {
  tab.click(css(".segmented button", text: surface.title))
}

pub fn zoom_right_in(tab: BrowserTab) {
  for _ in 0..6 { tab.click("Zoom in") }
}

pub fn start_over(tab: BrowserTab) {
  tab.click("Start over")
  tab.click("Erase")
}

// Pressing

pub type Presser = mouse | finger | space | enter

pub fn press(tab: BrowserTab, presser: Presser, target: Str) {
  begin_press(tab, presser, target)
  end_press(tab, presser)
}

// Presses at one share of the target's width, and lets go at another.
pub fn press_along(tab: BrowserTab, presser: Presser, target: Str, from: F64, to: F64) {
  begin_press(tab, presser, target, across: from)
  if to != from { slide_press(tab, presser, target, across: to) }
  end_press(tab, presser)
}

pub fn begin_press(tab: BrowserTab, presser: Presser, target: Str, across: F64 = 0.5) {
  (x, y) = place_in(tab, target, across, 0.5)
  match presser {
    :mouse => {
      tab.point_at(target, x, y)
      tab.pointer_down()
    }
    :finger => tab.finger_down(target, x, y)
    :space | :enter => {
      tab.focus(target)
      tab.key_down(presser.name)
    }
  }
}

pub fn slide_press(
  tab: BrowserTab,
  presser: Presser,
  target: Str,
  across: F64 = 0.5,
  down: F64 = 0.5,
) {
  (x, y) = place_in(tab, target, across, down)
  match presser {
    :mouse => tab.point_at(target, x, y)
    :finger => tab.finger_move(target, x, y)
    :space | :enter => panic("a key can't slide")
  }
}

// A key has been held for long enough to repeat.
pub fn end_press(tab: BrowserTab, presser: Presser) {
  match presser {
    :mouse => tab.pointer_up()
    :finger => tab.finger_up()
    :space | :enter => {
      tab.key_repeat(presser.name)
      tab.key_up(presser.name)
    }
  }
}

// Turns shares of the target's width and height into pixels.
fn place_in(tab: BrowserTab, target: Str, across: F64, down: F64) -> (F64, F64) {
  box = tab.bounding_box(target)
  (across * box.width, down * box.height)
}

pub fn tap_at(tab: BrowserTab, target: Str, x: F64, y: F64) {
  tab.finger_down(target, x, y)
  tab.finger_up()
}

pub fn click_in_place(tab: BrowserTab) {
  tab.pointer_down()
  tab.pointer_up()
}

// Reading the page

pub fn shown_button(tab: BrowserTab) -> Text { tab.texts(toss_button).join(", ") }

pub fn shown_handful(tab: BrowserTab) -> Text {
  tab.texts(css(".verdict strong, .verdict li, .verdict p")).join(", ")
}

pub fn shown_hand(tab: BrowserTab) -> Text {
  tab.texts(css("[aria-label=Hand] [aria-pressed=true]")).join(", ")
}

pub fn shown_streak(tab: BrowserTab) -> Text { tab.texts(css(".badge"))[0] }

pub fn shown_verdict(tab: BrowserTab) -> List<Text> { tab.texts(css(".verdict > *")) }

pub fn shown_tally(tab: BrowserTab) -> Text { tab.texts(css(".key li, .charted")).join(", ") }

pub fn shown_notice(tab: BrowserTab) -> Text { tab.texts(css(".save-notice")).join("") }

pub fn shown_settings(tab: BrowserTab) -> Text {
  "{tab.value(speed_field)} {tab.value(spin_field)}"
}

pub fn shown_readout(tab: BrowserTab) -> Text { tab.texts(css(".readout"))[0] }

// The readout's settings, in the form of `shown_settings`.
pub fn read_settings(tab: BrowserTab) -> Text {
  shown_readout(tab).cut_text("°/s").0.replace(" m/s,", "")
}

pub fn met_challenges(tab: BrowserTab) -> List<Text> { tab.texts(css(".met strong")) }

pub fn won_medals(tab: BrowserTab) -> List<Text> { tab.texts(css(".won")) }

pub fn are_apart(tab: BrowserTab, first: Str, second: Str) -> Bool {
  (a, b) = (tab.bounding_box(css(first)), tab.bounding_box(css(second)))
  a.x + a.width <= b.x or b.x + b.width <= a.x or a.y + a.height <= b.y or b.y + b.height <= a.y
}

// The map

pub fn speed_ticks(tab: BrowserTab) -> Text { tab.texts(css(".speed-axis .tick")).join(" ") }

// Where a launch is on the whole map, in pixels.
pub fn map_point(tab: BrowserTab, speed: Int, spin: Int) -> (F64, F64) {
  pixels_a_step = tab.bounding_box(css("#map")).width / 3201.0
  ((F64(speed) - 799.5) * pixels_a_step, (4000.5 - F64(spin)) * pixels_a_step)
}

pub fn point_to(tab: BrowserTab, speed: Int, spin: Int) {
  (x, y) = map_point(tab, speed, spin)
  tab.point_at(css("#map"), x, y)
}

pub fn map_shows(tab: BrowserTab, speed: Int, spin: Int) -> Text {
  (x, y) = map_point(tab, speed, spin)
  map_pixel(tab, x, y)
}

pub fn map_pixel(tab: BrowserTab, x: F64, y: F64) -> Text {
  color = tab.color_at(css("#map"), x, y)
  match (color.r, color.g, color.b) {
    (214, 154, 62) => "heads"
    (48, 104, 148) => "tails"
    (255, 255, 255) => "edge"
    (0..=45, 0..=50, 0..=55) => "blank"
    else => "{color.r} {color.g} {color.b}"
  }
}

// The save

pub fn save_of(throws: [Text]) -> Text { `{"attempts":[` + throws.join(",") + "]}" }

// The page hears of this as it would of another window's save.
pub fn store_save(tab: BrowserTab, text: Str, is_heard: Bool = true) {
  tab.store(:local, "journal", text, is_heard: is_heard)
}

pub fn reload_with_save(tab: BrowserTab, text: Str) {
  store_save(tab, text)
  tab.reload()
}

pub fn saved_text(tab: BrowserTab) -> Text? { tab.stored(:local, "journal") }

pub fn saved_throws(tab: BrowserTab) -> List<Text> {
  text = saved_text(tab) else return []
  json.decode<Saved>(text).throws.map(it => {
    launch = it.launch else it.aim else panic("a throw has its settings")
    hand = if it.hand is some(chosen) { " {chosen.name}" } else { "" }
    "{it.surface.name} {launch.speed} {launch.spin} {it.call?.name else "uncalled"}{hand}"
  })
}

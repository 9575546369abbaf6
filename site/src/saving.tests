import json
import random
import test_tabs { BrowserTab, css, wait }
import ./helpers {
  choose_surface, map_shows, met_challenges, open_game, open_save, reload_with_save, save_of,
  saved_text, saved_throws, shown_handful, shown_notice, shown_settings, shown_streak, shown_tally,
  shown_verdict, speed_field, speed_ticks, start_over, store_save, toss_at, toss_handful,
  toss_quickly, won_medals,
}
import ./journal { Attempt }
import ./launch { Launch, Surface }

with test_tabs

const nothing_yet = "Heads 0, Tails 0, Edge 0, 0.0% charted"

test "the dots, patches and medals are back after a reload" {
  set_time_limit(2m)
  tab = open_game()
  toss_at(tab, 2500, "Call heads")
  toss_at(tab, 2319, "No call")
  tab.reload()
  wait(1s)
  expect shown_tally(tab) == "Heads 1, Tails 0, Edge 1, 4.9% charted"
  expect map_shows(tab, 2150, 2000) == "tails" and won_medals(tab) == ["Felt"]
}

test "two tabs that toss at once keep both tosses, and each announces its own" {
  set_time_limit(2m)
  (first, second) = (open_game(), open_game())
  second.type(speed_field, "1.2")
  first.click("Toss")
  second.click("Toss")
  wait(3s)
  expect shown_verdict(first)[0] == "Heads" and shown_verdict(second)[0] == "Tails"
  expect shown_tally(first) == "Heads 1, Tails 1, Edge 0, 4.9% charted"
  expect shown_tally(second) == shown_tally(first)
}

test "starting over asks first, and erases a toss that's in the air too" {
  set_time_limit(2m)
  tab = open_game()
  toss_at(tab, 2500, "Call heads")
  tab.click("Start over")
  tab.click("Cancel")
  expect shown_tally(tab) == "Heads 1, Tails 0, Edge 0, 4.9% charted"

  tab.click("Toss it again")
  start_over(tab)
  wait(3s)
  expect shown_tally(tab) == nothing_yet and map_shows(tab, 2150, 2000) == "blank"

  toss_at(tab, 1600, "Call heads")
  wait(1s)
  expect map_shows(tab, 1760, 2000) == "heads" and map_shows(tab, 2150, 2000) == "blank"
}

test "play goes on when storage is full" {
  tab = open_game()
  tab.set_storage_full(true)
  toss_at(tab, 2500, "Call heads")
  toss_at(tab, 1200, "Call heads")
  expect shown_tally(tab) == "Heads 1, Tails 1, Edge 0, 4.9% charted"
}

test "a saved toss that's out of range leaves no dot" {
  tab = open_game()
  for (speed, tally) in [(1200, "Heads 0, Tails 1, Edge 0, 0.0% charted"), (9, nothing_yet)] {
    text = save_of([`{"surface":"felt","launch":{"speed":SPEED,"spin":2000},"call":null}`])
    reload_with_save(tab, text.replace("SPEED", "{speed}"))
    expect shown_tally(tab) == tally
  }
}

fn stored_texts(tab: BrowserTab) -> List<Text> {
  tab.stored_keys(:local).filter_map(key => tab.stored(:local, key))
}

const heads_on_felt = `{"surface":"felt","launch":{"speed":2400,"spin":2000},"call":"heads"}`
const edge_on_stone = `{"surface":"stone","launch":{"speed":3200,"spin":3000},"call":"edge"}`
const too_slow = `{"surface":"felt","launch":{"speed":9,"spin":2000},"call":"tails"}`
const one_toss_lost = "1 toss couldn't be read from your save, and won't count."
const whole_save_lost = "Your save couldn't be read, so this is a fresh start."

test "one damaged toss is reported until the next toss, and the others count" {
  set_time_limit(2m)
  damaged: Text = each(too_slow, heads_on_felt.replace("felt", "glass"), "7")
  tab = open_save(save_of([heads_on_felt, damaged, edge_on_stone]))
  for _ in 0..2 {
    expect shown_tally(tab) == "Heads 1, Tails 0, Edge 0, 4.9% charted"
    expect won_medals(tab) == ["Stone"] and shown_streak(tab) == "2/3"
    expect shown_notice(tab) == one_toss_lost
    tab.reload()
  }

  toss_at(tab, 1200, "Call tails")
  expect shown_notice(tab) == ""
  tab.reload()
  expect shown_notice(tab) == ""
  expect tab.texts(css(".key li, .won")) == ["Heads 1", "Tails 1", "Edge 0", "Stone"]
  expect met_challenges(tab).has("Call three in a row")
}

test "a save that isn't a list of tosses is reported, and starting over erases it" {
  set_time_limit(2m)
  tab = open_save("oops")
  expect shown_tally(tab) == nothing_yet and shown_notice(tab) == whole_save_lost
  tab.click("Start over")
  tab.click("Cancel")
  expect stored_texts(tab) == ["oops"] and shown_notice(tab) == whole_save_lost

  start_over(tab)
  for _ in 0..2 {
    expect not stored_texts(tab).any(text => text.contains("oops"))
    expect shown_notice(tab) == "" and tab.is_disabled("Start over")
    tab.reload()
  }
}

// Each of these tosses was called right, and lands unlike all four of its neighbors.
const old_attempts: List<Text> = [
  `{"surface":"felt","launch":{"speed":3892,"spin":3900},"call":"heads"}`,
  `{"surface":"wood","launch":{"speed":3921,"spin":3900},"call":"heads"}`,
  `{"surface":"stone","launch":{"speed":3888,"spin":3900},"call":"heads"}`,
  `{"surface":"wood","launch":{"speed":3858,"spin":2600},"call":"tails"}`,
  `{"surface":"stone","launch":{"speed":3838,"spin":2600},"call":"tails"}`,
  `{"surface":"felt","launch":{"speed":2917,"spin":1300},"call":"edge"}`,
  `{"surface":"wood","launch":{"speed":2275,"spin":1300},"call":"edge"}`,
  `{"surface":"stone","launch":{"speed":3593,"spin":1300},"call":"edge"}`,
]

test "a journal from the first version keeps its dots, patches and medals" {
  set_time_limit(2m)
  tab = open_save(save_of(old_attempts))
  expect won_medals(tab) == ["Felt", "Wood", "Stone"]
  tallies = Surface.all.map(surface => {
    choose_surface(tab, surface)
    shown_tally(tab)
  })

  expect tallies == [
    "Heads 1, Tails 0, Edge 1, 31.1% charted",
    "Heads 1, Tails 1, Edge 1, 39.6% charted",
    "Heads 1, Tails 1, Edge 1, 30.3% charted",
  ]
}

// Most of these would leave a dot on stone if they were guessed at, rounded or brought into range.
fn damaged_throws() -> List<Text> {
  var texts: List<Text> = ["7", "null", "[]", `{}`, `"stone"`, "[{edge_on_stone}]"]
  for (sound, damaged) in [
    ("3200", "799"), ("3200", "4001"), ("3000", "799"), ("3000", "4001"), ("3200", "-3200"),
    ("3200", "3200.4"), ("3200", "1e999"), ("3200", "18446744073709554816"), ("3200", `"3200"`),
    ("3200", "null"), ("3200", `2400,"speed":3200`), (`,"spin":3000`, ""), ("stone", "Stone"),
    (`"stone"`, "2"), (`"surface":"stone",`, ""), ("launch", "lunch"), ("edge", "rim"),
    (`"edge"`, "false"), ("call", "cell"),
  ] {
    texts.push(edge_on_stone.replace(sound, damaged))
  }

  texts
}

fn shown_progress(tab: BrowserTab) -> List<Text> {
  tab.texts(css(".met strong, .badge, .won")) + Surface.all.map(surface => {
    choose_surface(tab, surface)
    shown_tally(tab)
  })
}

test "whatever is damaged and wherever it is, the game goes as if those tosses were never made" {
  set_time_limit(2m)
  var rng = random.new(each(1, 2, 3))
  var texts: List<Text> = [heads_on_felt, heads_on_felt.replace("heads", "tails")]
  for attempt in old_attempts[..6] { texts.push(attempt) }
  rng.shuffle(edit texts)
  tab = open_save(save_of(texts))
  expect shown_notice(tab) == ""
  progress = shown_progress(tab)
  toss_at(tab, 1200, "No call")
  tosses = saved_throws(tab)

  for text in damaged_throws() { texts.insert(rng.below(texts.size + 1), text) }
  reload_with_save(tab, save_of(texts))
  expect shown_progress(tab) == progress
  expect shown_notice(tab) == "25 tosses couldn't be read from your save, and won't count."
  toss_at(tab, 1200, "No call")
  expect saved_throws(tab) == tosses and tosses.size == 9
  expect tab.stored(:local, "journal.unread") == save_of(texts)
}

test "every damaged save is kept through later tosses, until the player starts over" {
  set_time_limit(2m)
  cut_short = save_of([heads_on_felt]).replace("]", "")
  saves = ["oops", "", "7", `{}`, `{"attempts":null}`, `{"attempts":7}`, cut_short[..]]
  tab = open_game()
  tab.click("Sound")
  expect shown_notice(tab) == "" and tab.is_disabled("Start over")
  for text in saves {
    store_save(tab, text)
    expect (text, shown_notice(tab)) == (text, whole_save_lost)
    expect shown_tally(tab) == nothing_yet
    toss_at(tab, 1200, "No call")
    expect saved_throws(tab) == ["felt 1200 2000 uncalled"]
  }

  expect saves.all(text => stored_texts(tab).has(text))
  start_over(tab)
  expect stored_texts(tab) == [save_of([]), "false"]
}

test "starting over is available when a copy of a damaged save is all that there is" {
  set_time_limit(2m)
  tab = open_game()
  for key in ["journal.unread", "journal.unread.2", "journal.replaced"] {
    tab.store(:local, key, "oops")
    expect tab.is_enabled("Start over")
    tab.reload()
    expect shown_notice(tab) == ""
    start_over(tab)
    expect tab.stored(:local, key) is none and tab.is_disabled("Start over")
  }
}

test "two tabs that toss at once over a damaged save keep its readable tosses, once" {
  set_time_limit(2m)
  (first, second) = (open_game(), open_game())
  toss_at(first, 1200, "No call")
  store_save(first, save_of([too_slow, edge_on_stone]), is_heard: each(true, false))
  first.click("Toss it again")
  second.click("Toss")
  wait(3s)
  expect saved_throws(first)
    == ["stone 3200 3000 edge", "felt 1200 2000 uncalled", "felt 2400 2000 heads"]

  // The edge began a streak, so the patch on felt has a radius of 480.
  for tab in [first, second] {
    expect shown_tally(tab) == "Heads 1, Tails 1, Edge 0, 7.0% charted" and shown_notice(tab) == ""
  }
}

test "when storage is full, a damaged save can still be played on from, and erased" {
  set_time_limit(2m)
  text = save_of([heads_on_felt, too_slow])
  tab = open_save(text)
  tab.set_storage_full(true)
  for _ in 0..2 { toss_at(tab, 1200, "No call") }
  expect shown_tally(tab) == "Heads 1, Tails 2, Edge 0, 4.9% charted"
  expect stored_texts(tab) == [text] and shown_notice(tab) == ""

  start_over(tab)
  expect not stored_texts(tab).has(text)
  toss_at(tab, 1200, "No call")
  expect shown_tally(tab) == "Heads 0, Tails 1, Edge 0, 0.0% charted"
}

// These are the tosses and the counts that toss.tests has for native code.
test "in the browser too, saved tosses all over each map land as they always have" {
  set_time_limit(2m)
  (surface, tally) = each(
    (Surface.felt, "Heads 1295, Tails 1296, Edge 10, 0.0% charted"),
    (Surface.wood, "Heads 1335, Tails 1260, Edge 6, 0.0% charted"),
    (Surface.stone, "Heads 1343, Tails 1237, Edge 21, 0.0% charted"),
  )

  var attempts = List<Attempt>()
  for speed in 800..=4000 by 64 {
    for spin in 800..=4000 by 64 {
      attempts.push(Attempt { surface, launch: Launch { speed, spin }, call: none })
    }
  }

  tab = open_save(save_of(attempts.map(attempt => json.encode(attempt))))
  choose_surface(tab, surface)
  expect shown_tally(tab) == tally
}

test "a handful of an unknown hand is one damaged toss, and a new handful ends the notice" {
  set_time_limit(2m)
  tab = open_game()
  toss_handful(tab, "Shaky")
  tab.click("Exact")
  toss_at(tab, 2400, "Call heads")
  expect shown_tally(tab) == "Heads 1, Tails 0, Edge 0, 3.1% charted"

  damaged = (saved_text(tab) else "").replace("shaky", "clumsy")
  reload_with_save(tab, damaged)
  expect shown_notice(tab) == one_toss_lost and shown_streak(tab) == "1/3"
  expect shown_tally(tab) == "Heads 1, Tails 0, Edge 0, 4.9% charted"

  toss_handful(tab, "Wild")
  expect shown_notice(tab) == "" and tab.stored(:local, "journal.unread") == damaged
  expect saved_throws(tab) == ["felt 2400 2000 heads", "felt 2400 2000 heads wild"]
}

test "a handful reaches another window, even while its coin is in the air, and either can erase it" {
  set_time_limit(2m)
  (first, second) = (open_game(), open_game())
  second.click("Toss")
  toss_handful(first, "Shaky")
  wait(3s)
  expect saved_throws(first) == ["felt 2400 2000 heads shaky", "felt 2400 2000 heads"]
  expect shown_handful(first).starts_with("121 coins") and shown_verdict(second)[0] == "Heads"
  for tab in [first, second] {
    expect shown_tally(tab) == "Heads 1, Tails 0, Edge 0, 3.1% charted"
  }

  start_over(second)
  wait(100ms)
  expect shown_handful(first) == "" and first.is_disabled("Start over")
  toss_at(second, 2400, "Call heads")
  expect shown_tally(second) == "Heads 1, Tails 0, Edge 0, 4.9% charted"
}

test "when storage is full, a handful still shows, and its ground is still seen" {
  tab = open_game()
  tab.set_storage_full(true)
  toss_handful(tab, "Shaky")
  wait(100ms)
  expect shown_handful(tab).starts_with("121 coins")
  tab.click("Exact")
  toss_at(tab, 2400, "Call heads")
  expect shown_tally(tab) == "Heads 1, Tails 0, Edge 0, 3.1% charted"
}

test "starting over shows the whole map, and keeps every choice, even one that's only typed" {
  set_time_limit(2m)
  tab = open_game()
  for label in ["Wood", "Call tails"] { tab.click(label) }
  toss_quickly(tab)
  for label in ["Wild", "Zoom in", "Zoom in"] { tab.click(label) }
  tab.type(speed_field, "1.2")
  start_over(tab)
  expect shown_tally(tab) == nothing_yet and speed_ticks(tab) == "1 1.5 2 2.5 3 3.5 4"
  expect tab.texts(css(".controls [aria-pressed=true]")) == ["Wood", "Tails", "Wild"]
  expect shown_settings(tab) == "1.200 2000"
}

test "a toss and a handful with no call are saved as exactly this text, which opens again" {
  set_time_limit(2m)
  tab = open_game()
  tab.click("No call")
  toss_quickly(tab)
  toss_handful(tab, "Wild")
  expect saved_text(tab)
    == `{"attempts":[{"surface":"felt","launch":{"speed":2400,"spin":2000}},{"surface":"felt","aim":{"speed":2400,"spin":2000},"hand":"wild"}]}`
  tab.reload()
  expect shown_tally(tab) == "Heads 1, Tails 0, Edge 0, 0.0% charted" and shown_notice(tab) == ""
}

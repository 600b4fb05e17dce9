// A touch that scrolls the page is no tap. Blueberry's cuts pass every 667 ms, and Strawberry's
// every 500.
import random
import test_tabs { BrowserTab, css, wait }
import ../helpers {
  FakeSpeaker, climb_from, figures, last_orders, now_ms, open_on_phone, open_with_parts, play,
  play_by, rates, set_delay, taps_on,
}
import ./speaker { Speaker }

with test_tabs, Speaker = FakeSpeaker {}

fn land(tab: BrowserTab, plate: Str) { tab.finger_down(css(plate), 90.0, 120.0) }

// The finger that has landed on this plate swipes up 150 px, and lifts.
fn swipe(tab: BrowserTab, plate: Str) {
  tab.finger_move(css(plate), 90.0, -30.0)
  tab.finger_up()
}

fn scroll_from(tab: BrowserTab, plate: Str) {
  land(tab, plate)
  swipe(tab, plate)
}

fn touch_strawberry(tab: BrowserTab, times_ms: [Int]) {
  play_by(taps_on("Strawberry fork", times_ms), plate => tab.tap(plate))
}

test "scrolling from either plate after a rest leaves her marks, until her next real tap" {
  set_time_limit(120s)
  plate = each("#dish-strawberry", "#still-strawberry")
  tab = open_with_parts(["Strawberry"], on_phone: true)
  touch_strawberry(tab, [500, 1000, 1500, 2000, 2500, 3000, 3500, 4000])
  wait(3300ms)
  land(tab, plate)
  top = tab.bounding_box(css("h1")).y
  swipe(tab, plate)
  expect tab.bounding_box(css("h1")).y < top - 100.0
  expect figures(tab, "strawberry") == ["On time", "On time 8", "Streak: 8. Best: 8."]
  touch_strawberry(tab, [7500])
  expect figures(tab, "strawberry") == ["On time", "On time 1", "Streak: 1. Best: 8."]
}

test "a tap that slides a little sounds and counts as it lands, and a scroll is no extra tap" {
  set_time_limit(120s)
  tab = open_with_parts(["Strawberry"], on_phone: true)
  touch_strawberry(tab, [500, 1000])
  wait(500ms)
  land(tab, "#dish-strawberry")
  expect last_orders().parts[1].taps_made == 3
  tab.finger_move(css("#dish-strawberry"), 90.0, 115.0)
  wait(150ms)
  tab.finger_up()
  touch_strawberry(tab, [2000])
  wait(100ms)
  scroll_from(tab, "#dish-strawberry")
  touch_strawberry(tab, [2500])
  expect figures(tab, "strawberry") == ["On time", "On time 5", "Streak: 5. Best: 5."]
}

test "a new delay doesn't bring a scroll back as a tap" {
  set_time_limit(120s)
  tab = open_with_parts(["Blueberry", "Strawberry"], on_phone: true)
  left = taps_on("a", [2000, 2667, 3333, 4000])
  right = taps_on("s", [2500, 3000, 3500, 4000])
  play(tab, left + right, until: 7200)
  scroll_from(tab, "#dish-blueberry")
  set_delay(tab, "100")
  for name in ["blueberry", "strawberry"] {
    expect figures(tab, name) == ["100 ms early", "Early 4", "Streak: 0. Best: 0."]
  }

  set_delay(tab, "0")
  for name in ["blueberry", "strawberry"] {
    expect figures(tab, name) == ["On time", "On time 4", "Streak: 4. Best: 4."]
  }
}

// Every figure of hers, and how many marks are drawn.
fn standing(tab: BrowserTab) -> (List<Text>, Int) {
  (tab.texts(css(".figures :is(h2, p, li), #clean-turns, .rate")), tab.count(css(".mark")))
}

test "wherever and whenever she scrolls, she ends up with what a twin who never scrolls has" {
  set_time_limit(240s)
  var rng = random.new(each(1, 2))
  var starts = [
    "#dish-blueberry", "#dish-strawberry", "#still-blueberry", "#still-strawberry",
  ].flat_map(it => [css(it), css(it), css(it)])
  starts += ["Speed", "Stop", "Climb", "More Blueberry slices", "Tap Blueberry", "Headphone delay"]
  rng.shuffle(edit starts)

  // Her parts have one cut each, which passes every 500 ms.
  tab = open_with_parts(["Blueberry", "Strawberry"], address: "/?slices=1-1", on_phone: true)
  twin = open_with_parts(["Blueberry", "Strawberry"], address: "/?slices=1-1", on_phone: true)
  for player in [tab, twin] { climb_from(player, "Blueberry", "120") }

  // She plays three cuts and skips one or two, so that Climb counts but never takes a step.
  var times = List<Int>()
  for cut in 1..100 {
    if cut % 9 is not 0 | 4 | 5 { times.push(500 * cut + [0, 0, 0, 30, -90][rng.below(5)]) }
  }

  taps = taps_on("a", times) + taps_on("s", times)
  for start in starts {
    // Her finger may rest there while she plays on, before it swipes.
    box = tab.bounding_box(start)
    for is_resting in [false, true] {
      if is_resting { tab.finger_down(start, box.width / 3.0, box.height / 2.0) }
      play_by(
        taps,
        key => for player in [tab, twin] { player.press(key) },
        until: now_ms() + 50 * rng.below(14),
      )
    }

    toward_middle = if tab.bounding_box(start).y < 400.0 { 60.0 } else { -60.0 }
    tab.finger_move(start, box.width / 3.0, box.height / 2.0 + toward_middle)
    tab.finger_up()
    expect (start, standing(tab)) == (start, standing(twin))
  }
}

test "a scroll that starts on a mark is taken back, though the mark goes as the finger lands" {
  set_time_limit(120s)
  plate = each("#dish-strawberry", "#still-strawberry")
  tab = open_with_parts(["Strawberry"], on_phone: true)
  touch_strawberry(tab, [600])
  wait(3400ms)
  tab.finger_down(css("{plate} .late .symbol"), 2.0, 2.0)
  expect figures(tab, "strawberry") == ["On time", "On time 1", "Streak: 1. Best: 1."]
  tab.finger_move(css(plate), 170.0, 30.0)
  tab.finger_up()
  expect figures(tab, "strawberry") == ["100 ms late", "Late 1", "Streak: 0. Best: 0."]
}

test "a scroll gives back the credit that it took, and the next tap still sounds" {
  tab = open_with_parts(["Strawberry"], on_phone: true)
  touch_strawberry(tab, [400])
  wait(100ms)
  scroll_from(tab, "#dish-strawberry")
  expect figures(tab, "strawberry") == ["100 ms early", "Early 1", "Streak: 0. Best: 0."]
  clicks = last_orders().parts[1].taps_made
  touch_strawberry(tab, [1000])
  expect (clicks, last_orders().parts[1].taps_made) == (2, 3)
}

test "a scroll takes back no other tap, even if the plate was wiped under the finger" {
  tab = open_with_parts(["Strawberry"], on_phone: true)
  land(tab, "#still-strawberry")
  tab.press_in("Wipe the plate", "enter")
  tab.press("s")
  swipe(tab, "#still-strawberry")
  expect figures(tab, "strawberry") == ["On time", "On time 1", "Streak: 1. Best: 1."]
}

test "an interruption takes back the tap of the finger that's down, and not one that has lifted" {
  tab = open_with_parts(["Blueberry", "Strawberry"], on_phone: true)
  wait(2s)
  for label in ["Blueberry", "Strawberry"] { tab.tap("{label} fork") }

  wait(600ms)
  tab.finger_down("Blueberry fork", 90.0, 120.0)
  tab.finger_down("Strawberry fork", 90.0, 120.0, finger: 2)
  tab.finger_up()
  expect figures(tab, "strawberry") == ["100 ms late", "On time 1", "Late 1", "Streak: 0. Best: 1."]
  tab.cancel_touch()
  expect figures(tab, "blueberry") == ["67 ms early", "On time 1", "Early 1", "Streak: 0. Best: 1."]
  expect figures(tab, "strawberry") == ["On time", "On time 1", "Streak: 1. Best: 1."]
}

test "a step that Climb has taken stays, and one that a scroll was holding up is taken" {
  set_time_limit(120s)
  tab = open_with_parts(["Blueberry", "Strawberry"], address: "/?slices=1-1", on_phone: true)
  climb_from(tab, "Blueberry", "120")
  taps = [500, 1000, 1500, 2000].flat_map(time => [(time, Text("a")), (time, Text("s"))])

  // The finger is either Strawberry's only tap of the fourth turn, or an extra one.
  (count, rate) = each((7, "124 bpm"), (8, "120 bpm"))
  play(tab, taps[..count], until: 2010)
  land(tab, "#dish-strawberry")
  wait(590ms)
  expect rates(tab) == [rate, rate]
  swipe(tab, "#dish-strawberry")
  expect rates(tab) == ["124 bpm", "124 bpm"] and tab.is_visible("Clean turns: 0 of 4.")
}

test "a finger sets the slider by lifting or by sliding along it, but not by scrolling from it" {
  set_time_limit(120s)
  tab = open_on_phone("/", 390, 800)
  middle = tab.bounding_box("Speed").width / 2.0
  tab.finger_down("Speed", middle, 8.0)
  tab.finger_move("Speed", middle, -100.0)
  tab.finger_up()
  expect (rates(tab), tab.value("Speed")) == (["90 bpm", "120 bpm"], "0.41")
  tab.finger_down("Speed", middle, 8.0)
  tab.finger_up()
  expect rates(tab) == ["16 a second", "21 a second"]
  tab.finger_down("Speed", middle / 2.0, 8.0)
  tab.finger_move("Speed", 0.0, 8.0)
  expect rates(tab) == ["at rest", "at rest"]
}

test "a scroll is taken back just the same where a tap couldn't be judged" {
  set_time_limit(120s)
  tab = open_with_parts(["Strawberry"], on_phone: true)
  Speaker.hear.answer_next(:unclear)
  touch_strawberry(tab, [500, 1100])
  wait(400ms)
  if each(true, false) { Speaker.hear.answer_next(:unclear) }
  scroll_from(tab, "#dish-strawberry")
  expect figures(tab, "strawberry") == ["100 ms late", "Late 1", "Streak: 0. Best: 0."]
}

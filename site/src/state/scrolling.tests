// A touch that scrolls the page is no tap. Blueberry's cuts pass every 667 ms, and Strawberry's
// every 500.
import random
import test_tabs { BrowserTab, css, wait }
import ../helpers { FakeSpeaker, figures, last_orders, open_on_phone, play, set_delay, set_tempo }
import ./speaker { Speaker }

with test_tabs, Speaker = FakeSpeaker {}

fn take_over(labels: [Str]) -> BrowserTab {
  tab = open_on_phone("/", 390, 800)
  for label in labels { tab.tap("Tap {label}") }

  tab
}

fn land(tab: BrowserTab, plate: Str) { tab.finger_down(css(plate), 90.0, 120.0) }

// The finger that has landed on this plate swipes up 150 px, and lifts.
fn swipe(tab: BrowserTab, plate: Str) {
  tab.finger_move(css(plate), 90.0, -30.0)
  tab.finger_up()
}

fn scroll_from(tab: BrowserTab, plate: Str) {
  land(tab, plate)
  swipe(tab, plate)
}

fn tap_strawberry(tab: BrowserTab, gaps_ms: [Int]) {
  for gap in gaps_ms {
    wait(Duration.from_ms(gap))
    tab.tap("Strawberry fork")
  }
}

test "scrolling from either plate after a rest leaves her marks, until her next real tap" {
  set_time_limit(120s)
  plate = each("#dish-strawberry", "#still-strawberry")
  tab = take_over(["Strawberry"])
  tap_strawberry(tab, List.filled(8, 500))
  wait(3300ms)
  land(tab, plate)
  top = tab.bounding_box(css("h1")).y
  swipe(tab, plate)
  expect tab.bounding_box(css("h1")).y < top - 100.0
  expect figures(tab, "strawberry") == ["On time", "On time 8", "Streak: 8. Best: 8."]
  tap_strawberry(tab, [200])
  expect figures(tab, "strawberry") == ["On time", "On time 1", "Streak: 1. Best: 8."]
}

test "a tap that slides a little sounds and counts as it lands, and a scroll is no extra tap" {
  set_time_limit(120s)
  tab = take_over(["Strawberry"])
  tap_strawberry(tab, [500, 500])
  wait(500ms)
  land(tab, "#dish-strawberry")
  expect last_orders().parts[1].taps == 3
  tab.finger_move(css("#dish-strawberry"), 90.0, 115.0)
  wait(150ms)
  tab.finger_up()
  tap_strawberry(tab, [350])
  wait(100ms)
  scroll_from(tab, "#dish-strawberry")
  tap_strawberry(tab, [400])
  expect figures(tab, "strawberry") == ["On time", "On time 5", "Streak: 5. Best: 5."]
}

test "a new delay doesn't bring a scroll back as a tap" {
  set_time_limit(120s)
  tab = take_over(["Blueberry", "Strawberry"])
  left = [2000, 2667, 3333, 4000].map(time => (time, Text("a")))
  right = [2500, 3000, 3500, 4000].map(time => (time, Text("s")))
  play(tab, left + right, 0, 7200)
  scroll_from(tab, "#dish-blueberry")
  set_delay(tab, "100")
  for name in ["blueberry", "strawberry"] {
    expect figures(tab, name) == ["100 ms early", "Early 4", "Streak: 0. Best: 0."]
  }

  set_delay(tab, "0")
  for name in ["blueberry", "strawberry"] {
    expect figures(tab, name) == ["On time", "On time 4", "Streak: 4. Best: 4."]
  }
}

// Every figure of hers, and how many marks are drawn.
fn standing(tab: BrowserTab) -> (List<Text>, Int) {
  (tab.texts(css(".figures :is(h2, p, li), #clean-turns, .rate")), tab.count(css(".mark")))
}

// Her parts have one cut each, which passes every 500 ms.
fn climb_with_both_hands() -> BrowserTab {
  tab = open_on_phone("/?slices=1-1", 390, 800)
  for label in ["Tap Blueberry", "Tap Strawberry"] { tab.click(label) }

  set_tempo(tab, "Blueberry", "120")
  tab.click("Climb")
  tab
}

test "wherever and whenever she scrolls, she ends up with what a twin who never scrolls has" {
  set_time_limit(240s)
  var rng = random.new(each(1, 2))
  var starts = [
    "#dish-blueberry", "#dish-strawberry", "#still-blueberry", "#still-strawberry",
  ].flat_map(it => [css(it), css(it), css(it)])
  starts += ["Speed", "Stop", "Climb", "More Blueberry slices", "Tap Blueberry", "Headphone delay"]
  rng.shuffle(edit starts)
  (tab, twin) = (climb_with_both_hands(), climb_with_both_hands())

  // She plays three cuts and skips one or two, so that Climb counts but never takes a step.
  var times = List<Int>()
  for cut in 1..100 {
    if cut % 9 is not 0 | 4 | 5 { times.push(500 * cut + [0, 0, 0, 30, -90][rng.below(5)]) }
  }

  var now = 0
  for start in starts {
    // Her finger may rest there while she plays on, before it swipes.
    box = tab.bounding_box(start)
    for is_resting in [false, true] {
      if is_resting { tab.finger_down(start, box.width / 3.0, box.height / 2.0) }
      to = now + 50 * rng.below(14)
      for time in times.filter(it => now <= it < to) {
        wait(Duration.from_ms(time - now))
        now = time
        for player in [tab, twin] {
          for key in ["a", "s"] { player.press(key) }
        }
      }

      wait(Duration.from_ms(to - now))
      now = to
    }

    tab.finger_move(start, box.width / 3.0, box.height / 2.0 - 60.0)
    tab.finger_up()
    expect (start, standing(tab)) == (start, standing(twin))
  }
}

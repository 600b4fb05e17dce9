// A touch that scrolls the page is no tap. Blueberry's cuts pass every 667 ms, and Strawberry's
// every 500.
import test_tabs { BrowserTab, css, wait }
import ../helpers { FakeSpeaker, figures, last_orders, open_on_phone, play, set_delay }
import ./speaker { Speaker }

with test_tabs, Speaker = FakeSpeaker {}

fn take_over(labels: [Str]) -> BrowserTab {
  tab = open_on_phone("/", 390, 800)
  for label in labels { tab.tap("Tap {label}") }

  tab
}

fn land(tab: BrowserTab, plate: Str) { tab.finger_down(css(plate), 90.0, 120.0) }

// The finger that has landed on this plate swipes up 150 px, and lifts.
fn swipe(tab: BrowserTab, plate: Str) {
  tab.finger_move(css(plate), 90.0, -30.0)
  tab.finger_up()
}

fn scroll_from(tab: BrowserTab, plate: Str) {
  land(tab, plate)
  swipe(tab, plate)
}

fn tap_strawberry(tab: BrowserTab, gaps_ms: [Int]) {
  for gap in gaps_ms {
    wait(Duration.from_ms(gap))
    tab.tap("Strawberry fork")
  }
}

test "scrolling from either plate after a rest leaves her marks, until her next real tap" {
  set_time_limit(120s)
  plate = each("#dish-strawberry", "#still-strawberry")
  tab = take_over(["Strawberry"])
  tap_strawberry(tab, List.filled(8, 500))
  wait(3300ms)
  land(tab, plate)
  top = tab.bounding_box(css("h1")).y
  swipe(tab, plate)
  expect tab.bounding_box(css("h1")).y < top - 100.0
  expect figures(tab, "strawberry") == ["On time", "On time 8", "Streak: 8. Best: 8."]
  tap_strawberry(tab, [200])
  expect figures(tab, "strawberry") == ["On time", "On time 1", "Streak: 1. Best: 8."]
}

test "a tap that slides a little sounds and counts as it lands, and a scroll is no extra tap" {
  set_time_limit(120s)
  tab = take_over(["Strawberry"])
  tap_strawberry(tab, [500, 500])
  wait(500ms)
  land(tab, "#dish-strawberry")
  expect last_orders().parts[1].taps == 3
  tab.finger_move(css("#dish-strawberry"), 90.0, 115.0)
  wait(150ms)
  tab.finger_up()
  tap_strawberry(tab, [350])
  wait(100ms)
  scroll_from(tab, "#dish-strawberry")
  tap_strawberry(tab, [400])
  expect figures(tab, "strawberry") == ["On time", "On time 5", "Streak: 5. Best: 5."]
}

test "a new delay doesn't bring a scroll back as a tap" {
  set_time_limit(120s)
  tab = take_over(["Blueberry", "Strawberry"])
  left = [2000, 2667, 3333, 4000].map(time => (time, Text("a")))
  right = [2500, 3000, 3500, 4000].map(time => (time, Text("s")))
  play(tab, left + right, 0, 7200)
  scroll_from(tab, "#dish-blueberry")
  set_delay(tab, "100")
  for name in ["blueberry", "strawberry"] {
    expect figures(tab, name) == ["100 ms early", "Early 4", "Streak: 0. Best: 0."]
  }

  set_delay(tab, "0")
  for name in ["blueberry", "strawberry"] {
    expect figures(tab, name) == ["On time", "On time 4", "Streak: 4. Best: 4."]
  }
}

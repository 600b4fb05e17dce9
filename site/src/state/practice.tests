// Strawberry has four slices, so a cut passes every 500 ms from when the page opens.
import test_tabs { BrowserTab, css, open_tab, wait }
import ../helpers { FakeSpeaker, last_orders, open_with_parts, play, rates, sounding, taps_on }
import ../rules/cuts
import ../rules/spindle { Reading }
import ./speaker { Speaker }

with test_tabs, Speaker = FakeSpeaker {}

fn headline(tab: BrowserTab) -> Text { tab.texts(css(".report h2")).join("") }

fn mark_count(tab: BrowserTab) -> Int { tab.count(css(".report .mark")) }

// The counts that aren't 0.
fn tally(tab: BrowserTab) -> List<Text> {
  tab.texts(css(".tally li")).filter(count => not count.ends_with(" 0"))
}

test "the other parts play on, and the player's sounds only when she taps" {
  tab = open_with_parts(["Strawberry"])
  tab.key_down("s")
  tab.key_repeat("s")
  expect sounding() == [3] and last_orders().parts.map(part => part.taps) == [0, 1, 0, 0, 0]
  tab.key_up("s")
  tab.click("Hand it back")
  expect sounding() == [3, 4] and tab.count(css(".mark")) == 0
}

test "the plate shows each tap's error, and the figures add them up" {
  tab = open_with_parts(["Strawberry"], frame_rate: 60)
  play(tab, taps_on("s", [510]))
  expect headline(tab) == "On time"
  play(tab, taps_on("s", [900]))
  expect headline(tab) == "100 ms early"
  play(tab, taps_on("s", [1150]))
  expect headline(tab) == "That cut was already tapped"
  play(tab, taps_on("s", [2190]))
  expect headline(tab) == "190 ms late"
  expect tab.texts(css(".tally li")) == ["On time 1", "Early 1", "Late 1", "Extra 1", "Missed 1"]
  expect tab.texts(css(".advice, .figures .streak")) == [
    "In the last 4 turns, you were 100 ms off on average. You tend to drag.",
    "Streak: 0. Best: 1.",
  ]

  // The early tap was 0.45 of the way round, which is 162 degrees, and its cut is at the bottom.
  for plate in [".report", "#station-strawberry .turning"] {
    expect tab.attribute(css("{plate} .early > .spot"), "transform") == "translate(32.4 99.9)"
    expect tab.attribute(css("{plate} .early > .drip"), "d")
      == "M 0.0 105.0 A 105 105 0 0 0 32.4 99.9"
    expect tab.attribute(css("{plate} .missed > .spot"), "transform") == "translate(-105.0 0.0)"
  }

  expect tab.count(css("#station-blueberry .mark")) == 0
}

test "a player who's always a little early is told that she rushes" {
  tab = open_with_parts(["Strawberry"], frame_rate: 60)
  play(tab, taps_on("s", [470, 970, 1470]))
  expect tab.has_text(css(".advice"), "30 ms off on average. You tend to rush.")
  expect tab.is_visible("Streak: 3. Best: 3.")
}

test "a tap is judged by what's heard, even when that lags the page" {
  tab = open_with_parts(["Strawberry"], frame_rate: 60)
  Speaker.play.answer_next(Reading { position: cuts.to_ticks(0.25), time: 700.0 })
  play(tab, taps_on("s", [700]))
  expect headline(tab) == "On time"
}

test "Space and both plates tap once each" {
  tab = open_with_parts(["Strawberry"])
  tab.press("space")
  tab.click("Strawberry fork")
  tab.click(css(".still-plate"))
  expect mark_count(tab) == 3
  tab.click("Wipe the plate")
  tab.press("space")
  expect mark_count(tab) == 1
}

test "cutting the player's pancake wipes its plate, and removing it ends her turn" {
  tab = open_with_parts(["Strawberry"], frame_rate: 60)
  play(tab, taps_on("s", [500]))
  tab.click("More Blueberry slices")
  expect mark_count(tab) == 1
  tab.click("More Strawberry slices")
  expect mark_count(tab) == 0
  play(tab, taps_on("s", [800]))
  expect headline(tab) == "On time"
  tab.click("Remove Strawberry")
  expect tab.count(css(".report")) == 0
}

test "taking over another part keeps the first, and lets go of the new one's key" {
  tab = open_with_parts(["Strawberry"], frame_rate: 60)
  play(tab, taps_on("s", [500]))
  tab.key_down("a")
  tab.click("Tap Blueberry")
  expect sounding() == [3] and mark_count(tab) == 1
  tab.click("Pin Blueberry")
  expect sounding() == []
}

test "taps count only while the part is a beat" {
  tab = open_with_parts(["Strawberry"])
  tab.click("Stop")
  tab.press("s")
  expect headline(tab) == "Crank it to carry on"
  tab.type("Speed", "2")
  tab.click(css(".still-plate"))
  tab.key_down("s")
  expect headline(tab) == "Too fast to tap" and mark_count(tab) == 0 and sounding() == [3, 4]
}

test "taking over slows a chord to a beat, and spinning up hands the part back" {
  tab = open_tab("/")
  tab.type("Speed", "2")
  tab.click("Tap Blueberry")
  expect rates(tab) == ["90 bpm", "120 bpm"]
  tab.click("Spin up to a chord")
  expect sounding() == [3, 4] and tab.count(css(".report")) == 0
}

test "a tap's error is given to the millisecond" {
  tab = open_with_parts(["Strawberry"], frame_rate: 60)
  play(tab, taps_on("s", [617]))
  expect headline(tab) == "117 ms late"
}

test "a mark moves in by a ring when it's a turn old" {
  tab = open_with_parts(["Strawberry"], frame_rate: 60)
  play(tab, taps_on("s", [500, 2600]))
  expect tab.attribute(css(".report .on_time > .spot"), "transform") == "translate(93.0 -0.0)"
}

test "Tap leaves a part that can be tapped, for every count of slices" {
  set_time_limit(120s)

  // The slider is left alone, or put at rest or at the top before each Tap.
  pace = each("", "0", "2.55")
  tab = open_tab("/?slices=1")
  for slices in 1..=16 {
    if slices > 1 { tab.click("More Blueberry slices") }
    if pace != "" { tab.type("Speed", pace) }
    tab.click("Tap Blueberry")
    tab.press("a")
    expect (slices, headline(tab)) == (slices, "On time")
    tab.click("Hand it back")
  }
}

type WayToEight = as_it_opens | by_cutting | by_arrows | by_easing

test "tapping works at exactly eight clicks a second, however that's reached" {
  way = each(WayToEight.as_it_opens, :by_cutting, :by_arrows, :by_easing)
  tab = open_tab("/")
  tab.set_frame_rate(4)
  if way != :as_it_opens { tab.click("Tap Strawberry") }
  if way is :by_arrows | :by_easing { tab.press("right") }
  if way == :by_arrows { tab.press("left") }
  if way == :by_easing { tab.click("Ease to a beat") }
  wait(500ms)
  for _ in 0..12 { tab.click("More Strawberry slices") }
  if way == :as_it_opens { tab.click("Tap Strawberry") }
  expect rates(tab) == ["90 bpm", "480 bpm"]
  play(tab, taps_on("s", [625, 750, 875]))
  expect mark_count(tab) == 3 and tab.is_visible("Extra 0") and tab.is_visible("Missed 0")
}

test "just over eight clicks a second is too fast to tap, and isn't shown as eight" {
  tab = open_tab("/?slices=3-16")
  tab.click("Tap Strawberry")
  tab.type("Speed", "0.42")
  tab.press("s")
  expect rates(tab) == ["92 bpm", "8.1 a second"]
  expect headline(tab) == "Too fast to tap" and mark_count(tab) == 0
}

test "Tap keeps a speed that can be tapped to, and ends a sweep that would leave it" {
  tab = open_tab("/")
  tab.set_frame_rate(4)
  tab.type("Speed", "1")
  tab.click("Spin up to a chord")
  tab.click("Tap Blueberry")
  wait(1s)
  expect rates(tab) == ["463 bpm", "10 a second"] and headline(tab) == "Your turn"
}

test "an error is measured at the speed of its own tap, whatever the speed becomes" {
  // Ten slices slow the spindle to a turn in five seconds, so a cut passes every 1,250 ms.
  tab = open_tab("/?slices=10-4")
  tab.set_frame_rate(4)
  tab.click("Stop")
  tab.click("Tap Strawberry")
  play(tab, taps_on("s", [1150]))
  expect headline(tab) == "100 ms early"

  // On that cut, it speeds up to 0.875 turns a second, and the next cut is 286 ms away.
  wait(100ms)
  tab.type("Speed", "0.6")
  expect headline(tab) == "100 ms early"
  play(tab, taps_on("s", [1610]))
  expect headline(tab) == "74 ms late" and tab.has_text(css(".advice"), "were 87 ms off")
}

test "every way of tapping is timed from its own press" {
  tab = open_with_parts(["Strawberry"])
  var headlines = List<Text>()
  for target in ["Strawberry fork", css(".still-plate")] {
    for way in ["pointer", "space", "enter"] {
      wait(if headlines.is_empty() { 550ms } else { 510ms })
      if way == "pointer" { tab.click(target) } else { tab.press_in(target, way) }
      headlines.push(headline(tab))
    }
  }

  expect headlines == [50, 60, 70, 80, 90, 100].map(error => "{error} ms late")
}

test "a pause to read the plate isn't marked as missed" {
  tab = open_with_parts(["Strawberry"])
  play(tab, taps_on("s", [500, 1000, 1500, 2000]))
  wait(9900ms)
  expect mark_count(tab) == 4 and tally(tab) == ["On time 4"]
  play(tab, taps_on("s", [12_000]))
  expect mark_count(tab) == 1 and tally(tab) == ["On time 1"]
  expect tab.is_visible("Streak: 1. Best: 4.")

  // The speaker clicks as this count rises, so a rest mustn't reset it.
  expect last_orders().parts[1].taps == 5
}

test "a rest is at least a whole turn's cuts, and at least two" {
  (slices, times, expected) = each(
    ("3-4", [500, 2500], "On time 2, Missed 3"),
    ("3-4", [500, 3000], "On time 1"),
    ("1", [2000, 6000], "On time 2, Missed 1"),
    ("1", [2000, 8000], "On time 1"),
  )

  (label, key) = if slices == "1" { ("Blueberry", "a") } else { ("Strawberry", "s") }
  tab = open_with_parts([label], address: "/?slices={slices}")
  play(tab, taps_on(key, times))
  expect tally(tab).join(", ") == expected
}

test "the advice starts afresh after a rest" {
  tab = open_with_parts(["Strawberry"])
  play(tab, taps_on("s", [400, 3010]))
  expect tab.texts(css(".advice")) == ["In the last 4 turns, you were 10 ms off on average."]
}

test "a stray tap doesn't rob the accurate one" {
  tab = open_with_parts(["Strawberry"])
  var headlines = List<Text>()
  for time in [500, 800, 1000, 1500] {
    play(tab, taps_on("s", [time]))
    headlines.push(headline(tab))
    expect last_orders().parts[1].taps == headlines.size
  }

  expect headlines == ["On time", "200 ms early", "On time", "On time"]
  expect tally(tab) == ["On time 3", "Extra 1"]
  expect tab.texts(css(".advice, .figures .streak"))
    == ["In the last 4 turns, you were 0 ms off on average.", "Streak: 2. Best: 2."]

  // The tap at 800 ms was 0.4 of the way round, which is 144 degrees.
  expect tab.attribute(css(".report .extra > .spot"), "transform") == "translate(61.7 84.9)"
}

test "of two taps that are as far from their cut, the first is credited" {
  tab = open_with_parts(["Strawberry"], frame_rate: 60)
  play(tab, taps_on("s", [900]))
  expect headline(tab) == "100 ms early"
  play(tab, taps_on("s", [1100]))
  expect headline(tab) == "That cut was already tapped" and tally(tab) == ["Early 1", "Extra 1"]
}

test "a report says whose it is, and which key taps it" {
  tab = open_with_parts(["Strawberry"])
  expect tab.texts(css(".owner")) == ["Strawberry S"]
  expect tab.name_of(css(".report")) == "Strawberry S"
}

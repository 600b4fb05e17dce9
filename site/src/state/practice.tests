// Taking a part over, and which presses are taps. Strawberry's cuts pass every 500 ms.
import test_tabs { css, open_tab, wait }
import ../helpers {
  FakeSpeaker, last_orders, mark_count, open_with_parts, play, rates, shown_headline, sounding,
  taps_on,
}
import ./speaker { Speaker }

with test_tabs, Speaker = FakeSpeaker {}

type WayToEight = as_it_opens | by_cutting | by_arrows | by_easing

test "the other parts play on, and the player's sounds only when she taps" {
  tab = open_with_parts(["Strawberry"])
  tab.key_down("s")
  tab.key_repeat("s")
  expect sounding() == [3] and last_orders().parts.map(part => part.taps_made) == [0, 1, 0, 0, 0]
  tab.key_up("s")
  tab.click("Hand it back")
  expect sounding() == [3, 4] and tab.count(css(".mark")) == 0
}

test "taking over another part keeps the first, and lets go of the new one's key" {
  tab = open_with_parts(["Strawberry"], frame_rate: 60)
  play(tab, taps_on("s", [500]))
  tab.key_down("a")
  tab.click("Tap Blueberry")
  expect sounding() == [3] and mark_count(tab) == 1
  tab.click("Pin Blueberry")
  expect sounding() == []
}

test "cutting the player's pancake wipes its plate, and removing it ends her part" {
  tab = open_with_parts(["Strawberry"], frame_rate: 60)
  play(tab, taps_on("s", [500]))
  tab.click("More Blueberry slices")
  expect mark_count(tab) == 1
  tab.click("More Strawberry slices")
  expect mark_count(tab) == 0
  play(tab, taps_on("s", [800]))
  expect shown_headline(tab) == "On time"
  tab.click("Remove Strawberry")
  expect tab.count(css(".report")) == 0
}

test "Space and both plates tap once each" {
  tab = open_with_parts(["Strawberry"])
  tab.press("space")
  tab.click("Strawberry fork")
  tab.click(css(".still-plate"))
  expect mark_count(tab) == 3
  tab.click("Wipe the plate")
  tab.press("space")
  expect mark_count(tab) == 1
}

test "every way of tapping is timed from its own press" {
  tab = open_with_parts(["Strawberry"])
  var headlines = List<Text>()
  for target in ["Strawberry fork", css(".still-plate")] {
    for way in ["pointer", "space", "enter"] {
      wait(if headlines.is_empty() { 550ms } else { 510ms })
      if way == "pointer" { tab.click(target) } else { tab.press_in(target, way) }
      headlines.push(shown_headline(tab))
    }
  }

  expect headlines == [50, 60, 70, 80, 90, 100].map(error => "{error} ms late")
}

test "taps count only while the part is a beat" {
  tab = open_with_parts(["Strawberry"])
  tab.click("Stop")
  tab.press("s")
  expect shown_headline(tab) == "Crank it to carry on"
  tab.type("Speed", "2")
  tab.click(css(".still-plate"))
  tab.key_down("s")
  expect shown_headline(tab) == "Too fast to tap" and mark_count(tab) == 0 and sounding() == [3, 4]
}

test "tapping works at exactly eight clicks a second, however that's reached" {
  way = each(WayToEight.as_it_opens, :by_cutting, :by_arrows, :by_easing)
  tab = open_tab("/")
  tab.set_frame_rate(4)
  if way != :as_it_opens { tab.click("Tap Strawberry") }
  if way is :by_arrows | :by_easing { tab.press("right") }
  if way == :by_arrows { tab.press("left") }
  if way == :by_easing { tab.click("Ease to a beat") }
  wait(500ms)
  for _ in 0..12 { tab.click("More Strawberry slices") }
  if way == :as_it_opens { tab.click("Tap Strawberry") }
  expect rates(tab) == ["90 bpm", "480 bpm"]
  play(tab, taps_on("s", [625, 750, 875]))
  expect mark_count(tab) == 3 and tab.is_visible("Extra 0") and tab.is_visible("Missed 0")
}

test "just over eight clicks a second is too fast to tap, and isn't shown as eight" {
  tab = open_tab("/?slices=3-16")
  tab.click("Tap Strawberry")
  tab.type("Speed", "0.42")
  tab.press("s")
  expect rates(tab) == ["92 bpm", "8.1 a second"]
  expect shown_headline(tab) == "Too fast to tap" and mark_count(tab) == 0
}

test "taking over slows a chord to a beat, and spinning up hands the part back" {
  tab = open_tab("/")
  tab.type("Speed", "2")
  tab.click("Tap Blueberry")
  expect rates(tab) == ["90 bpm", "120 bpm"]
  tab.click("Spin up to a chord")
  expect sounding() == [3, 4] and tab.count(css(".report")) == 0
}

test "Tap keeps a speed that can be tapped to, and ends a sweep that would leave it" {
  tab = open_tab("/")
  tab.set_frame_rate(4)
  tab.type("Speed", "1")
  tab.click("Spin up to a chord")
  tab.click("Tap Blueberry")
  wait(1s)
  expect rates(tab) == ["463 bpm", "10 a second"] and shown_headline(tab) == "Your turn"
}

test "Tap leaves a part that can be tapped, for every count of slices" {
  set_time_limit(120s)

  // The slider is left alone, or put at rest or at the top before each Tap.
  pace = each("", "0", "2.55")
  tab = open_tab("/?slices=1")
  for slices in 1..=16 {
    if slices > 1 { tab.click("More Blueberry slices") }
    if pace != "" { tab.type("Speed", pace) }
    tab.click("Tap Blueberry")
    tab.press("a")
    expect (slices, shown_headline(tab)) == (slices, "On time")
    tab.click("Hand it back")
  }
}

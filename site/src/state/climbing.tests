// When Climb takes a step, and how large. Three against four opens at 90 and 120 bpm, where a turn
// takes 2,000 ms.
import test_tabs { wait }
import ../helpers {
  FakeSpeaker, climb_from, climb_status, figures, in_time, open_with_parts, play, set_delay,
  set_tempo,
}
import ./speaker { Speaker }

with test_tabs, Speaker = FakeSpeaker {}

fn both_in_time(from: F64, turn_ms: F64, turns: Int) -> List<(Int, Text)> {
  in_time("a", 3, from, turn_ms, turns) + in_time("s", 4, from, turn_ms, turns)
}

test "four clean turns raise her busiest part by 4 bpm, and the others follow" {
  set_time_limit(120s)
  tab = open_with_parts(["Blueberry", "Strawberry"])
  tab.click("Climb")
  play(tab, both_in_time(2000.0, 2000.0, 4), until: 9900)
  expect climb_status(tab) == "90 bpm, 120 bpm, Clean turns: 3 of 4."
  wait(200ms)
  expect climb_status(tab) == "93 bpm, 124 bpm, Clean turns: 0 of 4."
  expect figures(tab, "blueberry") == ["On time", "On time 12", "Streak: 12. Best: 12."]
  expect figures(tab, "strawberry") == ["On time", "On time 16", "Streak: 16. Best: 16."]
}

test "the turn that begins at a step up counts toward the next" {
  set_time_limit(120s)
  tab = open_with_parts(["Blueberry", "Strawberry"])
  tab.click("Climb")

  // A sweep that has ended mustn't pull the speed back.
  tab.click("Ease to a beat")
  taps = both_in_time(2000.0, 2000.0, 4) + both_in_time(10_000.0, 240_000.0 / 124.0, 4)
  play(tab, taps, until: 12_100)
  expect climb_status(tab) == "93 bpm, 124 bpm, Clean turns: 1 of 4."
  play(tab, taps, until: 17_800)
  expect climb_status(tab) == "96 bpm, 128 bpm, Clean turns: 0 of 4."
  expect figures(tab, "strawberry") == ["On time", "On time 16", "Streak: 32. Best: 32."]
}

test "the step is her own busiest part's, and not that of a pancake that isn't hers" {
  tab = open_with_parts(["Blueberry"], address: "/?slices=1-4")
  climb_from(tab, "Blueberry", "120")
  play(tab, in_time("a", 1, 500.0, 500.0, 4), until: 2800)
  expect climb_status(tab) == "124 bpm, 8.3 a second, Clean turns: 0 of 4."
}

test "Climb stops at 480 bpm, where her taps are still judged" {
  set_time_limit(120s)
  tab = open_with_parts(["Strawberry"], frame_rate: 20)
  climb_from(tab, "Strawberry", "478")

  // A turn takes 502 ms, and then 500.
  turn_ms = 240_000.0 / 478.0
  taps = in_time("s", 4, turn_ms, turn_ms, 4) + in_time("s", 4, 5.0 * turn_ms, 500.0, 4)
  var seen = List<Text>()
  for time in [2450, 2600, 4450, 4600] {
    play(tab, taps, until: time)
    seen.push(climb_status(tab))
  }

  expect seen == [
    "359 bpm, 478 bpm, Clean turns: 3 of 4.", "360 bpm, 480 bpm, Clean turns: 0 of 4.",
    "360 bpm, 480 bpm, Clean turns: 3 of 4.", "360 bpm, 480 bpm, Clean turns: 0 of 4.",
  ]

  expect figures(tab, "strawberry") == ["On time", "On time 16", "Streak: 32. Best: 32."]
  tab.press("s")
  expect tab.is_visible("Missed 1")
}

test "an extra tap spoils its turn, which is judged at the line that ends it" {
  set_time_limit(120s)
  tab = open_with_parts(["Blueberry", "Strawberry"])
  tab.click("Climb")
  taps = both_in_time(2000.0, 2000.0, 4) + [(4800, Text("a"))]
  play(tab, taps, until: 5900)
  expect tab.is_visible("Clean turns: 1 of 4.")
  play(tab, taps, until: 6100)
  expect tab.is_visible("Clean turns: 0 of 4.")
  play(tab, taps, until: 10_100)
  expect climb_status(tab) == "90 bpm, 120 bpm, Clean turns: 2 of 4."
}

test "one hand's clean turns don't count without the other's, and none do while Climb is off" {
  set_time_limit(120s)
  tab = open_with_parts(["Blueberry", "Strawberry"])
  keys = each("a", "s", "as")
  if keys != "as" { tab.click("Climb") }
  play(tab, both_in_time(2000.0, 2000.0, 4).filter(it => keys.contains(it.1)), until: 10_100)
  if keys == "as" { tab.click("Climb") }
  expect climb_status(tab) == "90 bpm, 120 bpm, Clean turns: 0 of 4."
}

test "with a delay, a turn is judged and the step is taken that much after the line" {
  set_time_limit(120s)
  tab = open_with_parts(["Strawberry"])
  set_delay(tab, "180")
  tab.click("Climb")
  taps = in_time("s", 4, 2180.0, 2000.0, 4)
  var seen = List<Text>()
  for time in [4170, 4190, 10_100, 10_170, 10_190, 10_300] {
    play(tab, taps, until: time)
    seen.push(climb_status(tab))
  }

  expect seen == [
    "90 bpm, 120 bpm, Clean turns: 0 of 4.", "90 bpm, 120 bpm, Clean turns: 1 of 4.",
    "90 bpm, 120 bpm, Clean turns: 3 of 4.", "90 bpm, 120 bpm, Clean turns: 3 of 4.",
    "93 bpm, 124 bpm, Clean turns: 0 of 4.", "93 bpm, 124 bpm, Clean turns: 0 of 4.",
  ]
}

test "she stays on time through a step, though the old speed is still in her ears" {
  set_time_limit(120s)
  tab = open_with_parts(["Blueberry"], address: "/?slices=1")
  set_tempo(tab, "Blueberry", "20")
  set_delay(tab, "500")
  tab.click("Climb")

  // The step comes at 15,500 ms, just before she answers the click from 15,000. A sixth of the turn
  // has gone by then, and the rest takes 2,083 ms at 24 bpm.
  taps = in_time("a", 1, 3500.0, 3000.0, 4) + [(15_510, Text("a")), (18_083, Text("a"))]
  play(tab, taps, until: 15_600)
  expect climb_status(tab) == "24 bpm, Clean turns: 0 of 4."
  play(tab, taps, until: 18_100)
  expect climb_status(tab) == "24 bpm, Clean turns: 1 of 4."
  expect figures(tab, "blueberry") == ["On time", "On time 4", "Streak: 6. Best: 6."]
}

test "a delay of several turns holds the count back, and loses none of them" {
  set_time_limit(120s)
  tab = open_with_parts(["Blueberry"], address: "/?slices=1", frame_rate: 20)
  set_tempo(tab, "Blueberry", "400")
  set_delay(tab, "500")
  tab.click("Climb")

  // A turn takes 150 ms, and the old speed lasts until 1,250.
  taps = in_time("a", 1, 650.0, 150.0, 8)
  play(tab, taps, until: 1240)
  expect climb_status(tab) == "400 bpm, Clean turns: 3 of 4."
  play(tab, taps, until: 1720)
  expect climb_status(tab) == "404 bpm, Clean turns: 3 of 4."
  play(tab, taps, until: 1860)
  expect climb_status(tab) == "408 bpm, Clean turns: 0 of 4."
}

// Three against four opens at 90 and 120 bpm, where a turn takes 2,000 ms.
import test_tabs { BrowserTab, css, open_tab, role, wait }
import ../helpers { FakeSpeaker, climb_from, figures, open_with_parts, play, set_delay, set_tempo }
import ./speaker { Speaker }

with test_tabs, Speaker = FakeSpeaker {}

// A tap at every cut of a part, for some turns from a starting line. The times are in ms.
fn in_time(key: Str, slices: Int, from: F64, turn_ms: F64, turns: Int) -> List<(Int, Text)> {
  List.filled_by(slices * turns, cut => {
    ((from + turn_ms * F64(cut) / F64(slices)).round().to_int_clamped(), Text(key))
  })
}

fn both_in_time(from: F64, turn_ms: F64, turns: Int) -> List<(Int, Text)> {
  in_time("a", 3, from, turn_ms, turns) + in_time("s", 4, from, turn_ms, turns)
}

fn progress(tab: BrowserTab) -> Text { tab.texts(css("#clean-turns, .rate")).join(", ") }

test "Climb is there while she has a part, and starts off each time" {
  tab = open_tab("/?slices=4-5-6")
  switch = role(:switch, "Climb")
  expect tab.count(switch) == 0
  tab.click("Tap Blueberry")
  expect not tab.is_checked(switch) and not tab.is_visible("Clean turns: 0 of 4.")
  tab.click(switch)
  tab.press("space")
  expect tab.count(css(".report .mark")) == 1
  for label in ["Tap Strawberry", "Tap Kiwi", "Tap Strawberry"] { tab.click(label) }

  expect tab.is_checked(switch) and tab.is_visible("Clean turns: 0 of 4.")
  tab.click(each("Hand it back", "Remove Kiwi", "Hemiola 2:3", "Spin up to a chord"))
  expect tab.count(switch) == 0
  tab.click("Tap Blueberry")
  expect not tab.is_checked(switch)
}

test "four clean turns raise her busiest part by 4 bpm, and the others follow" {
  set_time_limit(120s)
  tab = open_with_parts(["Blueberry", "Strawberry"])
  tab.click("Climb")
  play(tab, both_in_time(2000.0, 2000.0, 4), until: 9900)
  expect progress(tab) == "90 bpm, 120 bpm, Clean turns: 3 of 4."
  wait(200ms)
  expect progress(tab) == "93 bpm, 124 bpm, Clean turns: 0 of 4."
  expect figures(tab, "blueberry") == ["On time", "On time 12", "Streak: 12. Best: 12."]
  expect figures(tab, "strawberry") == ["On time", "On time 16", "Streak: 16. Best: 16."]
}

test "the turn that begins at a step up counts toward the next" {
  set_time_limit(120s)
  tab = open_with_parts(["Blueberry", "Strawberry"])
  tab.click("Climb")

  // A sweep that has ended mustn't pull the speed back.
  tab.click("Ease to a beat")
  taps = both_in_time(2000.0, 2000.0, 4) + both_in_time(10_000.0, 240_000.0 / 124.0, 4)
  play(tab, taps, until: 12_100)
  expect progress(tab) == "93 bpm, 124 bpm, Clean turns: 1 of 4."
  play(tab, taps, until: 17_800)
  expect progress(tab) == "96 bpm, 128 bpm, Clean turns: 0 of 4."
  expect figures(tab, "strawberry") == ["On time", "On time 16", "Streak: 32. Best: 32."]
}

test "an extra tap spoils its turn, which is judged at the line that ends it" {
  set_time_limit(120s)
  tab = open_with_parts(["Blueberry", "Strawberry"])
  tab.click("Climb")
  taps = both_in_time(2000.0, 2000.0, 4) + [(4800, Text("a"))]
  play(tab, taps, until: 5900)
  expect tab.is_visible("Clean turns: 1 of 4.")
  play(tab, taps, until: 6100)
  expect tab.is_visible("Clean turns: 0 of 4.")
  play(tab, taps, until: 10_100)
  expect progress(tab) == "90 bpm, 120 bpm, Clean turns: 2 of 4."
}

test "one hand's clean turns don't count without the other's, and none do while Climb is off" {
  set_time_limit(120s)
  tab = open_with_parts(["Blueberry", "Strawberry"])
  keys = each("a", "s", "as")
  if keys != "as" { tab.click("Climb") }
  play(tab, both_in_time(2000.0, 2000.0, 4).filter(it => keys.contains(it.1)), until: 10_100)
  if keys == "as" { tab.click("Climb") }
  expect progress(tab) == "90 bpm, 120 bpm, Clean turns: 0 of 4."
}

test "Climb stops at 480 bpm, where her taps are still judged" {
  set_time_limit(120s)
  tab = open_with_parts(["Strawberry"], frame_rate: 20)
  climb_from(tab, "Strawberry", "478")

  // A turn takes 502 ms, and then 500.
  turn_ms = 240_000.0 / 478.0
  taps = in_time("s", 4, turn_ms, turn_ms, 4) + in_time("s", 4, 5.0 * turn_ms, 500.0, 4)
  var seen = List<Text>()
  for time in [2450, 2600, 4450, 4600] {
    play(tab, taps, until: time)
    seen.push(progress(tab))
  }

  expect seen == [
    "359 bpm, 478 bpm, Clean turns: 3 of 4.", "360 bpm, 480 bpm, Clean turns: 0 of 4.",
    "360 bpm, 480 bpm, Clean turns: 3 of 4.", "360 bpm, 480 bpm, Clean turns: 0 of 4.",
  ]

  expect figures(tab, "strawberry") == ["On time", "On time 16", "Streak: 32. Best: 32."]
  tab.press("s")
  expect tab.is_visible("Missed 1")
}

test "the step is her own busiest part's, and not that of a pancake that isn't hers" {
  tab = open_with_parts(["Blueberry"], address: "/?slices=1-4")
  climb_from(tab, "Blueberry", "120")
  play(tab, in_time("a", 1, 500.0, 500.0, 4), until: 2800)
  expect progress(tab) == "124 bpm, 8.3 a second, Clean turns: 0 of 4."
}

// The button that she presses, or the keys, or the tempo that she types for Blueberry, or a delay.
type Move = click(Text) | press(Text) | type_tempo(Text) | type_delay(Text)

// She taps Blueberry's one cut every 500 ms, and makes these moves 100 ms into her third turn. This
// gives the count just afterward, and after the next two starting lines.
fn counts_after(moves: [Move], first_moves: [Move] = []) -> Text {
  tab = open_with_parts(["Blueberry"], address: "/?slices=1-1-2")
  set_tempo(tab, "Blueberry", "120")
  make(tab, first_moves)
  tab.click("Climb")
  taps = in_time("a", 1, 500.0, 500.0, 4) + in_time("s", 1, 500.0, 500.0, 4)
  play(tab, taps, until: 1600)
  expect tab.is_visible("Clean turns: 2 of 4.")
  make(tab, moves)
  var counts = tab.texts(css("#clean-turns"))
  for time in [2100, 2600] {
    play(tab, taps, until: time)
    counts += tab.texts(css("#clean-turns"))
  }

  counts.map(it => it.replace("Clean turns: ", "").replace(" of 4.", "")).join(" ")
}

fn make(tab: BrowserTab, moves: [Move]) {
  for move in moves {
    match move {
      :click(target) => tab.click(target)
      :press(key) => tab.press(key)
      :type_tempo(text) => set_tempo(tab, "Blueberry", text)
      :type_delay(text) => set_delay(tab, text)
    }
  }
}

test "switching Climb on, a new speed or a new part starts the count again from the next turn" {
  set_time_limit(120s)
  moves: List<Move> = each(
    [:click("Climb"), :click("Climb")],
    [:type_tempo("121")],
    [:press("right"), :press("left")],
    [:click("Tap Strawberry")],
  )

  expect counts_after(moves) == "0 0 1"
}

test "so does handing back, removing, recutting or wiping either part" {
  set_time_limit(120s)
  moves: List<Move> = each(
    [:click("Tap Strawberry")],
    [:click("Remove Strawberry")],
    [:click("More Strawberry slices"), :click("Fewer Strawberry slices")],
    [:click(css("#report-strawberry button", text: "Wipe the plate"))],
  )

  expect counts_after(moves, first_moves: [:click("Tap Strawberry")]) == "0 0 1"
}

test "the count outlasts a pin, the other pancakes, and a tempo that's refused or the same" {
  moves: List<Move> = [
    :click("Pin Blueberry"), :click("More Kiwi slices"), :click("Remove Kiwi"),
    :click("Add a pancake"), :type_tempo("19"), :type_tempo("120"),
  ]

  expect counts_after(moves) == "2 3 0"
}

test "a sweep or a hand on the crank starts the count again" {
  tab = open_with_parts(["Blueberry"], address: "/?slices=1", frame_rate: 10)
  climb_from(tab, "Blueberry", "120")
  play(tab, in_time("a", 1, 500.0, 500.0, 2), until: 1550)
  expect tab.is_visible("Clean turns: 2 of 4.")
  if each(true, false) {
    tab.click("Ease to a beat")
  } else {
    tab.hover(css(".crank"))
    tab.pointer_down()
  }

  wait(100ms)
  expect tab.is_visible("Clean turns: 0 of 4.")
}

test "a new delay starts the count again, but not one that's refused or the same" {
  set_time_limit(120s)
  (text, expected) = each(("10", "0 0 1"), ("501", "2 3 0"), ("0", "2 3 0"))
  expect counts_after([:type_delay(text)]) == expected
}

test "with a delay, a turn is judged and the step is taken that much after the line" {
  set_time_limit(120s)
  tab = open_with_parts(["Strawberry"])
  set_delay(tab, "180")
  tab.click("Climb")
  taps = in_time("s", 4, 2180.0, 2000.0, 4)
  var seen = List<Text>()
  for time in [4170, 4190, 10_100, 10_170, 10_190, 10_300] {
    play(tab, taps, until: time)
    seen.push(progress(tab))
  }

  expect seen == [
    "90 bpm, 120 bpm, Clean turns: 0 of 4.", "90 bpm, 120 bpm, Clean turns: 1 of 4.",
    "90 bpm, 120 bpm, Clean turns: 3 of 4.", "90 bpm, 120 bpm, Clean turns: 3 of 4.",
    "93 bpm, 124 bpm, Clean turns: 0 of 4.", "93 bpm, 124 bpm, Clean turns: 0 of 4.",
  ]
}

test "she stays on time through a step, though the old speed is still in her ears" {
  set_time_limit(120s)
  tab = open_with_parts(["Blueberry"], address: "/?slices=1")
  set_tempo(tab, "Blueberry", "20")
  set_delay(tab, "500")
  tab.click("Climb")

  // The step comes at 15,500 ms, just before she answers the click from 15,000. A sixth of the turn
  // has gone by then, and the rest takes 2,083 ms at 24 bpm.
  taps = in_time("a", 1, 3500.0, 3000.0, 4) + [(15_510, Text("a")), (18_083, Text("a"))]
  play(tab, taps, until: 15_600)
  expect progress(tab) == "24 bpm, Clean turns: 0 of 4."
  play(tab, taps, until: 18_100)
  expect progress(tab) == "24 bpm, Clean turns: 1 of 4."
  expect figures(tab, "blueberry") == ["On time", "On time 4", "Streak: 6. Best: 6."]
}

test "a delay of several turns holds the count back, and loses none of them" {
  set_time_limit(120s)
  tab = open_with_parts(["Blueberry"], address: "/?slices=1", frame_rate: 20)
  set_tempo(tab, "Blueberry", "400")
  set_delay(tab, "500")
  tab.click("Climb")

  // A turn takes 150 ms, and the old speed lasts until 1,250.
  taps = in_time("a", 1, 650.0, 150.0, 8)
  play(tab, taps, until: 1240)
  expect progress(tab) == "400 bpm, Clean turns: 3 of 4."
  play(tab, taps, until: 1720)
  expect progress(tab) == "404 bpm, Clean turns: 3 of 4."
  play(tab, taps, until: 1860)
  expect progress(tab) == "408 bpm, Clean turns: 0 of 4."
}

test "typing a tempo that Climb has reached changes nothing, under either pancake" {
  set_time_limit(120s)
  tab = open_with_parts(["Strawberry"])
  tab.click("Climb")
  at_128 = 10_000.0 + 4.0 * 240_000.0 / 124.0
  taps = in_time("s", 4, 2000.0, 2000.0, 4)
    + in_time("s", 4, 10_000.0, 240_000.0 / 124.0, 4)
    + in_time("s", 4, at_128, 1875.0, 4)
  play(tab, taps, until: 23_600)
  expect progress(tab) == "96 bpm, 128 bpm, Clean turns: 3 of 4."
  if each(true, false) {
    for (label, bpm) in [("Strawberry", "128"), ("Blueberry", "96")] { set_tempo(tab, label, bpm) }

    expect progress(tab) == "96 bpm, 128 bpm, Clean turns: 3 of 4."
    play(tab, taps, until: 25_600)
    expect progress(tab) == "99 bpm, 132 bpm, Clean turns: 0 of 4."
  } else {
    set_tempo(tab, "Strawberry", "129")
    expect progress(tab) == "97 bpm, 129 bpm, Clean turns: 0 of 4."
  }
}

test "typing a tempo that's only shown rounded to that number is a change" {
  set_time_limit(120s)
  tab = open_with_parts(["Blueberry"])
  tab.click("Climb")
  taps = in_time("a", 3, 2000.0, 2000.0, 4) + in_time("a", 3, 10_000.0, 180_000.0 / 94.0, 2)
  play(tab, taps, until: 14_100)
  set_tempo(tab, "Blueberry", "94")
  expect progress(tab) == "94 bpm, 125 bpm, Clean turns: 2 of 4."
  set_tempo(tab, "Strawberry", "125")
  expect progress(tab) == "94 bpm, 125 bpm, Clean turns: 0 of 4."
}

test "nor is it a change to ask for the speed in force after a trip through the crank's gears" {
  (bpm, trip, again): (Text, List<Move>, Move) = each(
    ("120", [:press("right"), :press("left")], :type_tempo("120")),
    ("480", [:press("left"), :press("right")], :type_tempo("480")),
    ("30", [:press("right"), :press("left")], :click("Ease to a beat")),
  )

  tab = open_with_parts(["Blueberry"], address: "/?slices=1", frame_rate: 20)
  make(tab, [Move.type_tempo(bpm)] + trip + [Move.click("Climb")])
  turn_ms = 60_000 / (bpm.to_int() else panic("not a tempo"))
  play(tab, [(turn_ms, "a")], until: 2 * turn_ms + 60)
  make(tab, [again])
  wait(55ms)
  expect progress(tab) == "{bpm} bpm, Clean turns: 1 of 4."
}

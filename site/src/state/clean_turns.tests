// What starts Climb's count of clean turns again, and what leaves it alone.
import test_tabs { BrowserTab, css, wait }
import ../helpers {
  FakeSpeaker, climb_from, climb_status, figures, in_time, open_with_parts, play, set_delay,
  set_tempo, shown_headline,
}
import ./speaker { Speaker }

with test_tabs, Speaker = FakeSpeaker {}

// The button that she presses, or the keys, or the tempo that she types for Blueberry, or a delay.
type Move = click(Text) | press(Text) | type_tempo(Text) | type_delay(Text)

fn make(tab: BrowserTab, moves: [Move]) {
  for move in moves {
    match move {
      :click(target) => tab.click(target)
      :press(key) => tab.press(key)
      :type_tempo(text) => set_tempo(tab, "Blueberry", text)
      :type_delay(text) => set_delay(tab, text)
    }
  }
}

// She taps Blueberry's one cut every 500 ms, and makes these moves 100 ms into her third turn. This
// gives the count just afterward, and after the next two starting lines.
fn counts_after(moves: [Move], first_moves: [Move] = []) -> Text {
  tab = open_with_parts(["Blueberry"], address: "/?slices=1-1-2")
  set_tempo(tab, "Blueberry", "120")
  make(tab, first_moves)
  tab.click("Climb")
  taps = in_time("a", 1, 500.0, 500.0, 4) + in_time("s", 1, 500.0, 500.0, 4)
  play(tab, taps, until: 1600)
  expect tab.is_visible("Clean turns: 2 of 4.")
  make(tab, moves)
  var counts = tab.texts(css("#clean-turns"))
  for time in [2100, 2600] {
    play(tab, taps, until: time)
    counts += tab.texts(css("#clean-turns"))
  }

  counts.map(it => it.replace("Clean turns: ", "").replace(" of 4.", "")).join(" ")
}

test "switching Climb on, a new speed or a new part starts the count again from the next turn" {
  set_time_limit(120s)
  moves: List<Move> = each(
    [:click("Climb"), :click("Climb")],
    [:type_tempo("121")],
    [:press("right"), :press("left")],
    [:click("Tap Strawberry")],
  )

  expect counts_after(moves) == "0 0 1"
}

test "handing back, removing, recutting or wiping either part starts the count again" {
  set_time_limit(120s)
  moves: List<Move> = each(
    [:click("Tap Strawberry")],
    [:click("Remove Strawberry")],
    [:click("More Strawberry slices"), :click("Fewer Strawberry slices")],
    [:click(css("#report-strawberry button", text: "Wipe the plate"))],
  )

  expect counts_after(moves, first_moves: [:click("Tap Strawberry")]) == "0 0 1"
}

test "a sweep or a hand on the crank starts the count again" {
  tab = open_with_parts(["Blueberry"], address: "/?slices=1", frame_rate: 10)
  climb_from(tab, "Blueberry", "120")
  play(tab, in_time("a", 1, 500.0, 500.0, 2), until: 1550)
  expect tab.is_visible("Clean turns: 2 of 4.")
  if each(true, false) {
    tab.click("Ease to a beat")
  } else {
    tab.hover(css(".crank"))
    tab.pointer_down()
  }

  wait(100ms)
  expect tab.is_visible("Clean turns: 0 of 4.")
}

test "a new delay starts the count again, but not one that's refused or the same" {
  set_time_limit(120s)
  (text, expected) = each(("10", "0 0 1"), ("501", "2 3 0"), ("0", "2 3 0"))
  expect counts_after([:type_delay(text)]) == expected
}

test "a tap that can't be judged spoils its turn and ends her streak, but isn't missed" {
  tab = open_with_parts(["Strawberry"])
  tab.click("Climb")
  taps = in_time("s", 4, 2000.0, 2000.0, 3)
  play(tab, taps, until: 4400)
  Speaker.hear.answer_next(:unclear)
  play(tab, taps, until: 4600)
  expect shown_headline(tab) == "Can’t judge that tap" and tab.is_visible("Clean turns: 1 of 4.")
  play(tab, taps, until: 6200)
  expect tab.is_visible("Clean turns: 0 of 4.")
  play(tab, taps, until: 8200)
  expect figures(tab, "strawberry") == ["On time", "On time 11", "Streak: 6. Best: 6."]
  expect tab.is_visible("Clean turns: 1 of 4.")
}

test "the turn that's drawn as Climb goes on doesn't count, though she hasn't yet heard it begin" {
  set_time_limit(120s)
  tab = open_with_parts(["Strawberry"])
  set_delay(tab, "180")
  wait(2100ms)
  tab.click("Climb")
  taps = in_time("s", 4, 2180.0, 2000.0, 6)
  play(tab, taps, until: 10_300)
  expect climb_status(tab) == "90 bpm, 120 bpm, Clean turns: 3 of 4."
  play(tab, taps, until: 12_300)
  expect climb_status(tab) == "93 bpm, 124 bpm, Clean turns: 0 of 4."
}

test "typing a tempo that's only shown rounded to that number starts the count again" {
  set_time_limit(120s)
  tab = open_with_parts(["Blueberry"])
  tab.click("Climb")
  taps = in_time("a", 3, 2000.0, 2000.0, 4) + in_time("a", 3, 10_000.0, 180_000.0 / 94.0, 2)
  play(tab, taps, until: 14_100)
  set_tempo(tab, "Blueberry", "94")
  expect climb_status(tab) == "94 bpm, 125 bpm, Clean turns: 2 of 4."
  set_tempo(tab, "Strawberry", "125")
  expect climb_status(tab) == "94 bpm, 125 bpm, Clean turns: 0 of 4."
}

test "the count outlasts a pin, the other pancakes, and a tempo that's refused or the same" {
  moves: List<Move> = [
    :click("Pin Blueberry"), :click("More Kiwi slices"), :click("Remove Kiwi"),
    :click("Add a pancake"), :type_tempo("19"), :type_tempo("120"),
  ]

  expect counts_after(moves) == "2 3 0"
}

test "typing a tempo that Climb has reached changes nothing, under either pancake" {
  set_time_limit(120s)
  tab = open_with_parts(["Strawberry"])
  tab.click("Climb")
  at_128 = 10_000.0 + 4.0 * 240_000.0 / 124.0
  taps = in_time("s", 4, 2000.0, 2000.0, 4)
    + in_time("s", 4, 10_000.0, 240_000.0 / 124.0, 4)
    + in_time("s", 4, at_128, 1875.0, 4)
  play(tab, taps, until: 23_600)
  expect climb_status(tab) == "96 bpm, 128 bpm, Clean turns: 3 of 4."
  if each(true, false) {
    for (label, bpm) in [("Strawberry", "128"), ("Blueberry", "96")] { set_tempo(tab, label, bpm) }

    expect climb_status(tab) == "96 bpm, 128 bpm, Clean turns: 3 of 4."
    play(tab, taps, until: 25_600)
    expect climb_status(tab) == "99 bpm, 132 bpm, Clean turns: 0 of 4."
  } else {
    set_tempo(tab, "Strawberry", "129")
    expect climb_status(tab) == "97 bpm, 129 bpm, Clean turns: 0 of 4."
  }
}

test "the count outlasts asking for the speed in force after a trip through the crank's gears" {
  (bpm, trip, again): (Text, List<Move>, Move) = each(
    ("120", [:press("right"), :press("left")], :type_tempo("120")),
    ("480", [:press("left"), :press("right")], :type_tempo("480")),
    ("30", [:press("right"), :press("left")], :click("Ease to a beat")),
  )

  tab = open_with_parts(["Blueberry"], address: "/?slices=1", frame_rate: 20)
  make(tab, [Move.type_tempo(bpm)] + trip + [Move.click("Climb")])
  turn_ms = 60_000 / (bpm.to_int() else panic("not a tempo"))
  play(tab, [(turn_ms, "a")], until: 2 * turn_ms + 60)
  make(tab, [again])
  wait(55ms)
  expect climb_status(tab) == "{bpm} bpm, Clean turns: 1 of 4."
}

// What a report says of her taps. Strawberry's cuts pass every 500 ms from when the page opens.
import test_tabs { BrowserTab, css, open_tab, wait }
import ../helpers {
  FakeSpeaker, last_orders, mark_count, open_with_parts, play, shown_headline, taps_on,
}
import ../state/speaker { Speaker }

with test_tabs, Speaker = FakeSpeaker {}

// The counts that aren't 0.
fn tally(tab: BrowserTab) -> List<Text> {
  tab.texts(css(".tally li")).filter(count => not count.ends_with(" 0"))
}

test "a report says whose it is, and which key taps it" {
  tab = open_with_parts(["Strawberry"])
  expect tab.texts(css(".owner")) == ["Strawberry S"]
  expect tab.name_of(css(".report")) == "Strawberry S"
}

test "the plate shows each tap's error, and the figures add them up" {
  tab = open_with_parts(["Strawberry"], frame_rate: 60)
  play(tab, taps_on("s", [510]))
  expect shown_headline(tab) == "On time"
  play(tab, taps_on("s", [900]))
  expect shown_headline(tab) == "100 ms early"
  play(tab, taps_on("s", [1150]))
  expect shown_headline(tab) == "That cut was already tapped"
  play(tab, taps_on("s", [2190]))
  expect shown_headline(tab) == "190 ms late"
  expect tab.texts(css(".tally li")) == ["On time 1", "Early 1", "Late 1", "Extra 1", "Missed 1"]
  expect tab.texts(css(".advice, .figures .streak")) == [
    "In the last 4 turns, you were 100 ms off on average. You tend to drag.",
    "Streak: 0. Best: 1.",
  ]

  // The early tap was 0.45 of the way round, which is 162 degrees, and its cut is at the bottom.
  for plate in [".report", "#station-strawberry .turning"] {
    expect tab.attribute(css("{plate} .early > .spot"), "transform") == "translate(32.4 99.9)"
    expect tab.attribute(css("{plate} .early > .drip"), "d")
      == "M 0.0 105.0 A 105 105 0 0 0 32.4 99.9"
    expect tab.attribute(css("{plate} .missed > .spot"), "transform") == "translate(-105.0 0.0)"
  }

  expect tab.count(css("#station-blueberry .mark")) == 0
}

test "a tap's error is given to the millisecond" {
  tab = open_with_parts(["Strawberry"], frame_rate: 60)
  play(tab, taps_on("s", [617]))
  expect shown_headline(tab) == "117 ms late"
}

test "an error is measured at the speed of its own tap, whatever the speed becomes" {
  // Ten slices slow the spindle to a turn in five seconds, so a cut passes every 1,250 ms.
  tab = open_tab("/?slices=10-4")
  tab.set_frame_rate(4)
  tab.click("Stop")
  tab.click("Tap Strawberry")
  play(tab, taps_on("s", [1150]))
  expect shown_headline(tab) == "100 ms early"

  // On that cut, it speeds up to 0.875 turns a second, and the next cut is 286 ms away.
  wait(100ms)
  tab.type("Speed", "0.6")
  expect shown_headline(tab) == "100 ms early"
  play(tab, taps_on("s", [1610]))
  expect shown_headline(tab) == "74 ms late" and tab.has_text(css(".advice"), "were 87 ms off")
}

test "a player who's always a little early is told that she rushes" {
  tab = open_with_parts(["Strawberry"], frame_rate: 60)
  play(tab, taps_on("s", [470, 970, 1470]))
  expect tab.has_text(css(".advice"), "30 ms off on average. You tend to rush.")
  expect tab.is_visible("Streak: 3. Best: 3.")
}

test "a mark moves in by a ring when it's a turn old" {
  tab = open_with_parts(["Strawberry"], frame_rate: 60)
  play(tab, taps_on("s", [500, 2600]))
  expect tab.attribute(css(".report .on_time > .spot"), "transform") == "translate(93.0 -0.0)"
}

test "a stray tap doesn't rob the accurate one" {
  tab = open_with_parts(["Strawberry"])
  var headlines = List<Text>()
  for time in [500, 800, 1000, 1500] {
    play(tab, taps_on("s", [time]))
    headlines.push(shown_headline(tab))
    expect last_orders().parts[1].taps_made == headlines.size
  }

  expect headlines == ["On time", "200 ms early", "On time", "On time"]
  expect tally(tab) == ["On time 3", "Extra 1"]
  expect tab.texts(css(".advice, .figures .streak"))
    == ["In the last 4 turns, you were 0 ms off on average.", "Streak: 2. Best: 2."]

  // The tap at 800 ms was 0.4 of the way round, which is 144 degrees.
  expect tab.attribute(css(".report .extra > .spot"), "transform") == "translate(61.7 84.9)"
}

test "of two taps that are as far from their cut, the first is credited" {
  tab = open_with_parts(["Strawberry"], frame_rate: 60)
  play(tab, taps_on("s", [900]))
  expect shown_headline(tab) == "100 ms early"
  play(tab, taps_on("s", [1100]))
  expect shown_headline(tab) == "That cut was already tapped"
    and tally(tab) == ["Early 1", "Extra 1"]
}

test "a pause to read the plate isn't marked as missed" {
  tab = open_with_parts(["Strawberry"])
  play(tab, taps_on("s", [500, 1000, 1500, 2000]))
  wait(9900ms)
  expect mark_count(tab) == 4 and tally(tab) == ["On time 4"]
  play(tab, taps_on("s", [12_000]))
  expect mark_count(tab) == 1 and tally(tab) == ["On time 1"]
  expect tab.is_visible("Streak: 1. Best: 4.")

  // The speaker clicks as this count rises, so a rest mustn't reset it.
  expect last_orders().parts[1].taps_made == 5
}

test "a rest is at least a whole turn's cuts, and at least two" {
  (slices, times, expected) = each(
    ("3-4", [500, 2500], "On time 2, Missed 3"),
    ("3-4", [500, 3000], "On time 1"),
    ("1", [2000, 6000], "On time 2, Missed 1"),
    ("1", [2000, 8000], "On time 1"),
  )

  (label, key) = if slices == "1" { ("Blueberry", "a") } else { ("Strawberry", "s") }
  tab = open_with_parts([label], address: "/?slices={slices}")
  play(tab, taps_on(key, times))
  expect tally(tab).join(", ") == expected
}

test "the advice starts afresh after a rest" {
  tab = open_with_parts(["Strawberry"])
  play(tab, taps_on("s", [400, 3010]))
  expect tab.texts(css(".advice")) == ["In the last 4 turns, you were 10 ms off on average."]
}

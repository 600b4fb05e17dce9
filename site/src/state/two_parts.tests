// A part in each hand. Blueberry's cuts pass every 667 ms, and Strawberry's every 500.
import test_tabs { BrowserTab, css, open_tab, wait }
import ../helpers {
  FakeSpeaker, figures, last_orders, open_with_parts, owners, play, rates, set_delay, set_tempo,
  sounding, taps_on,
}
import ./speaker { Speaker }

with test_tabs, Speaker = FakeSpeaker {}

const both: List<Text> = ["Blueberry A", "Strawberry S"]
const blueberry_dragged: List<Text> = ["167 ms late", "On time 1", "Late 2", "Streak: 0. Best: 1."]
const strawberry_in_time: List<Text> = ["On time", "On time 4", "Streak: 4. Best: 4."]
const clean_plate: List<Text> = ["Your turn", "Streak: 0. Best: 0."]

fn play_one_turn() -> BrowserTab {
  tab = open_with_parts(["Blueberry", "Strawberry"])
  left = taps_on("a", [2000, 2750, 3500])
  right = taps_on("s", [2000, 2500, 3000, 3500])
  play(tab, left + right, until: 3600)
  tab
}

// On its turning plate, and on its still one.
fn mark_counts(tab: BrowserTab, name: Str) -> (Int, Int) {
  (tab.count(css("#station-{name} .mark")), tab.count(css("#report-{name} .mark")))
}

test "each part has its own marks and figures, and with two pancakes the second is pinned" {
  tab = play_one_turn()
  expect owners(tab) == both and sounding() == [4]
  expect figures(tab, "blueberry") == blueberry_dragged
  expect figures(tab, "strawberry") == strawberry_in_time
  expect mark_counts(tab, "blueberry") == (3, 3) and mark_counts(tab, "strawberry") == (4, 4)
  expect tab.texts(css(".advice")) == [
    "In the last 4 turns, you were 83 ms off on average. You tend to drag.",
    "In the last 4 turns, you were 0 ms off on average.",
  ]

  tab.click("Pin Strawberry")
  expect sounding() == [] and owners(tab) == both
}

test "recutting one part, and then removing it, leaves the other as it was" {
  tab = play_one_turn()
  tab.click("More Blueberry slices")
  expect mark_counts(tab, "blueberry") == (0, 0) and mark_counts(tab, "strawberry") == (4, 4)
  tab.click("Remove Blueberry")
  expect owners(tab) == ["Strawberry S"] and mark_counts(tab, "strawberry") == (4, 4)
  expect figures(tab, "strawberry") == strawberry_in_time
}

test "wiping one part, and then handing it back, leaves the other as it was" {
  (name, other, kept) = each(
    ("blueberry", "strawberry", strawberry_in_time),
    ("strawberry", "blueberry", blueberry_dragged),
  )

  tab = play_one_turn()
  tab.click(css("#report-{name} button", text: "Wipe the plate"))
  expect figures(tab, name) == clean_plate and figures(tab, other) == kept
  tab.press("space")
  expect mark_counts(tab, name) == (1, 1)
  tab.click(css("#report-{name} button", text: "Hand it back"))
  expect figures(tab, name) == [] and figures(tab, other) == kept
  expect sounding() == if name == "blueberry" { [3, 4] } else { [4] }
}

test "a rest in one hand isn't a rest in the other" {
  tab = open_with_parts(["Blueberry", "Strawberry"])
  right = taps_on("s", [2000, 2500, 3000, 3500, 4000, 4500, 5000])
  play(tab, right + [(2000, Text("a")), (4667, Text("a"))], until: 5100)
  expect figures(tab, "blueberry") == ["On time", "On time 1", "Streak: 1. Best: 1."]
  expect figures(tab, "strawberry") == ["On time", "On time 7", "Streak: 7. Best: 7."]
}

test "two keys or two fingers at the same instant both count, and both sound" {
  way = each("keys", "turning plates", "still plates")
  tab = open_with_parts(["Blueberry", "Strawberry"])
  wait(2s)
  for finger, (name, key) in [("blueberry", "a"), ("strawberry", "s")] {
    match way {
      "keys" => tab.key_down(key)
      "turning plates" => tab.finger_down(css("#dish-{name}"), 100.0, 100.0, finger: finger + 1)
      else => tab.finger_down(css("#still-{name}"), 100.0, 100.0, finger: finger + 1)
    }
  }

  expect last_orders().parts.map(part => part.taps_made) == [1, 1, 0, 0, 0]
  expect tab.texts(css(".report h2")) == ["On time", "On time"]
}

test "after a tempo, a delay or Climb, Space taps her newest part, though she wiped the other" {
  tab = open_with_parts(["Strawberry", "Blueberry"])
  tab.click(css("#report-strawberry button", text: "Wipe the plate"))
  match each("tempo", "delay", "Climb") {
    "tempo" => set_tempo(tab, "Strawberry", "100")
    "delay" => set_delay(tab, "100")
    else => tab.click("Climb")
  }

  tab.press("space")
  expect mark_counts(tab, "blueberry") == (1, 1) and mark_counts(tab, "strawberry") == (0, 0)
}

test "a third part hands back the first, and a chord or a recipe ends both" {
  tab = open_tab("/?slices=4-5-6")
  for label in ["Blueberry", "Strawberry", "Kiwi"] { tab.click("Tap {label}") }

  expect owners(tab) == ["Strawberry S", "Kiwi D"] and sounding() == [4]
  if each(true, false) { tab.press("c") } else { tab.click("Major 4:5:6") }
  expect owners(tab) == [] and sounding() == [4, 5, 6]
}

test "the part that she's had longest goes back, and the one she keeps has its marks and pin" {
  tab = open_tab("/?slices=4-5-6")
  tab.click("Tap Kiwi")
  tab.click("Tap Blueberry")
  expect owners(tab) == ["Blueberry A", "Kiwi D"]
  tab.click("More Kiwi slices")
  tab.click(css("#report-kiwi button", text: "Wipe the plate"))
  tab.press("a")
  tab.click("Pin Blueberry")
  tab.click("Tap Strawberry")
  expect owners(tab) == both and mark_counts(tab, "blueberry") == (1, 1) and sounding() == [4, 7]
}

test "Tap falls back to a slower speed if either part is too fast" {
  (first, second) = each(("Blueberry", "Strawberry"), ("Strawberry", "Blueberry"))
  tab = open_tab("/")
  tab.click("Tap {first}")
  tab.type("Speed", "1")
  expect rates(tab) == ["463 bpm", "10 a second"]
  tab.click("Tap {second}")
  expect rates(tab) == ["90 bpm", "120 bpm"]
}

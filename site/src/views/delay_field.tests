// Three against four opens at 90 and 120 bpm, where a turn takes 2,000 ms.
import test_tabs { BrowserTab, css, role, wait }
import ../helpers {
  FakeSpeaker, figures, forks_down, last_orders, open_with_parts, play, rates, set_delay, set_tempo,
  taps_on,
}
import ../state/speaker { Speaker }

with test_tabs, Speaker = FakeSpeaker {}

const four_taps: List<(Int, Text)> = [(2180, "s"), (2680, "s"), (3180, "s"), (3680, "s")]

// Where a mark is drawn, on her turning plate and her still one.
fn spots(tab: BrowserTab, verdict: Str) -> List<Text?> {
  [".turning", ".report"].map(it => tab.attribute(css("{it} .{verdict} > .spot"), "transform"))
}

test "a tap counts as made earlier by the delay" {
  tab = open_with_parts(["Strawberry"])
  set_delay(tab, "180")
  play(tab, four_taps, until: 3700)
  expect figures(tab, "strawberry") == ["On time", "On time 4", "Streak: 4. Best: 4."]
}

test "a new delay corrects the marks that she has, and replaces the old delay" {
  tab = open_with_parts(["Strawberry"])
  play(tab, four_taps, until: 3700)
  expect figures(tab, "strawberry") == ["180 ms late", "Late 4", "Streak: 0. Best: 0."]
  set_delay(tab, "180")
  expect figures(tab, "strawberry") == ["On time", "On time 4", "Streak: 4. Best: 4."]
  expect tab.texts(css(".advice")) == ["In the last 4 turns, you were 0 ms off on average."]
  set_delay(tab, "100")
  expect figures(tab, "strawberry") == ["80 ms late", "Late 4", "Streak: 0. Best: 0."]
  set_delay(tab, "230")
  expect figures(tab, "strawberry") == ["50 ms early", "Early 4", "Streak: 0. Best: 0."]
  set_delay(tab, "0")
  expect figures(tab, "strawberry") == ["180 ms late", "Late 4", "Streak: 0. Best: 0."]
}

test "a new delay corrects the marks of both parts" {
  tab = open_with_parts(["Blueberry", "Strawberry"])
  play(tab, [(2120, "a"), (2787, "a"), (2120, "s"), (2680, "s")], until: 2800)
  set_delay(tab, "120")
  expect figures(tab, "blueberry") == ["On time", "On time 2", "Streak: 2. Best: 2."]
  expect figures(tab, "strawberry") == ["60 ms late", "On time 1", "Late 1", "Streak: 0. Best: 1."]
}

test "a mark moves on both plates, even to another cut, and moves back with the delay" {
  tab = open_with_parts(["Strawberry"])
  play(tab, [(900, "s")], until: 1000)
  for _ in 0..2 {
    expect spots(tab, "early") == ["translate(32.4 99.9)", "translate(32.4 99.9)"]
    set_delay(tab, "400")
    expect spots(tab, "on_time") == ["translate(105.0 -0.0)", "translate(105.0 -0.0)"]
    set_delay(tab, "0")
  }
}

test "a tap that answers a click from before a change of speed is judged at the old speed" {
  is_set_first = each(true, false)
  tab = open_with_parts(["Strawberry"])
  if is_set_first { set_delay(tab, "500") }
  wait(2250ms)
  set_tempo(tab, "Strawberry", "30")

  // At 2,250 ms the next cut was 250 ms away, and it's now 1,000.
  play(tab, [(2560, "s")], until: 2600)
  if is_set_first { expect tab.is_visible("60 ms late") }
  play(tab, [(3750, "s")], until: 6000)
  set_delay(tab, "500")
  expect figures(tab, "strawberry") == ["On time", "On time 1", "Late 1", "Streak: 1. Best: 1."]
  expect tab.has_text(css(".advice"), "you were 30 ms off")
}

test "under any delay, no cut is missed beside a tap that couldn't be judged" {
  tab = open_with_parts(["Strawberry"])
  play(tab, taps_on("s", [2100]))
  Speaker.hear.answer_next(:unclear)
  play(tab, taps_on("s", [2600, 3100, 3600]))
  expect figures(tab, "strawberry") == ["100 ms late", "Late 3", "Streak: 0. Best: 0."]
  set_delay(tab, "100")
  expect figures(tab, "strawberry") == ["On time", "On time 3", "Streak: 2. Best: 2."]
  set_delay(tab, "0")
  expect figures(tab, "strawberry") == ["100 ms late", "Late 3", "Streak: 0. Best: 0."]
}

test "a press just after Stop is no tap, though it answers a click from before" {
  tab = open_with_parts(["Strawberry"])
  set_delay(tab, "180")
  play(tab, four_taps, until: 3100)
  tab.click("Stop")
  play(tab, four_taps, until: 3200)
  expect figures(tab, "strawberry") == ["Crank it to carry on", "On time 2", "Streak: 2. Best: 2."]
  wait(800ms)
  set_tempo(tab, "Strawberry", "120")
  play(tab, taps_on("s", [4580]))
  expect figures(tab, "strawberry") == ["On time", "On time 3", "Missed 1", "Streak: 1. Best: 2."]
}

test "any delay but a whole number from 0 to 500 is refused, and stays until she leaves the field" {
  tab = open_with_parts(["Strawberry"])
  set_delay(tab, " 0180 ")
  expect tab.value("Headphone delay") == "180"
  play(tab, four_taps, until: 2500)
  for text in ["501", "-1", "1.5", "fast", ""] {
    set_delay(tab, text)
    expect tab.texts(role(:alert)) == ["Choose a whole number from 0 to 500 ms."]
    expect tab.is_focused("Headphone delay") and tab.value("Headphone delay") == text
    expect forks_down(tab) == "A" and tab.is_visible("Streak: 1. Best: 1.")
  }

  tab.focus("Stop")
  expect tab.value("Headphone delay") == "180" and tab.count(role(:alert)) == 0
  tab.click("Hemiola 2:3")
  tab.click("Tap Blueberry")
  expect tab.value("Headphone delay") == "180"
}

test "leaving a field ends its refusal, and keeps a refused tempo but not a refused delay" {
  tab = open_with_parts(["Strawberry"])
  set_delay(tab, "180")
  set_tempo(tab, "Strawberry", "500")
  expect tab.texts(role(:alert)) == ["Choose a whole number from 20 to 480 bpm."]
  set_delay(tab, "600")
  expect tab.texts(role(:alert)) == ["Choose a whole number from 0 to 500 ms."]
  tab.focus("Stop")
  expect tab.count(role(:alert)) == 0 and rates(tab) == ["90 bpm", "120 bpm"]
  expect (tab.value("Strawberry tempo"), tab.value("Headphone delay")) == ("500", "180")
}

test "a delay takes Enter, which gives the keys back to the forks" {
  tab = open_with_parts(["Strawberry"])
  tab.type("Headphone delay", "100")
  tab.focus("Stop")
  expect tab.value("Headphone delay") == "0"
  set_delay(tab, "180")
  play(tab, [(680, "space"), (1180, "s")], until: 1200)
  expect figures(tab, "strawberry") == ["On time", "On time 2", "Streak: 2. Best: 2."]
}

test "the delay field is there while she has a part, and the delay lasts until she leaves the page" {
  tab = open_with_parts(["Strawberry"])
  expect tab.value("Headphone delay") == "0"
  set_delay(tab, "180")
  tab.click("Hand it back")
  expect not tab.is_visible("Headphone delay")
  for label in ["The puzzler 3:4", "Tap Strawberry", "Wipe the plate"] { tab.click(label) }

  play(tab, [(680, "s")], until: 700)
  expect tab.is_visible("Streak: 1. Best: 1.") and tab.address() == "/?slices=3-4"
  tab.reload()
  tab.click("Tap Strawberry")
  expect tab.value("Headphone delay") == "0"
}

test "what's typed in the delay field replaces its number, and works no fork or shortcut" {
  tab = open_with_parts(["Strawberry"])
  before = last_orders()
  tab.click(role(:field, "Headphone delay"))
  for key in "f a s shift+a c b x m ? left right space escape".split(' ') {
    tab.press(key)
    wait(20ms)
    expect (key, last_orders()) == (key, before)
  }

  expect tab.value("Headphone delay") == "fasAcbxm? " and tab.count(role(:dialog)) == 0
}

test "setting the delay changes nothing that the speaker is told, and doesn't move the pancakes" {
  tab = open_with_parts(["Blueberry", "Strawberry"])
  play(tab, [(100, "a"), (400, "s"), (600, "s")], until: 1250)
  before = last_orders()
  told = Speaker.play.calls.size
  for text in ["500", "180", "0", "250"] {
    set_delay(tab, text)
    wait(250ms)
  }

  expect Speaker.play.calls[told..].map(it => (it.args.orders, it.args.position))
    == [6, 7, 8, 9].map(eighths => (before, eighths * 90_090_000))
  expect tab.attribute(css("#station-strawberry .turning"), "transform") == "rotate(-45.0)"
}

import test_tabs { css, open_tab, role, wait }
import ../helpers {
  FakeSpeaker, figures, forks_down, last_orders, mark_count, open_with_parts, rates, set_tempo,
  sounding,
}
import ../state/speaker { Speaker }

with test_tabs, Speaker = FakeSpeaker {}

test "a typed tempo sets its pancake's rate, and anything else is refused" {
  tab = open_tab("/")
  set_tempo(tab, "Blueberry", "60")
  expect rates(tab) == ["60 bpm", "80 bpm"] and last_orders().speed == 1.0 / 3.0
  set_tempo(tab, "Strawberry", "100")
  expect rates(tab) == ["75 bpm", "100 bpm"] and tab.count(role(:alert)) == 0
  for text in ["19", "481", "60.5", "fast", ""] {
    set_tempo(tab, "Strawberry", text)
    expect tab.texts(role(:alert)) == ["Choose a whole number from 20 to 480 bpm."]
    expect rates(tab) == ["75 bpm", "100 bpm"] and tab.is_focused("Strawberry tempo")
  }

  set_tempo(tab, "Strawberry", "20")
  expect rates(tab) == ["15 bpm", "20 bpm"] and tab.count(role(:alert)) == 0
}

test "a tempo can be typed at rest, in a chord or in a sweep, which it ends" {
  pace = each("0", "2.55", "")
  tab = open_tab("/")
  tab.set_frame_rate(4)
  if pace == "" { tab.click("Spin up to a chord") } else { tab.type("Speed", pace) }
  wait(500ms)
  set_tempo(tab, "Blueberry", "60")
  wait(1s)
  expect rates(tab) == ["60 bpm", "80 bpm"]
}

test "a tempo takes Enter, and one that's refused doesn't end a sweep" {
  tab = open_tab("/")
  tab.set_frame_rate(4)
  tab.type("Blueberry tempo", "60")
  tab.focus("Pin Blueberry")
  expect rates(tab) == ["90 bpm", "120 bpm"]
  tab.click("Spin up to a chord")
  set_tempo(tab, "Blueberry", "500")
  wait(8s)
  expect rates(tab) == ["C4 · 262 Hz", "F4 · 349 Hz"]
}

test "a tempo keeps her marks, and gives the keys back to the forks" {
  tab = open_with_parts(["Blueberry", "Strawberry"])
  wait(500ms)
  tab.press("s")
  set_tempo(tab, "Strawberry", "60")
  wait(1s)
  tab.press("s")
  expect figures(tab, "strawberry") == ["On time", "On time 2", "Streak: 2. Best: 2."]
  expect tab.value("Strawberry tempo") == ""
}

test "what's typed in a tempo field works no fork or shortcut" {
  tab = open_tab("/?slices=3-4-5")
  tab.click("Tap Blueberry")
  tab.click("Pin Strawberry")
  before = last_orders()
  tab.focus("Kiwi tempo")
  for key in "a s shift+d c b x m ? left right space escape".split(' ') {
    tab.press(key)
    wait(20ms)
    expect (key, last_orders()) == (key, before)
  }

  tab.key_down("s")
  expect forks_down(tab) == "D" and tab.count(role(:dialog)) == 0
  expect tab.value("Kiwi tempo") == "asDcbxm? s"
}

test "a key that's let go in a tempo field still lifts its fork" {
  tab = open_tab("/")
  tab.key_down("a")
  tab.focus("Blueberry tempo")
  tab.key_up("a")
  expect forks_down(tab) == ""
}

test "a tempo that's too fast for one part leaves the other to be judged" {
  tab = open_with_parts(["Blueberry", "Strawberry"])
  tab.click("Pin Strawberry")
  set_tempo(tab, "Blueberry", "390")
  expect rates(tab) == ["390 bpm", "8.7 a second"] and sounding() == []
  expect tab.has_text(css(".coach"), "Strawberry is too fast to tap")
  tab.key_down("s")
  tab.click(css("#still-strawberry"))
  wait(200ms)
  tab.press("a")
  expect sounding() == [4]
  expect figures(tab, "strawberry") == ["Too fast to tap", "Streak: 0. Best: 0."]
  expect figures(tab, "blueberry") == ["46 ms late", "Late 1", "Streak: 0. Best: 0."]
}

test "after a tempo, Space taps her part, or holds that pancake's fork if she has none" {
  tab = open_tab("/")
  set_tempo(tab, "Blueberry", "60")
  tab.key_down("space")
  expect sounding() == [3]
  tab.key_up("space")
  tab.click("Tap Strawberry")
  set_tempo(tab, "Blueberry", "70")
  tab.press("space")
  expect mark_count(tab) == 1
}

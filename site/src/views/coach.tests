import test_tabs { css, open_blank_tab, open_tab, wait }
import ../helpers { FakeSpeaker, open_with_parts, rates, shown_headline }
import ../state/speaker { Speaker }

with test_tabs, Speaker = FakeSpeaker {}

test "following the hints leads from one fork to a major chord" {
  tab = open_tab("/")
  coach = css(".coach")
  expect tab.has_text(coach, "Hold the A key")
  tab.key_down("a")
  expect tab.has_text(coach, "Hold S as well")
  tab.key_down("s")
  expect tab.has_text(coach, "crank it faster")
  tab.type("Speed", "1.2")
  expect tab.has_text(coach, "Keep cranking")
  tab.type("Speed", "2")
  expect tab.has_text(coach, "Try Major")
  tab.click("Major 4:5:6")
  expect tab.has_text(coach, "all that a major chord is")
  tab.click("Tap Kiwi")
  expect tab.has_text(coach, "Tap D as each cut")
  tab.click("Stop")
  expect tab.has_text(coach, "at rest")
}

test "a phone isn't told to press a key" {
  tab = open_blank_tab()
  tab.add_touch_screen()
  tab.visit("/")
  expect tab.texts(css(".coach")) == ["Sound on! Pin a fork down, and it clicks at every cut."]
}

test "the coach doesn't call a fifth a major chord" {
  tab = open_tab("/?slices=4-5-6")
  tab.type("Speed", "2")
  tab.key_down("a")
  tab.key_down("d")
  expect tab.texts(css("#chord h2")) == ["Perfect fifth"]
  expect tab.has_text(css(".coach"), "Try Major")
}

test "with two forks down, a silent pancake changes nothing that's said about the sound" {
  set_time_limit(120s)
  pace = each("0.4", "1", "1.5", "2")
  var said = List<List<Text>>()
  for silent in ["", "-1", "-5", "-16"] {
    tab = open_tab("/?slices=4-6{silent}")
    tab.type("Speed", pace)
    tab.press("shift+a")
    tab.press("shift+s")
    said.push(tab.texts(css(".coach, #chord hgroup, #chord .intervals, #chord .aside")))
    expect said.last() == said.first()
    tab.close()
  }
}

test "only four, five and six slices are said to click four, five and six times a turn" {
  counts = each("6-4-5", "4-5-6-6", "8-10-12", "4-5-6-7")
  tab = open_tab("/?slices={counts}")
  tab.press("c")
  tab.type("Speed", "2")
  expect tab.has_text(css(".coach"), "Four, five and six") == (counts is "6-4-5" | "4-5-6-6")
}

const too_fast = "That’s too fast to tap. Ease to a beat, or hand the part back."

test "a player whose part is too fast is told to ease off, and then to tap again" {
  tab = open_with_parts(["Strawberry"])
  tab.type("Speed", "1")
  expect rates(tab)[1] == "10 a second"
  expect tab.texts(css(".coach, .report h2")) == [too_fast, "Too fast to tap"]
  tab.click("Ease to a beat")
  wait(3s)
  expect tab.has_text(css(".coach"), "Tap S as each cut")
}

test "while a part is taken over, the coach and the headline agree" {
  set_time_limit(120s)
  (mine, letter) = each(("Blueberry", "A"), ("Kiwi", "D"))
  tab = open_tab("/?slices=1-4-16")
  tab.click("Tap {mine}")
  var headlines = Set<Text>()

  // Two forks are down at first, then none, one, two and three.
  for pins in ["escape", "shift+a", "shift+s", "shift+d", "escape"] {
    for pace in ["0", "0.3", "1", "1.5", "2.55"] {
      tab.type("Speed", pace)
      headline = shown_headline(tab)
      headlines.add(headline)
      expected: Text = match headline {
        "Too fast to tap" => too_fast
        "Crank it to carry on" => "The spindle is at rest. Wind the crank to start it."
        else => "Tap {letter} as each cut meets the fork. Pin it to hear the part as a guide."
      }

      expect (pins, pace, tab.texts(css(".coach"))) == (pins, pace, [expected])
    }

    tab.press(pins)
  }

  expect headlines.size == 3
}

test "with two parts, the coach names both keys, or else whichever part is too fast" {
  tab = open_tab("/?slices=16-4-1")
  tab.click("Tap Kiwi")
  tab.click("Tap Blueberry")
  var said = List<Text>()
  for pace in ["0.3", "1", "1.5", "0"] {
    tab.type("Speed", pace)
    said.push(tab.texts(css(".coach, .report h2")).join(" | "))
  }

  expect said == [
    "Tap A and D as their cuts meet the forks. Pin a part to hear it as a guide. | Your turn | Your turn",
    "Blueberry is too fast to tap. Ease to a beat, or hand that part back. | Too fast to tap | Your turn",
    "Both parts are too fast to tap. Ease to a beat, or hand them back. | Too fast to tap | Too fast to tap",
    "The spindle is at rest. Wind the crank to start it. | Crank it to carry on | Crank it to carry on",
  ]
}

test "on a touch screen, the coach names both plates" {
  tab = open_blank_tab()
  tab.add_touch_screen()
  tab.visit("/")
  tab.tap("Tap Strawberry")
  tab.tap("Tap Blueberry")
  expect tab.texts(css(".coach"))
    == ["Tap both plates, Blueberry and Strawberry, as their cuts meet the forks."]
}

import test_tabs { css, open_blank_tab, open_tab }
import ../helpers { FakeSpeaker }
import ../state/speaker { Speaker }

with test_tabs, Speaker = FakeSpeaker {}

test "following the hints leads from one fork to a major chord" {
  tab = open_tab("/")
  coach = css(".coach")
  expect tab.has_text(coach, "Hold the A key")
  tab.key_down("a")
  expect tab.has_text(coach, "Hold S as well")
  tab.key_down("s")
  expect tab.has_text(coach, "crank it faster")
  tab.type("Speed", "1.2")
  expect tab.has_text(coach, "Keep cranking")
  tab.type("Speed", "2")
  expect tab.has_text(coach, "Try Major")
  tab.click("Major 4:5:6")
  expect tab.has_text(coach, "all that a major chord is")
  tab.click("Tap Kiwi")
  expect tab.has_text(coach, "Tap D as each cut")
  tab.click("Stop")
  expect tab.has_text(coach, "at rest")
}

test "a phone isn't told to press a key" {
  tab = open_blank_tab()
  tab.add_touch_screen()
  tab.visit("/")
  expect tab.texts(css(".coach")) == ["Sound on! Pin a fork down, and it clicks at every cut."]
}

test "the coach doesn't call a fifth a major chord" {
  tab = open_tab("/?slices=4-5-6")
  tab.type("Speed", "2")
  tab.key_down("a")
  tab.key_down("d")
  expect tab.texts(css("#chord h2")) == ["Perfect fifth"]
  expect tab.has_text(css(".coach"), "Try Major")
}

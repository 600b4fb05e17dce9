import test_tabs { open_tab, role }
import ../helpers { FakeSpeaker, mark_count }
import ../state/speaker { Speaker }

with test_tabs, Speaker = FakeSpeaker {}

test "Climb is there while she has a part, and starts off each time" {
  tab = open_tab("/?slices=4-5-6")
  switch = role(:switch, "Climb")
  expect tab.count(switch) == 0
  tab.click("Tap Blueberry")
  expect not tab.is_checked(switch) and not tab.is_visible("Clean turns: 0 of 4.")
  tab.click(switch)
  tab.press("space")
  expect mark_count(tab) == 1
  for label in ["Tap Strawberry", "Tap Kiwi", "Tap Strawberry"] { tab.click(label) }

  expect tab.is_checked(switch) and tab.is_visible("Clean turns: 0 of 4.")
  tab.click(each("Hand it back", "Remove Kiwi", "Hemiola 2:3", "Spin up to a chord"))
  expect tab.count(switch) == 0
  tab.click("Tap Blueberry")
  expect not tab.is_checked(switch)
}

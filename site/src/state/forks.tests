import test_tabs { css, open_tab, wait }
import ../helpers { FakeSpeaker, forks_down }
import ./speaker { Speaker }

with test_tabs, Speaker = FakeSpeaker {}

test "a fork is down for as long as its key is" {
  tab = open_tab("/")
  tab.key_down("a")
  tab.key_down("s")
  tab.key_repeat("s")
  expect forks_down(tab) == "AS"
  tab.key_up("s")
  expect forks_down(tab) == "A"
  tab.key_down("shift")
  tab.key_up("a")
  expect forks_down(tab) == ""
}

test "a fork that a key and the pointer both hold stays down until both let go" {
  tab = open_tab("/")
  tab.hover("Blueberry fork")
  tab.pointer_down()
  tab.press("a")
  expect forks_down(tab) == "A"
  tab.point_at(css("h1"), 5.0, 5.0)
  tab.pointer_up()
  expect forks_down(tab) == ""
}

test "each finger holds a fork, and an interrupted touch lifts them" {
  tab = open_tab("/")
  tab.finger_down("Blueberry fork", 100.0, 150.0)
  tab.finger_down("Strawberry fork", 100.0, 150.0, finger: 2)
  expect forks_down(tab) == "AS"
  tab.finger_up()
  expect forks_down(tab) == "S"
  tab.cancel_touch()
  expect forks_down(tab) == ""
}

test "leaving the tab lifts a held fork, but not a pinned one" {
  tab = open_tab("/")
  tab.click("Pin Strawberry")
  tab.key_down("a")
  tab.hide()
  tab.show()
  expect forks_down(tab) == "S"
  tab.press("shift+s")
  expect forks_down(tab) == ""
}

test "the browser's own shortcuts move no fork" {
  tab = open_tab("/")
  tab.key_down("ctrl")
  tab.key_down("s")
  expect forks_down(tab) == ""
}

test "a new pancake doesn't inherit the fork of one that was removed" {
  tab = open_tab("/")
  tab.press("shift+a")
  tab.key_down("a")
  tab.click("Remove Blueberry")
  tab.click("Add a pancake")
  expect forks_down(tab) == ""
}

test "Space or Enter holds the fork that has the focus" {
  tab = open_tab("/")
  key = each("space", "enter")
  tab.focus("Strawberry fork")
  tab.key_down(key)
  expect forks_down(tab) == "S"
  tab.key_up(key)
  expect forks_down(tab) == ""
}

test "a held fork sparks at its own cuts, and no other's" {
  tab = open_tab("/")
  tab.set_frame_rate(10)
  tab.key_down("a")
  wait(600ms)
  expect tab.attribute(css("#station-strawberry .spark"), "opacity") == "0.00"
  tab.key_down("s")

  // Strawberry's cut passed 100 ms ago, so its spark has faded to a third.
  expect tab.attribute(css("#station-strawberry .spark"), "opacity") == "0.33"
  expect tab.attribute(css("#station-blueberry .spark"), "opacity") == "0.00"
}

test "letting go of Command lifts the keys' forks, but not the pointer's" {
  tab = open_tab("/")
  tab.hover("Blueberry fork")
  tab.pointer_down()
  tab.key_down("s")
  tab.key_down("meta")
  tab.key_up("meta")
  expect forks_down(tab) == "A"
}

test "no key lifts a fork that the pointer holds" {
  set_time_limit(120s)
  tab = open_tab("/")
  tab.hover("Blueberry fork")
  tab.pointer_down()
  for key in "a s b c m x left right space enter escape tab shift ctrl alt meta".split(' ') {
    tab.key_down(key)
    tab.key_up(key)
    expect (key, forks_down(tab)) == (key, "A")
  }
}

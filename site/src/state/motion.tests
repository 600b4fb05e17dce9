import math { tau }
import test_tabs { BrowserTab, css, open_tab, wait }
import ../helpers { FakeSpeaker, last_orders, rates, sounding }
import ./speaker { Speaker }

with test_tabs, Speaker = FakeSpeaker {}

// Takes hold of the crank and winds it clockwise, once a second. It doesn't let go.
fn wind(tab: BrowserTab, turns: Int) {
  tab.set_frame_rate(16)
  for step in 0..=turns * 8 {
    angle = tau * F64(step) / 8.0
    tab.point_at(css(".crank"), 90.0 + 60.0 * angle.sin(), 90.0 - 60.0 * angle.cos())
    if step == 0 { tab.pointer_down() }
    wait(125ms)
  }
}

test "winding the crank speeds the spindle up, and it coasts when that's let go" {
  set_time_limit(120s)
  tab = open_tab("/")
  wind(tab, 3)
  tab.pointer_up()
  reached = last_orders().speed
  expect 2.0 < reached < 3.0
  tab.point_at(css(".crank"), 150.0, 90.0)
  wait(1s)
  expect last_orders().speed == reached
}

test "holding the crank still is a brake" {
  set_time_limit(120s)
  tab = open_tab("/")
  wind(tab, 0)
  wait(3s)
  tab.pointer_up()
  expect rates(tab) == ["at rest", "at rest"]
}

test "an interrupted touch lets go of the crank" {
  tab = open_tab("/")
  tab.set_frame_rate(10)
  tab.finger_down(css(".crank"), 90.0, 30.0)
  tab.cancel_touch()
  wait(2s)
  expect last_orders().speed > 0.45
}

test "three against four spins up to a fourth, and eases back" {
  tab = open_tab("/")
  tab.set_frame_rate(10)
  expect rates(tab) == ["90 bpm", "120 bpm"]
  tab.click("Spin up to a chord")
  wait(8s)
  expect rates(tab) == ["C4 · 262 Hz", "F4 · 349 Hz"] and sounding() == [3, 4]
  expect tab.texts(css(".speed")) == ["87.2 turns a second"]
  expect last_orders().speed.is_near(87.21, 0.01)
  tab.click("Ease to a beat")
  wait(8s)
  expect rates(tab) == ["90 bpm", "120 bpm"]
}

test "a sweep leaves a chosen fork alone, and Stop or the slider cuts it short" {
  tab = open_tab("/")
  tab.click("Pin Strawberry")
  tab.click("Spin up to a chord")
  wait(500ms)
  tab.click("Stop")
  wait(500ms)
  expect last_orders().speed == 0.0 and sounding() == [4]
  tab.click("Spin up to a chord")
  tab.type("Speed", "1")
  wait(500ms)
  expect rates(tab) == ["463 bpm", "10 a second"]
}

test "a spindle that's braked to a stop is at rest, and takes no taps, while the crank is held" {
  set_time_limit(120s)
  tab = open_tab("/")
  tab.click("Tap Strawberry")
  wind(tab, 0)
  tab.set_frame_rate(2)
  wait(8s)
  tab.press("s")
  expect (rates(tab), tab.texts(css(".report h2")))
    == (["at rest", "at rest"], ["Crank it to carry on"])
  expect tab.count(css(".mark")) == 0 and last_orders().speed == 0.0
}

test "the slider's first step turns the spindle" {
  tab = open_tab("/?slices=1-16")
  tab.type("Speed", "0.01")
  expect rates(tab) == ["1 bpm", "10 bpm"]
}

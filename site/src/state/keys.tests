import test_tabs { open_tab, role, wait }
import ../helpers { FakeSpeaker, forks_down, last_orders, rates }
import ./speaker { Speaker }

with test_tabs, Speaker = FakeSpeaker {}

test "the arrows change the speed for as long as they're held, down to a full stop" {
  tab = open_tab("/")
  tab.press("x")
  tab.key_down("right")
  for _ in 0..19 { tab.key_repeat("right") }
  tab.key_up("right")
  expect rates(tab) == ["463 bpm", "10 a second"]
  for _ in 0..20 { tab.press("left") }
  expect rates(tab) == ["at rest", "at rest"]
}

test "C, B, Escape and M do what the help says" {
  tab = open_tab("/")
  tab.set_frame_rate(4)
  tab.press("c")
  wait(8s)
  expect rates(tab) == ["C4 · 262 Hz", "F4 · 349 Hz"] and forks_down(tab) == "AS"
  tab.press("b")
  wait(8s)
  tab.press("escape")
  tab.press("m")
  expect rates(tab) == ["90 bpm", "120 bpm"] and forks_down(tab) == "" and last_orders().is_muted
}

test "a key that's let go while the help is open doesn't leave its fork stuck" {
  tab = open_tab("/")
  tab.key_down("a")
  tab.press("?")
  expect tab.has_text(role(:dialog), "Unpin every fork")
  tab.key_up("a")
  tab.click("Back to breakfast")
  expect forks_down(tab) == "" and tab.count(role(:dialog)) == 0
}

test "holding M mutes the page, and leaves it muted" {
  tab = open_tab("/")
  tab.key_down("m")
  tab.key_repeat("m")
  expect last_orders().is_muted
}

test "a shortcut that's held acts just once, unless it's an arrow" {
  key = commands[each(0..commands.size)].keys
  tab = open_tab("/")
  tab.key_down(key)

  // A recipe resets the speed and the pins, so that a second go would show.
  if key != "?" { tab.click("Minor 10:12:15") }
  before = last_orders()
  tab.key_repeat(key)
  wait(50ms)
  expect (last_orders() != before) == (key is "left" | "right")
}

import test_tabs { css, open_tab, role }
import ../helpers { FakeSpeaker, last_orders, sounding }

with test_tabs, Speaker = FakeSpeaker {}

test "the speaker plays just the pancakes that are held" {
  tab = open_tab("/")
  expect sounding().is_empty() and Speaker.wake.calls.is_empty()
  tab.key_down("s")
  expect sounding() == [4] and not Speaker.wake.calls.is_empty()
  tab.click("Pin Blueberry")
  tab.click("More Strawberry slices")
  expect sounding() == [3, 5]
  tab.hide()
  expect sounding() == [3]
}

test "a pointer starts the sound as it goes down, for a mouse, and as it lifts, for a finger" {
  tab = open_tab("/")
  tab.hover("Blueberry fork")
  tab.pointer_down()
  expect sounding() == [3] and Speaker.wake.calls.size == 1
  tab.pointer_up()
  expect sounding().is_empty() and Speaker.wake.calls.size == 2
}

test "there's a voice for every topping" { expect Topping.all.size == synth.voice_count }

test "the sound can be muted and brought back" {
  tab = open_tab("/")
  tab.click("Mute")
  expect last_orders().is_muted
  tab.click("Unmute")
  expect not last_orders().is_muted
}

test "a browser that can't make the sound says so" with Speaker = FakeSpeaker { works: false } {
  expect open_tab("/").has_text(role(:alert), "can’t make the sound")
}

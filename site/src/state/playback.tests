import test_tabs { css, open_tab, role }
import ../helpers {
  FakeSpeaker, figures, last_orders, open_with_parts, play, shown_headline, sounding, taps_on,
}
import ../rules/cuts
import ../rules/sound_heard { Sound }
import ../rules/spindle { Reading }
import ../rules/synth { Answer }

with test_tabs, Speaker = FakeSpeaker {}

test "the speaker plays just the pancakes that are held" {
  tab = open_tab("/")
  expect sounding().is_empty() and Speaker.wake.calls.is_empty()
  tab.key_down("s")
  expect sounding() == [4] and not Speaker.wake.calls.is_empty()
  tab.click("Pin Blueberry")
  tab.click("More Strawberry slices")
  expect sounding() == [3, 5]
  tab.hide()
  expect sounding() == [3]
}

test "a pointer starts the sound as it goes down, for a mouse, and as it lifts, for a finger" {
  tab = open_tab("/")
  tab.hover("Blueberry fork")
  tab.pointer_down()
  expect sounding() == [3] and Speaker.wake.calls.size == 1
  tab.pointer_up()
  expect sounding().is_empty() and Speaker.wake.calls.size == 2
}

test "there's a voice for every topping" { expect Topping.all.size == synth.voice_count }

test "the sound can be muted and brought back" {
  tab = open_tab("/")
  tab.click("Mute")
  expect last_orders().is_muted
  tab.click("Unmute")
  expect not last_orders().is_muted
}

test "a browser that can't make the sound says so" with Speaker = FakeSpeaker { works: false } {
  expect open_tab("/").has_text(role(:alert), "can’t make the sound")
}

// She's hearing this second of a sound that has kept one speed since it left the starting line.
fn steady_sound(seconds: F64, speed: F64) -> Hearing {
  answers = [Answer { position: 0, seconds: 0.0, speed, cue: 0.0 }]
  :playing(Sound { seconds, answers, ordered_speed: speed })
}

test "a tap is judged by what's heard, even when that lags the page" {
  tab = open_with_parts(["Strawberry"], frame_rate: 60)
  Speaker.play.answer_next(Reading { position: cuts.to_ticks(0.25), time: 700.0 })
  play(tab, taps_on("s", [700]))
  expect shown_headline(tab) == "On time"
}

test "a tap goes by the sound, wherever the picture is" {
  tab = open_with_parts(["Strawberry"])
  Speaker.hear.answer_next(steady_sound(0.65, 0.5))
  play(tab, [(500, "s")], until: 600)
  expect figures(tab, "strawberry") == ["150 ms late", "Late 1", "Streak: 0. Best: 0."]
}

test "a tap that can't be judged sounds and says so, and its cut isn't missed" {
  heard =
    each(Hearing.unclear, steady_sound(-1.0, 0.5), steady_sound(0.0, 0.0), steady_sound(1.0, 65.0))
  tab = open_with_parts(["Strawberry"])
  play(tab, [(500, "s")], until: 600)
  Speaker.hear.answer_next(heard)
  play(tab, [(1000, "s")], until: 1100)
  expect figures(tab, "strawberry") == ["Can’t judge that tap", "On time 1", "Streak: 1. Best: 1."]
  expect tab.has_text(css(".advice"), "can’t tell what you were hearing")
  expect last_orders().parts[1].taps_made == 2
  play(tab, [(1500, "s")], until: 1600)
  expect figures(tab, "strawberry") == ["On time", "On time 2", "Streak: 1. Best: 1."]

  // A cut that she really skips still is.
  play(tab, [(2500, "s")], until: 2600)
  expect figures(tab, "strawberry") == ["On time", "On time 3", "Missed 1", "Streak: 1. Best: 1."]
}

test "with the sound muted, or no fork down, a tap goes by the picture" {
  tab = open_with_parts(["Strawberry"])
  tab.click(each("Mute", "Pin Blueberry"))
  play(tab, [(600, "s")], until: 700)
  expect Speaker.hear.calls.is_empty() and tab.is_visible("100 ms late")
}

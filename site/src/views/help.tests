import test_tabs { css, open_tab, role }
import ../helpers { FakeSpeaker, figures, play, set_delay, set_tempo, steady_timing }
import ../rules/headphone_delay
import ../rules/score
import ../rules/taps { Attempt }
import ../rules/tempo
import ../state/speaker { Speaker }

with test_tabs, Speaker = FakeSpeaker {}

test "the help explains two parts, a typed tempo and Climb" {
  tab = open_tab("/")
  tab.click("How it works")
  for words in ["Tap on a second pancake", "from 20 to 480 bpm", "goes up by 4 bpm"] {
    expect tab.has_text(role(:dialog), words)
  }
}

test "the help says how to find her headphone delay" {
  tab = open_tab("/")
  tab.click("How it works")
  expect tab.has_text(
    role(:dialog),
    "tap along by ear. Then type there how late you were on average",
  )
}

test "the help's steps find a long headphone delay on the opening Strawberry" {
  set_time_limit(120s)
  delay = each(300, 500)
  tab = open_tab("/")
  tab.set_frame_rate(4)
  tab.click("How it works")
  expect tab.has_text(role(:dialog), "pin it, type 50 bpm for it, and wipe the plate")
  for label in ["Back to breakfast", "Tap Strawberry", "Pin Strawberry"] { tab.click(label) }

  set_tempo(tab, "Strawberry", "50")
  tab.click("Wipe the plate")
  play(tab, List.filled_by(8, cut => (1200 * cut + delay, Text("s"))), until: 9000)
  expect figures(tab, "strawberry") == ["{delay} ms late", "Late 8", "Streak: 0. Best: 0."]
  expect tab.has_text(css(".advice"), "were {delay} ms off on average. You tend to drag.")
  set_delay(tab, "{delay}")
  expect figures(tab, "strawberry") == ["On time", "On time 8", "Streak: 8. Best: 8."]
}

test "at the tempo that the help gives, any delay reads as itself, though her taps wander" {
  set_time_limit(120s)
  tab = open_tab("/")
  tab.click("How it works")
  words = tab.texts(css("dialog p", showing: "Wireless headphones")).join("").words().list()
  bpm = tempo.parse_bpm(words[(words.find("bpm") else panic("the help gives no tempo")) - 1])
    else panic("that tempo can't be typed")

  for slices in 1..=16 {
    for delay in 0..=headphone_delay.most_ms {
      var attempt = Attempt(slices)
      for cut, wander in [-score.tolerance_ms, score.tolerance_ms] {
        time = cut * 60_000 / bpm + delay + wander
        attempt.add(steady_timing(time, tempo.speed_for(bpm, slices)))
      }

      expect (slices, score.averages(score.marks(attempt))?.lean_ms) == (slices, some(F64(delay)))
    }
  }
}

// Follows the help's way to find a headphone delay.
import test_tabs { css, open_tab, role }
import ../helpers { FakeSpeaker, figures, play, set_delay, set_tempo }
import ../state/speaker { Speaker }

with test_tabs, Speaker = FakeSpeaker {}

test "the help's steps find a long headphone delay on the opening Strawberry" {
  set_time_limit(120s)
  delay = each(300, 500)
  tab = open_tab("/")
  tab.set_frame_rate(4)
  tab.click("How it works")
  expect tab.has_text(role(:dialog), "pin it, type 50 bpm for it, and wipe the plate")
  for label in ["Back to breakfast", "Tap Strawberry", "Pin Strawberry"] { tab.click(label) }

  set_tempo(tab, "Strawberry", "50")
  tab.click("Wipe the plate")
  play(tab, List.filled_by(8, cut => (1200 * cut + delay, Text("s"))), 0, 9000)
  expect figures(tab, "strawberry") == ["{delay} ms late", "Late 8", "Streak: 0. Best: 0."]
  expect tab.has_text(css(".advice"), "were {delay} ms off on average. You tend to drag.")
  set_delay(tab, "{delay}")
  expect figures(tab, "strawberry") == ["On time", "On time 8", "Streak: 8. Best: 8."]
}

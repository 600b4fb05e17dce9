import test_tabs { css, open_tab, wait }
import ./helpers {
  FakeSpeaker, mark_count, now_ms, play, rates, shown_headline, slice_counts, sounding, taps_on,
}
import ./rules/cuts

with test_tabs, Speaker = FakeSpeaker {}

test "the steps in README.md lead from three against four to its chord, and to tapping a part" {
  tab = open_tab("/")
  tab.set_frame_rate(4)
  for key in ["a", "s"] { tab.key_down(key) }

  expect sounding() == [3, 4] and rates(tab) == ["90 bpm", "120 bpm"]
  for key in ["a", "s"] { tab.key_up(key) }

  tab.click("Spin up to a chord")
  wait(7s)
  expect sounding() == [3, 4] and rates(tab) == ["C4 · 262 Hz", "F4 · 349 Hz"]
  expect tab.is_visible("Perfect fourth")
  tab.click("Tap Strawberry")
  expect sounding() == [3] and rates(tab) == ["90 bpm", "120 bpm"]

  // The sweep has left the spindle partway to one of Strawberry's cuts, which are 500 ms apart.
  position = (Speaker.play.calls.last() else panic("no orders")).args.position
  cut_ms = now_ms() + 500 - position % cuts.slice_width(4) * 2000 / cuts.ticks_per_turn
  play(tab, taps_on("s", [cut_ms]))
  expect shown_headline(tab) == "On time" and mark_count(tab) == 1
}

test "a pancake is drawn with the equal slices that it's cut into" {
  tab = open_tab("/")
  expect slice_counts(tab) == ["3", "4"]
  tab.click("More Strawberry slices")
  expect slice_counts(tab) == ["3", "5"]
  expect tab.count(css("#station-strawberry .slice")) == 5
  for degrees in [0, 72, 144, 216, 288] {
    expect tab.count(css("#station-strawberry .slice[transform='rotate({degrees}.0)']")) == 1
  }
}

test "a pancake has from one to sixteen slices" {
  tab = open_tab("/")
  for _ in 0..2 { tab.click("Fewer Blueberry slices") }
  for _ in 0..12 { tab.click("More Strawberry slices") }
  expect tab.texts(css(".knife output")) == ["1 slice", "16 slices"]
  expect tab.is_disabled("Fewer Blueberry slices") and tab.is_disabled("More Strawberry slices")
}

test "there are from one to five pancakes" {
  tab = open_tab("/")
  tab.click("Remove Blueberry")
  expect slice_counts(tab) == ["4"] and not tab.is_visible("Remove Strawberry")
  for _ in 0..4 { tab.click("Add a pancake") }
  expect slice_counts(tab) == ["5", "4", "6", "7", "8"] and not tab.is_visible("Add a pancake")
}

test "the pancakes turn together, once in two seconds" {
  tab = open_tab("/")
  wait(500ms)
  tab.click("Add a pancake")
  first = tab.attribute(css("#station-blueberry .turning"), "transform") else ""
  expect tab.attribute(css("#station-kiwi .turning"), "transform") == first
  degrees = first.replace("rotate(", "").replace(")", "").to_float() else panic("not a rotation")
  expect degrees.is_near(-90.0, 3.0)
}

test "the page fits a phone, a tablet and a laptop" {
  set_time_limit(120s)
  tab = open_tab(each("/", "/?slices=12-13-14-15-16"))
  tab.set_frame_rate(4)
  tab.click("Tap Strawberry")
  if each(false, true) { tab.click("Tap Blueberry") }
  for width in [360, 820, 1280] {
    tab.resize(width, 800)
    expect not tab.overflows_horizontally(css("html, .counter, .station, .panel"))
  }
}

test "clicking about at random breaks nothing" {
  set_time_limit(120s)
  tab = open_tab("/")
  tab.set_frame_rate(4)
  tab.run_random_steps(40)
  expect 1 <= slice_counts(tab).size <= 5
}

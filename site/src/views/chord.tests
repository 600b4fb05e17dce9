import test_tabs { BrowserTab, css, open_tab, wait }
import ../helpers { FakeSpeaker }
import ../state/speaker { Speaker }

with test_tabs, Speaker = FakeSpeaker {}

fn percent_across(tab: BrowserTab, target: Str) -> F64 {
  (tab.attribute(target, "x") else "").replace("%", "").to_float() else panic("not a percentage")
}

// How many semitones a pancake's flag is to the right of a label, on a ruler that's 40 wide.
fn semitones_past(tab: BrowserTab, slices: Int, label: Str) -> F64 {
  mark = percent_across(tab, css(".scale")) + percent_across(tab, css(".scale text", text: label))
  (percent_across(tab, css(".flag text", text: "{slices}")) - mark) * 0.4
}

test "the panel names every pair, or just the held ones once there are two" {
  tab = open_tab("/")
  tab.click("Add a pancake")
  for _ in 0..3 { tab.click("More Blueberry slices") }
  expect tab.texts(css("#chord hgroup > *")) == ["Major chord", "All the pancakes: 4:5:6"]
  expect tab.texts(css(".intervals li"))
    == ["4:5 major third", "4:6 = 2:3 perfect fifth", "5:6 minor third"]
  tab.key_down("a")
  tab.key_down("s")
  expect tab.texts(css("#chord hgroup > *")) == ["Perfect fifth", "The forks that are down: 2:3"]
  expect tab.texts(css(".intervals li")) == ["4:6 = 2:3 perfect fifth"]
}

test "five pancakes make ten intervals, each in its own lowest terms" {
  expect open_tab("/?slices=16-6-12-9-6").texts(css(".intervals li")) == [
    "6:6 = 1:1 unison",
    "6:9 = 2:3 perfect fifth",
    "6:12 = 1:2 octave",
    "6:16 = 3:8 octave + perfect fourth",
    "6:9 = 2:3 perfect fifth",
    "6:12 = 1:2 octave",
    "6:16 = 3:8 octave + perfect fourth",
    "9:12 = 3:4 perfect fourth",
    "9:16 Pythagorean minor seventh",
    "12:16 = 3:4 perfect fourth",
  ]
}

test "one pancake makes no interval" {
  tab = open_tab("/")
  tab.click("Remove Blueberry")
  expect tab.is_visible("One note") and tab.is_visible("Add a pancake to make an interval.")
}

test "the flags point to their tempos, and then to their keys" {
  tab = open_tab("/")
  tab.set_frame_rate(4)
  expect semitones_past(tab, 3, "90").is_near(0.0, 0.05)
  expect semitones_past(tab, 4, "120").is_near(0.0, 0.05)
  tab.click("Spin up to a chord")
  wait(8s)

  // The label is in the middle of the white key, which is a quarter of a semitone past its note.
  expect semitones_past(tab, 3, "C4").is_near(-0.25, 0.05)
  expect semitones_past(tab, 4, "C4").is_near(4.75, 0.05)
}

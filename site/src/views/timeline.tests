import test_tabs { css, open_tab, wait }
import ../helpers { FakeSpeaker }
import ../state/speaker { Speaker }

with test_tabs, Speaker = FakeSpeaker {}

test "the timeline counts three against four in twelve" {
  tab = open_tab("/")
  expect tab.texts(css("#rhythm hgroup > *"))
    == ["3 against 4", "One turn, unrolled. Count it in 12."]
  expect tab.texts(css(".count.clicks")) == ["1", "4", "5", "7", "9", "10"]
  expect tab.count(css("#lane-blueberry circle")) == 3
  expect tab.attribute(css("#lane-blueberry circle:last-of-type"), "cx") == "66.7%"
  expect tab.attribute(css("#lane-strawberry circle:last-of-type"), "cx") == "75.0%"
  expect tab.attribute(css(".syllable", text: "gold-"), "x") == "33.3%"
}

test "the chant and a held pancake's dots follow the spindle" {
  tab = open_tab("/")
  tab.key_down("s")
  wait(800ms)
  expect tab.texts(css(".spoken")) == ["gold-"]
  expect tab.attribute(css(".struck"), "cx") == "25.0%"
  wait(800ms)
  expect tab.texts(css(".spoken")) == ["ter"]
  expect tab.attribute(css(".playhead"), "x1") == "80.00%"
  expect tab.attribute(css(".struck"), "cx") == "75.0%"
}

test "a held pancake's line becomes a wave once it sings" {
  tab = open_tab("/")
  tab.key_down("s")
  line = css("#lane-strawberry path")
  expect tab.attribute(line, "transform") == "scale(1 0.01)"
  tab.type("Speed", "2")
  expect tab.attribute(line, "transform") == "scale(1 6.00)"
  expect tab.attribute(css("#lane-blueberry path"), "transform") == "scale(1 0.01)"

  // Halfway round, four slices have a cut and three are midway between two.
  expect (tab.attribute(line, "d") else "").contains("L 500 0.00")
  expect (tab.attribute(css("#lane-blueberry path"), "d") else "").contains("L 500 2.00")
}

test "more than 24 steps are too many to count" {
  (slices, words) = each(
    ("3-8", "Count it in 24."),
    ("4-5-6", "Its 60 steps are too many to count."),
    ("7-11-13-15-16", "Its 240,240 steps are too many to count."),
  )

  expect open_tab("/?slices={slices}").texts(css("#rhythm p")) == ["One turn, unrolled. {words}"]
}

test "she's asked to count just when the steps are drawn for her to count" {
  set_time_limit(120s)
  other = each(2, 3, 5)
  tab = open_tab("/?slices=1-{other}")
  for slices in 1..=16 {
    if slices > 1 { tab.click("More Blueberry slices") }
    total = slices * other / slices.gcd(other)
    (drawn, words) = if total <= 24 {
      (total, "Count it in {total}.")
    } else {
      (0, "Its {total} steps are too many to count.")
    }

    expect tab.count(css(".count")) == drawn
    expect tab.texts(css("#rhythm p")) == ["One turn, unrolled. {words}"]
  }
}

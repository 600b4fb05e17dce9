import test_tabs { css, open_tab, wait }
import ../helpers { FakeSpeaker, forks_down, rates, slice_counts, sounding }
import ../state/speaker { Speaker }

with test_tabs, Speaker = FakeSpeaker {}

test "a recipe plays at once, as a beat or as a chord to match the speed" {
  tab = open_tab("/")
  tab.click("Stop")
  tab.click("Major 4:5:6")
  expect sounding() == [4, 5, 6] and rates(tab) == ["80 bpm", "100 bpm", "120 bpm"]
  tab.type("Speed", "2")
  tab.click("Minor 10:12:15")
  expect rates(tab) == ["C4 · 262 Hz", "E♭4 · 314 Hz", "G4 · 392 Hz"]
  expect tab.texts(css(".recipes [aria-pressed=true]")) == ["Minor 10:12:15"]
}

test "four, five and six spin up to C, E and G" {
  tab = open_tab("/?slices=4-5-6")
  tab.set_frame_rate(4)
  tab.click("Spin up to a chord")
  wait(8s)
  expect rates(tab) == ["C4 · 262 Hz", "E4 · 327 Hz", "G4 · 392 Hz"]
  expect tab.is_visible("Major chord")
}

test "a recipe clears away the old pancakes' forks, and the player's turn" {
  tab = open_tab("/?slices=4-5-6-7")
  tab.click("Tap Orange")
  tab.click("Hemiola 2:3")
  tab.click("Add a pancake")
  expect sounding() == [2, 3] and tab.count(css("#report")) == 0
}

test "the pancakes survive a reload, and can be sent to a friend" {
  tab = open_tab("/")
  tab.click("More Strawberry slices")
  tab.reload()
  expect slice_counts(tab) == ["3", "5"]
  tab.click("Copy link")
  expect (tab.copied() else "").ends_with("/?slices=3-5")
}

test "a broken link serves three against four" {
  expect slice_counts(open_tab("/?slices=0-99")) == ["3", "4"]
}

test "a key that's held while a recipe is picked keeps its fork down" {
  tab = open_tab("/")
  tab.key_down("a")
  tab.click("Major 4:5:6")
  tab.press("escape")
  expect forks_down(tab) == "A" and sounding() == [4]
  tab.key_up("a")
  expect forks_down(tab) == "" and sounding() == []
}

import test_tabs { css, open_tab, wait }
import ../helpers {
  FakeSpeaker, forks_down, mark_count, open_with_parts, rates, slice_counts, sounding,
}
import ../state/speaker { Speaker }

with test_tabs, Speaker = FakeSpeaker {}

test "a recipe plays at once, as a beat or as a chord to match the speed" {
  tab = open_tab("/")
  tab.click("Stop")
  tab.click("Major 4:5:6")
  expect sounding() == [4, 5, 6] and rates(tab) == ["80 bpm", "100 bpm", "120 bpm"]
  tab.type("Speed", "2")
  tab.click("Minor 10:12:15")
  expect rates(tab) == ["C4 · 262 Hz", "E♭4 · 314 Hz", "G4 · 392 Hz"]
  expect tab.texts(css(".recipes [aria-pressed=true]")) == ["Minor 10:12:15"]
}

test "four, five and six spin up to C, E and G" {
  tab = open_tab("/?slices=4-5-6")
  tab.set_frame_rate(4)
  tab.click("Spin up to a chord")
  wait(8s)
  expect rates(tab) == ["C4 · 262 Hz", "E4 · 327 Hz", "G4 · 392 Hz"]
  expect tab.is_visible("Major chord")
}

test "a recipe clears away the old pancakes' forks, and ends the player's part" {
  tab = open_tab("/?slices=4-5-6-7")
  tab.click("Tap Orange")
  tab.click("Hemiola 2:3")
  tab.click("Add a pancake")
  expect sounding() == [2, 3] and tab.count(css(".report")) == 0
}

test "the pancakes survive a reload, and can be sent to a friend" {
  tab = open_tab("/")
  tab.click("More Strawberry slices")
  tab.reload()
  expect slice_counts(tab) == ["3", "5"]
  tab.click("Copy link")
  expect (tab.copied() else "").ends_with("/?slices=3-5")
}

test "a broken link serves three against four" {
  expect slice_counts(open_tab("/?slices=0-99")) == ["3", "4"]
}

test "a key that's held while a recipe is picked keeps its fork down" {
  tab = open_tab("/")
  tab.key_down("a")
  tab.click("Major 4:5:6")
  tab.press("escape")
  expect forks_down(tab) == "A" and sounding() == [4]
  tab.key_up("a")
  expect forks_down(tab) == "" and sounding() == []
}

// What the keys were doing as the recipe was picked.
type Holding = all_forks | one_fork | a_part_of_her_own | forks_that_have_gone

test "every held key that a recipe has a pancake for holds its fork, until it's let go" {
  set_time_limit(120s)
  holding = each(Holding.all)
  (label, counts) = each(("Hemiola 2:3", "2 3"), ("Full stack 4:6:9:10:15", "4 6 9 10 15"))
  tab = open_tab(if holding == :one_fork { "/?slices=7" } else { "/?slices=1-2-3-4-5" })
  if holding == :a_part_of_her_own { tab.click("Tap Strawberry") }
  letters = ["a", "s", "d", "f", "g"]
  for letter in letters { tab.key_down(letter) }

  if holding == :forks_that_have_gone { tab.click("The puzzler 3:4") }
  tab.click(label)
  tab.press("escape")
  var held = counts.split(' ').list()
  for letter in letters {
    expect sounding().map(count => "{count}").join(" ") == held.join(" ")
    tab.key_up(letter)
    if not held.is_empty() { _ = held.remove(0) }
  }

  expect sounding() == []
}

test "a recipe presses no fork for a key that has been let go, or that only pins" {
  way = each("key up", "command", "leaving", "shift")
  tab = open_tab("/")
  if way == "shift" { tab.key_down("shift") }
  tab.key_down("a")
  tab.key_down("d")
  match way {
    "key up" => for letter in ["a", "d"] { tab.key_up(letter) }
    "command" => tab.press("meta")
    "leaving" => {
      tab.hide()
      tab.show()
    }
    else => tab.key_up("shift")
  }

  tab.click("Major 4:5:6")
  tab.press("escape")
  expect sounding() == []
}

test "a held key that a recipe has no pancake for doesn't hold one that's added later" {
  tab = open_tab("/?slices=4-5-6")
  tab.key_down("d")
  tab.click("Hemiola 2:3")
  tab.click("Add a pancake")
  expect sounding() == [2, 3]
}

test "the pointer keeps its fork down across a recipe too" {
  tab = open_tab("/")
  tab.hover("Strawberry fork")
  tab.pointer_down()
  tab.press_in("Major 4:5:6", "enter")
  tab.press("escape")
  expect sounding() == [5]
  tab.pointer_up()
  expect sounding() == []
}

test "after a recipe, a key that has tapped holds its fork, but a pointer that has tapped doesn't" {
  tab = open_with_parts(["Blueberry", "Strawberry"])
  tab.key_down("a")
  tab.hover("Strawberry fork")
  tab.pointer_down()
  expect mark_count(tab) == 2
  tab.press_in("Major 4:5:6", "enter")
  tab.press("escape")
  expect forks_down(tab) == "A" and sounding() == [4]
  tab.key_up("a")
  expect forks_down(tab) == "" and sounding() == []
}

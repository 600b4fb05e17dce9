// Plays long random sessions on the page, and compares the speaker's orders with a plain model.
import random
import test_tabs { BrowserTab, open_tab }
import ../helpers { FakeSpeaker, forks_down, last_orders }
import ../rules/synth { Part }
import ./speaker { Speaker }

with test_tabs, Speaker = FakeSpeaker {}

const labels: List<Text> = ["Blueberry", "Strawberry", "Kiwi", "Orange", "Fig"]
const letters: List<Text> = ["a", "s", "d", "f", "g"]

type Move = work_key | pin | more | fewer | take_over | remove

// One of the five places on the spindle. It's empty if it has no slices.
data Place { slices: Int = 0, is_pinned: Bool = false, is_gripped: Bool = false, taps: Int = 0 }

// `mine` has the places that she has taken over, in the order that she took them.
data Model { places: List<Place>, keys_down: Set<Int> = Set(), mine: List<Int> = [] }

fn Model.part(self, at: Int) -> Part {
  place = @places[at]
  slices = Slices.of(place.slices) else return Part {}
  Part { slices, is_held: place.is_pinned or place.is_gripped, taps_made: place.taps }
}

fn Model.work_key(edit self, tab: BrowserTab, at: Int) {
  if @keys_down.has(at) {
    tab.key_up(letters[at])
    @keys_down.swap_remove(at)
    @places[at].is_gripped = false
  } else {
    tab.key_down(letters[at])
    @keys_down.add(at)
    if @mine.has(at) { @places[at].taps += 1 } else { @places[at].is_gripped = true }
  }
}

fn Model.recut(edit self, tab: BrowserTab, at: Int, more: Int) {
  if @places[at].slices + more is 0 | 17 { return }
  tab.click("{if more > 0 { "More" } else { "Fewer" }} {labels[at]} slices")
  @places[at].slices += more
  @places[at].taps = 0
}

fn Model.hand_back(edit self, at: Int) {
  @mine.retain(other => other != at)
  @places[at].is_pinned = true
  @places[at].taps = 0
}

fn Model.take_over(edit self, tab: BrowserTab, at: Int) {
  tab.click("Tap {labels[at]}")
  if @mine.has(at) { return @hand_back(at) }
  @mine.push(at)
  if @mine.size == 3 { @hand_back(@mine[0]) }
  for other in 0..5 {
    if not @mine.has(other) { @places[other].is_pinned = true }
  }

  is_pinned = @mine.size == 2 and @places.count(place => place.slices > 0) == 2
  @places[at] = Place { slices: @places[at].slices, is_pinned }
}

fn Model.add(edit self, tab: BrowserTab) {
  tab.click("Add a pancake")
  counts = @places.map(place => place.slices)
  var slices = counts.max() else 0
  while counts.has(slices) {
    slices = if slices == 16 { 1 } else { slices + 1 }
  }

  @places[counts.find(0) else panic("the spindle is full")] = Place { slices }
}

// Makes a move on both the page and the model. An empty place's only button adds a pancake.
fn Model.play(edit self, tab: BrowserTab, move: Move, at: Int) {
  match move {
    :work_key => @work_key(tab, at)
    _ if @places[at].slices == 0 => @add(tab)
    :more => @recut(tab, at, 1)
    :fewer => @recut(tab, at, -1)
    :take_over => @take_over(tab, at)
    :pin => {
      tab.click("Pin {labels[at]}")
      @places[at].is_pinned = not @places[at].is_pinned
    }
    :remove => if @places.count(place => place.slices > 0) > 1 {
      tab.click("Remove {labels[at]}")
      @places[at] = Place {}
      @mine.retain(other => other != at)
    }
  }
}

test "the speaker is asked for just the forks that are down, and the taps that are made" {
  set_time_limit(120s)
  var dice = random.new(each(1, 2, 3))
  tab = open_tab("/?slices=2-3-4-5-16")
  var model = Model { places: [2, 3, 4, 5, 16].map(slices => Place { slices }) }

  // The keys are worked more often than any button, as they are in play.
  moves = Move.all[..] + [Move.work_key; 4]
  for _ in 0..80 {
    model.play(tab, moves[dice.below(moves.size)], dice.below(5))
    parts = List.filled_by(5, at => model.part(at))
    expect last_orders().parts == parts

    // No time passes here, so a fork that has tapped is still drawn down.
    drawn = List.filled_by(5, at => at).filter(at => parts[at].is_held or parts[at].taps_made > 0)
    expect forks_down(tab).lower_ascii() == drawn.map(at => letters[at]).join("")
  }
}

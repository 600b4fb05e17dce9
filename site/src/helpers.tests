import test_tabs { BrowserTab, css, open_blank_tab, open_tab, wait }
import ./rules/cuts { Slices }
import ./rules/sound_heard { Hearing }
import ./rules/spindle { Reading, Spindle }
import ./rules/synth { Orders }
import ./rules/taps { Attempt }
import ./rules/timing { Timing }
import ./rules/trail { Trail }
import ./state/speaker { Speaker }

pub data FakeSpeaker { works: Bool = true }

pub FakeSpeaker is Speaker {
  fn wake(self) {}

  fn play(self, _orders: Orders, _position: Int) -> Reading? { none }

  fn hear(self, _time: F64) -> Hearing { :silence }

  fn is_broken(self) -> Bool { not @works }
}

// The timing of a tap at this time, on a spindle that has kept one speed since it left the starting
// line.
pub fn steady_timing(time_ms: Int, speed: F64) -> Timing {
  Timing(:page_clock, F64(time_ms), Spindle(speed), Trail())
}

// Taps at these times, on a spindle that turns at whatever speed passes a cut every 500 ms.
pub fn tapped_at(times_ms: [Int], slices: Slices = 4) -> Attempt {
  var attempt = Attempt(slices)
  for time in times_ms { attempt.add(steady_timing(time, 2.0 / F64(slices))) }

  attempt
}

pub fn last_orders() -> Orders {
  (Speaker.play.calls.last() else panic("the speaker has had no orders")).args.orders
}

// The slice counts that the speaker has been told to click.
pub fn sounding() -> List<Int> {
  last_orders().parts.filter(part => part.is_held).map(part => Int(part.slices))
}

pub fn slice_counts(tab: BrowserTab) -> List<Text> { tab.texts(css(".knife b")) }

// The letters of the forks that are drawn down, such as "AS".
pub fn forks_down(tab: BrowserTab) -> Text { tab.texts(css(".keycap.down text")).join("") }

pub fn rates(tab: BrowserTab) -> List<Text> { tab.texts(css(".rate")) }

pub fn open_on_phone(address: Str, width: Int, height: Int) -> BrowserTab {
  tab = open_blank_tab()
  tab.resize(width, height)
  tab.add_touch_screen()
  tab.visit(address)
  tab.set_frame_rate(4)
  tab
}

// Opens the page, and takes over these parts in turn. On the opening three against four, a turn
// takes 2,000 ms, so Blueberry's cuts pass every 667 ms and Strawberry's every 500.
pub fn open_with_parts(
  labels: [Str],
  address: Str = "/",
  frame_rate: Int = 4,
  on_phone: Bool = false,
) -> BrowserTab {
  tab = if on_phone { open_on_phone(address, 390, 800) } else { open_tab(address) }
  tab.set_frame_rate(frame_rate)
  for label in labels {
    if on_phone { tab.tap("Tap {label}") } else { tab.click("Tap {label}") }
  }

  tab
}

// The same key or plate at each of these times.
pub fn taps_on(target: Str, times_ms: [Int]) -> List<(Int, Text)> {
  times_ms.map(time => (time, Text(target)))
}

// A tap at every cut of a part, for some turns from a starting line. The times are in ms.
pub fn in_time(key: Str, slices: Int, from: F64, turn_ms: F64, turns: Int) -> List<(Int, Text)> {
  List.filled_by(slices * turns, cut => {
    ((from + turn_ms * F64(cut) / F64(slices)).round().to_int_clamped(), Text(key))
  })
}

// Makes each tap at its time, in ms from when the page opened. With `until`, it makes just those
// from now to then and waits out the rest, so that one list can be played in stages.
pub fn play_by(taps: [(Int, Text)], make_tap: fn(Str), until: Int? = none) {
  for (time, target) in taps.sorted() {
    if until is some(end) and not now_ms() <= time < end { continue }
    expect time >= now_ms()
    wait(Duration.from_ms(time - now_ms()))
    make_tap(target)
  }

  if until is some(end) { wait(Duration.from_ms(end - now_ms())) }
}

pub fn play(tab: BrowserTab, keys: [(Int, Text)], until: Int? = none) {
  play_by(keys, key => tab.press(key), until: until)
}

// The test's clock starts at 0, and moves only while it waits.
pub fn now_ms() -> Int { Clock.monotonic_micros() / 1000 }

// One part's headline, the counts in its tally that aren't 0, and its streak.
pub fn figures(tab: BrowserTab, name: Str) -> List<Text> {
  tab.texts(css("#report-{name} :is(h2, .tally li, p.streak)")).filter(it => not it.ends_with(" 0"))
}

pub fn shown_headline(tab: BrowserTab) -> Text { tab.texts(css(".report h2")).join("") }

pub fn mark_count(tab: BrowserTab) -> Int { tab.count(css(".report .mark")) }

// Each pancake's rate, and then the count of clean turns.
pub fn climb_status(tab: BrowserTab) -> Text { tab.texts(css("#clean-turns, .rate")).join(", ") }

// Whose reports are shown.
pub fn owners(tab: BrowserTab) -> List<Text> { tab.texts(css(".owner")) }

pub fn set_tempo(tab: BrowserTab, label: Str, text: Str) {
  tab.type("{label} tempo", text)
  tab.press("enter")
}

pub fn set_delay(tab: BrowserTab, text: Str) {
  tab.type("Headphone delay", text)
  tab.press("enter")
}

pub fn climb_from(tab: BrowserTab, label: Str, bpm: Str) {
  set_tempo(tab, label, bpm)
  tab.click("Climb")
}

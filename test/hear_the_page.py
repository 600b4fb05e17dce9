#!/usr/bin/env -S python3 -B
"""Records the built page in Chromium, since a page test has no audio thread.

Times are measured in samples, so they don't depend on how busy the machine is.
"""
import cmath

from support.chromium import run_tests
from support.steps import click, clicks, enter, listen, shown_error_ms, take_over_blueberry

EARS = ["left", "right"]


def expect_rhythm(tab, turn_ms):
    """Expects both ears to hear a whole turn of these gaps between clicks, starting anywhere."""
    sound = listen(tab, (sum(turn_ms) + max(turn_ms) + 50) / 1000)
    for ear in EARS:
        times = clicks(sound, ear)
        gaps = [round(1000 * (later - earlier)) for earlier, later in zip(times, times[1:])]
        assert len(gaps) >= len(turn_ms), (ear, gaps)
        assert gaps in [(turn_ms * 3)[i : i + len(gaps)] for i in range(len(turn_ms))], (ear, gaps)


def expect_silence(tab):
    sound = listen(tab, 0.7)
    assert max(map(abs, sound["left"] + sound["right"])) < 0.001


def loudness(sound, ear, hertz):
    step = cmath.tau * hertz / sound["rate"]
    return abs(sum(cmath.rect(it, step * i) for i, it in enumerate(sound[ear]))) / len(sound[ear])


def a_pancake_clicks_at_its_cuts_while_it_is_held(tab):
    tab.visit("/")
    tab.key_down("a")
    tab.key_down("s")
    expect_rhythm(tab, [500, 167, 333, 333, 167, 500])
    tab.key_up("a")
    expect_rhythm(tab, [500, 500, 500, 500])
    tab.key_up("s")
    expect_silence(tab)


def four_five_and_six_spin_up_to_a_major_chord_that_can_be_muted(tab):
    tab.visit("/?slices=4-5-6")
    tab.press("c")
    tab.run("ear.until('the chord', () => document.body.textContent.includes('G4 · 392 Hz'))")
    sound = listen(tab, 1)

    # The sound repeats with each turn, so it can only hold multiples of the spindle's speed.
    for ear in EARS:
        heard = [n for n in range(1, 8) if loudness(sound, ear, n * 261.63 / 4) > 0.003]
        assert heard == [4, 5, 6], (ear, heard)

    tab.press("m")
    expect_silence(tab)


def a_tap_is_judged_by_what_is_heard_even_between_frames(tab):
    # Strawberry's cuts come every 1.25 s, and it's the only pancake that's pinned.
    tab.visit("/?slices=10-4")
    tab.run("ear.extraDelay = 0.2")
    tab.press("x")
    for label in ["Tap Strawberry", "Pin Blueberry", "Pin Strawberry"]:
        click(tab, label)

    # A busy machine drops sound, and the page then needs some frames to get back in step. So this
    # asks for a run of good taps, which a page with a wrong sum would never make.
    misjudged_by = []
    while len(misjudged_by) < 3 or max(map(abs, misjudged_by[-3:])) > 20:
        assert len(misjudged_by) < 15, f"taps were misjudged by these ms: {misjudged_by}"
        cut = clicks(listen(tab, 1.3), "left")[0]
        late_ms = round(1000 * tab.run(f"ear.tapLate('s', {cut}, 1.25, 0.15)"))
        misjudged_by.append(shown_error_ms(tab) - late_ms)
    print(f"  to within these ms: {misjudged_by}")


def the_sound_joins_the_spindle_where_it_is_each_time_that_it_starts(tab):
    tab.visit("/")
    playhead = "ear.frames(2).then(() => document.querySelector('.playhead').getAttribute('x1'))"
    before = "0.00%"
    for _ in range(2):
        click(tab, "Hemiola 2:3")
        tab.run("ear.frames(10)")
        click(tab, "Stop")
        stopped_at = tab.run(playhead)
        tab.press("a")
        expect_silence(tab)
        assert tab.run(playhead) == stopped_at != before, (before, stopped_at, tab.run(playhead))
        before = stopped_at
        tab.run("ear.audio.suspend().then(() => ear.frames(10))")


def two_keys_at_the_same_instant_both_sound(tab):
    tab.visit("/")
    tab.press("x")
    for label in ["Tap Blueberry", "Tap Strawberry", "Pin Strawberry"]:
        click(tab, label)
        tab.run("ear.frames(2)")

    # Blueberry's drum rings at 205 Hz, and Strawberry's at 340.
    heard = {}
    for keys in ["a", "s", "as"]:
        tab.run("ear.settle()")
        sound = tab.run(f"ear.recordKeys({keys!r}, 1)")
        heard[keys] = {"a": loudness(sound, "left", 205), "s": loudness(sound, "left", 340)}
    for key, other in ["as", "sa"]:
        assert heard[other][key] < heard[key][key] / 2 < heard["as"][key], heard


def tapping_along_with_the_sound_climbs_from_a_typed_tempo(tab):
    take_over_blueberry(tab, "/?slices=1", before_sound="ear.extraDelay = 0.2")
    enter(tab, ".station input", "120")
    expect_rhythm(tab, [500])
    tab.run("document.querySelector('[role=switch]').click()")

    # A busy machine can spoil a turn, so she gets several tries. Seven taps can't earn two steps.
    for _ in range(10):
        cut = clicks(listen(tab, 0.6), "left")[0]
        for _ in range(7):
            tab.run(f"ear.tapLate('a', {cut}, 0.5, 0)")
        if tab.run("document.querySelector('.rate').textContent") != "120 bpm":
            break
    expect_rhythm(tab, [484])


run_tests(
    a_pancake_clicks_at_its_cuts_while_it_is_held,
    four_five_and_six_spin_up_to_a_major_chord_that_can_be_muted,
    a_tap_is_judged_by_what_is_heard_even_between_frames,
    the_sound_joins_the_spindle_where_it_is_each_time_that_it_starts,
    two_keys_at_the_same_instant_both_sound,
    tapping_along_with_the_sound_climbs_from_a_typed_tempo,
)

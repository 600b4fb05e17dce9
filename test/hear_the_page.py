#!/usr/bin/env -S python3 -B
"""Records the built page in Chromium, since a page test has no audio thread.

Times are measured in samples, so they don't depend on how busy the machine is.
"""
import cmath

from support.chromium import open_tab

EARS = ["left", "right"]


def listen(tab, seconds):
    tab.run("ear.settle()")
    return tab.run(f"ear.record({seconds})")


def clicks(sound, ear):
    """The second at which each sound begins on the audio clock, after at least 10 ms of quiet."""
    found, last_loud = [], 0
    for i, sample in enumerate(sound[ear]):
        if abs(sample) > 0.02:
            if i - last_loud > sound["rate"] / 100:
                found.append(sound["start"] + i / sound["rate"])
            last_loud = i
    return found


def expect_rhythm(tab, turn_ms):
    """Expects both ears to hear a whole turn of these gaps between clicks, starting anywhere."""
    sound = listen(tab, (sum(turn_ms) + max(turn_ms) + 50) / 1000)
    for ear in EARS:
        times = clicks(sound, ear)
        gaps = [round(1000 * (later - earlier)) for earlier, later in zip(times, times[1:])]
        assert len(gaps) >= len(turn_ms), (ear, gaps)
        assert gaps in [(turn_ms * 3)[i : i + len(gaps)] for i in range(len(turn_ms))], (ear, gaps)


def expect_silence(tab):
    sound = listen(tab, 0.7)
    assert max(map(abs, sound["left"] + sound["right"])) < 0.001


def loudness(sound, ear, hertz):
    step = cmath.tau * hertz / sound["rate"]
    return abs(sum(cmath.rect(it, step * i) for i, it in enumerate(sound[ear]))) / len(sound[ear])


def a_pancake_clicks_at_its_cuts_while_it_is_held(tab):
    tab.visit("/")
    tab.key_down("a")
    tab.key_down("s")
    expect_rhythm(tab, [500, 167, 333, 333, 167, 500])
    tab.key_up("a")
    expect_rhythm(tab, [500, 500, 500, 500])
    tab.key_up("s")
    expect_silence(tab)


def four_five_and_six_spin_up_to_a_major_chord_that_can_be_muted(tab):
    tab.visit("/?slices=4-5-6")
    tab.press("c")
    tab.run("ear.until('the chord', () => document.body.textContent.includes('G4 · 392 Hz'))")
    sound = listen(tab, 1)

    # The sound repeats with each turn, so it can only hold multiples of the spindle's speed.
    for ear in EARS:
        heard = [n for n in range(1, 8) if loudness(sound, ear, n * 261.63 / 4) > 0.003]
        assert heard == [4, 5, 6], (ear, heard)

    tab.press("m")
    expect_silence(tab)


TESTS = [
    a_pancake_clicks_at_its_cuts_while_it_is_held,
    four_five_and_six_spin_up_to_a_major_chord_that_can_be_muted,
]

with open_tab() as browser_tab:
    for test in TESTS:
        print(test.__name__.replace("_", " "), flush=True)
        test(browser_tab)

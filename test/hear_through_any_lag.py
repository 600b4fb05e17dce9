#!/usr/bin/env -S python3 -B
"""Holds the page up in each way that a device can, and checks its verdicts against the sound."""
import random

from support.chromium import run_tests
from support.steps import RECORD_ONSETS, enter, misjudged_by_ms, shown_error_ms, take_over_blueberry

# Each of these runs in the page before its sound starts.
LAGS = {
    "answers that are read late": """
        const post = MessagePort.prototype.postMessage;
        MessagePort.prototype.postMessage = function (...message) {
          post.apply(this, message);
          for (const end = performance.now() + 60; performance.now() < end;);
        };""",
    "orders that arrive late": """
        const post = MessagePort.prototype.postMessage;
        MessagePort.prototype.postMessage = function (...message) {
          setTimeout(() => post.apply(this, message), 120);
        };""",
    "three frames a second": """
        const request = requestAnimationFrame;
        window.requestAnimationFrame = draw => setTimeout(() => request(draw), 320 - performance.now() % 320);""",
}

NO_OUTPUT_CLOCK = "AudioContext.prototype.getOutputTimestamp = () => ({ contextTime: 0, performanceTime: 0 })"


def a_verdict_is_right_after_each_change_of_speed(tab):
    draw = random.Random(1)
    for name, lag in LAGS.items():
        take_over_blueberry(tab, "/?slices=4", before_sound=RECORD_ONSETS + lag)
        errors = []
        for bpm in [draw.randrange(110, 140), draw.randrange(70, 100)]:
            tab.run(f"ear.extraDelay = {draw.choice([0, 0.08, 0.2])}")
            enter(tab, ".station input", str(bpm))
            errors += misjudged_by_ms(tab, bpm, 2)
        print(f"  with {name}, to within these ms: {errors}", flush=True)
        judged = [error for error in errors if error is not None]
        assert judged and max(map(abs, judged)) <= 20


def a_sound_that_cannot_be_timed_leaves_a_tap_unjudged_until_it_stops(tab):
    for stop in [lambda: tab.press("m"), lambda: tab.run("ear.audio.suspend()")]:
        take_over_blueberry(tab, "/?slices=4", before_sound=RECORD_ONSETS + NO_OUTPUT_CLOCK)
        tab.run("ear.steadyCut(0.5)")
        tab.press("a")
        assert shown_error_ms(tab) is None
        assert tab.run("document.querySelectorAll('.mark').length") == 0
        stop()
        tab.press("a")
        assert shown_error_ms(tab) is not None


run_tests(
    a_verdict_is_right_after_each_change_of_speed,
    a_sound_that_cannot_be_timed_leaves_a_tap_unjudged_until_it_stops,
)

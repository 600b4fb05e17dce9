#!/usr/bin/env -S python3 -B
"""Checks in Chromium that setting a headphone delay moves her tap, but makes and moves no click."""
from support.chromium import open_tab
from support.steps import clicks, enter, listen, shown_error_ms, take_over_blueberry

with open_tab() as tab:
    take_over_blueberry(tab, "/?slices=4")
    cut = clicks(listen(tab, 0.6), "left")[0]
    tab.run(f"ear.tapLate('a', {cut}, 0.5, 0.15)")
    error_ms = shown_error_ms(tab)

    # The recording runs on while she sets each delay.
    tab.run("ear.settle()")
    tab.run("void (ear.recording = ear.record(3))")
    errors_ms = []
    for delay in ["500", "180", "0"]:
        enter(tab, "#delay", delay)
        errors_ms.append(shown_error_ms(tab))
    times = clicks(tab.run("ear.recording"), "left")
    off_by_ms = [round(1000 * (time - cut)) % 500 for time in times]
    assert len(times) >= 5 and set(off_by_ms) == {0}, off_by_ms

    # The cuts are 500 ms apart, so that delay only moves her tap back by one of them.
    assert errors_ms[0] == errors_ms[2] == error_ms != errors_ms[1], (error_ms, errors_ms)

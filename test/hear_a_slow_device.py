#!/usr/bin/env -S python3 -B
"""Taps along with the sound in Chromium, with the processor slowed ten times and at full speed."""
from support.chromium import open_tab
from support.steps import RECORD_ONSETS, click, enter, misjudged_by_ms

with open_tab() as tab:
    tab.send("Emulation.setDeviceMetricsOverride", width=390, height=800, deviceScaleFactor=1, mobile=True)
    for slowdown in [10, 1]:
        tab.visit("/?slices=4-6-9-10-15")
        tab.run(RECORD_ONSETS)
        tab.send("Emulation.setCPUThrottlingRate", rate=slowdown)

        # Escape unpins the other four, so that only her part clicks.
        click(tab, "Tap Blueberry")
        enter(tab, "#station-blueberry input", "40")
        tab.send("Input.dispatchKeyEvent", type="keyDown", key="Escape", windowsVirtualKeyCode=27)
        click(tab, "Pin Blueberry")
        errors = misjudged_by_ms(tab, 40, 8)
        print(f"slowed {slowdown} times, taps were misjudged by these ms: {errors}", flush=True)
        assert all(abs(error) <= 20 for error in errors if error is not None)
        assert slowdown > 1 or None not in errors

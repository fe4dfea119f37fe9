#!/usr/bin/env python3
"""Tries the gestures that a page test can't make."""
import signal
import time

from driver import open_tab


def touch(tab, kind, *places, **more):
    tab.call("Input.dispatchTouchEvent", type=kind, touchPoints=[{"x": x, "y": y} for x, y in places], **more)


# It notes whether the latest finger landed on a slider while the page was still moving.
WATCH_LANDINGS = """
  addEventListener('scroll', () => window.isGliding = true)
  addEventListener('scrollend', () => window.isGliding = false)
  addEventListener('pointerdown', event => window.isCaught = window.isGliding && event.target.type == 'range')
"""


# Where the finger lands depends on the machine's speed, so this goes on until it has met a slider.
def a_touch_that_stops_a_glide_turns_no_dial(tab):
    tab.call("Emulation.setDeviceMetricsOverride", width=390, height=800, deviceScaleFactor=1, mobile=True)
    tab.call("Emulation.setTouchEmulationEnabled", enabled=True)
    for y in range(400, 790, 7):
        tab.visit("classic_wide_tinted_fit")
        tab.run("scrollTo(0, 0)")
        tab.run(WATCH_LANDINGS)
        address, start = tab.run("location.search"), time.time()
        touch(tab, "touchStart", (50, 700), timestamp=start)
        for step in range(1, 6):
            touch(tab, "touchMove", (50, 700 - 25 * step), timestamp=start + 0.016 * step)
        touch(tab, "touchEnd", timestamp=start + 0.085)
        time.sleep(0.05)
        touch(tab, "touchStart", (265, y))
        touch(tab, "touchEnd")
        time.sleep(0.3)
        if tab.run("window.isCaught"):
            assert tab.run("location.search") == address, tab.run("location.search")
            return
    assert False, "no finger landed on a gliding slider"


if __name__ == "__main__":
    signal.signal(signal.SIGALRM, signal.default_int_handler)
    signal.alarm(300)
    with open_tab() as tab:
        a_touch_that_stops_a_glide_turns_no_dial(tab)

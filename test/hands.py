#!/usr/bin/env python3
"""Tries what a page test can't: a page that glides, the browser's own Undo and a refused clipboard."""
import time

from driver import CTRL, SCARLET, open_tab


def touch(tab, kind, *places, **more):
    tab.call("Input.dispatchTouchEvent", type=kind, touchPoints=[{"x": x, "y": y} for x, y in places], **more)


# It notes whether the latest finger landed on a slider while the page was still moving.
WATCH_LANDINGS = """
  addEventListener('scroll', () => window.isGliding = true)
  addEventListener('scrollend', () => window.isGliding = false)
  addEventListener('pointerdown', event => window.isCaught = window.isGliding && event.target.type == 'range')
"""


# Where the finger lands depends on the machine's speed, so this goes on until it has met a slider.
def a_touch_that_stops_a_glide_turns_no_dial(tab):
    tab.call("Emulation.setDeviceMetricsOverride", width=390, height=800, deviceScaleFactor=1, mobile=True)
    tab.call("Emulation.setTouchEmulationEnabled", enabled=True)
    for y in range(400, 790, 7):
        tab.visit("classic_wide_tinted_fit")
        tab.run("scrollTo(0, 0)")
        tab.run(WATCH_LANDINGS)
        address, start = tab.run("location.search"), time.time()
        touch(tab, "touchStart", (50, 700), timestamp=start)
        for step in range(1, 6):
            touch(tab, "touchMove", (50, 700 - 25 * step), timestamp=start + 0.016 * step)
        touch(tab, "touchEnd", timestamp=start + 0.085)
        time.sleep(0.05)
        touch(tab, "touchStart", (265, y))
        touch(tab, "touchEnd")
        time.sleep(0.3)
        if tab.run("window.isCaught"):
            assert tab.run("location.search") == address, tab.run("location.search")
            return
    assert False, "no finger landed on a gliding slider"


# The browser keeps a history of the field, which its menus, Ctrl+Y and its extensions can replay.
def the_browsers_own_undo_and_redo_change_nothing(tab):
    name = "document.querySelector('.name input')"
    state = f"[location.search, {name}.value, ...[...document.querySelectorAll('.icon')].map(it => it.disabled)].join()"
    for focus in [name, "document.querySelector('#dial-dome')"]:
        tab.visit("a4_wide_white_fit")
        tab.run(f"{name}.focus()")
        for letter in "morel":
            tab.press(letter, text=letter)
        tab.click("Find another")
        found = tab.run(state)
        tab.run("document.querySelector('[aria-label=Undo]').click()")
        tab.wait_for(f"{name}.value == 'morel'")
        before = tab.run(state)
        for replay in [
            lambda: tab.press("q", commands=["undo"]),
            lambda: tab.press("q", commands=["redo"]),
            lambda: tab.run("document.execCommand('undo')"),
            lambda: tab.press("y", CTRL),
            lambda: tab.run("document.execCommand('redo')"),
        ]:
            tab.run(f"{focus}.focus()")
            replay()
            tab.next_frame()
            assert tab.run(state) == before, (tab.run(state), before)
        tab.run("document.querySelector('[aria-label=Redo]').click()")
        tab.next_frame()
        assert tab.run(state) == found, (tab.run(state), found)


def a_link_that_cannot_be_copied_is_still_in_the_address_bar(tab):
    tab.visit()
    tab.run("navigator.clipboard.writeText = async () => { throw new DOMException('', 'NotAllowedError') }")
    tab.click("Copy link")
    tab.wait_for("document.querySelector('.toast')")
    said = tab.run("document.querySelector('.toast').textContent").removesuffix("×")  # That closes it.
    assert said == "This browser wouldn't copy it. The link is in the address bar.", said
    assert tab.run("location.search") == f"?plate={SCARLET}"


if __name__ == "__main__":
    with open_tab() as tab:
        the_browsers_own_undo_and_redo_change_nothing(tab)
        a_link_that_cannot_be_copied_is_still_in_the_address_bar(tab)
        a_touch_that_stops_a_glide_turns_no_dial(tab)

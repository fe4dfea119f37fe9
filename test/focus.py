#!/usr/bin/env python3
"""Tries the browser's own printout with the keyboard's focus in each place."""
import base64
import re
import signal

from driver import open_tab


def printout(tab):
    pdf = base64.b64decode(tab.call("Page.printToPDF", preferCSSPageSize=True)["data"])
    return re.sub(rb"/(Creation|Mod)Date \(.*?\)", b"", pdf)


def press_tab(tab):
    for kind in ["keyDown", "keyUp"]:
        tab.call("Input.dispatchKeyEvent", type=kind, key="Tab", code="Tab", windowsVirtualKeyCode=9)


def has_ring(tab):
    return tab.run("getComputedStyle(document.activeElement).outlineStyle != 'none'")


def the_pictures_ring_shows_on_screen_but_not_in_the_margin(tab):
    tab.visit("a4_wide_white_fit_20")
    unfocused = printout(tab)
    for _ in range(3):
        press_tab(tab)
    assert tab.run("document.activeElement.matches('.zoomable-frame')") and has_ring(tab)
    assert printout(tab) == unfocused, "the focus changes the printout"
    assert has_ring(tab)


# Tab goes through all that's round the picture, and on to the first of the controls.
def a_printout_is_the_same_wherever_the_focus_is(tab):
    faults = []
    for sheet, showing in [
        ("a4_wide_white_fit_20", "The plate"),
        ("classic_wide_tinted_fit", "The plate"),
        ("classic_wide_tinted_fit", "Watch it grow"),
    ]:
        tab.visit(sheet)
        tab.click(showing)
        unfocused = printout(tab)
        while not tab.run("document.activeElement.matches('.controls *')"):
            press_tab(tab)
            place = tab.run("document.activeElement.className || document.activeElement.ariaLabel")
            if printout(tab) != unfocused:
                faults.append((sheet, showing, place))
    assert not faults, faults


if __name__ == "__main__":
    signal.signal(signal.SIGALRM, signal.default_int_handler)
    signal.alarm(300)
    with open_tab() as tab:
        # The growth then starts out paused.
        tab.call("Emulation.setEmulatedMedia", features=[{"name": "prefers-reduced-motion", "value": "reduce"}])
        a_printout_is_the_same_wherever_the_focus_is(tab)
        the_pictures_ring_shows_on_screen_but_not_in_the_margin(tab)

#!/usr/bin/env python3
"""Tries the browser's own printout with the keyboard's focus in each place."""
from driver import open_tab


def has_ring(tab):
    return tab.run("getComputedStyle(document.activeElement).outlineStyle != 'none'")


def the_pictures_ring_shows_on_screen_but_not_in_the_margin(tab):
    tab.visit("a4_wide_white_fit_20")
    unfocused = tab.printout()
    for _ in range(3):
        tab.press("Tab")
    assert tab.run("document.activeElement.matches('.zoomable-frame')") and has_ring(tab)
    assert tab.printout() == unfocused, "the focus changes the printout"
    assert has_ring(tab)


# Tab goes through all that's round the picture, and on to the first of the controls.
def a_printout_is_the_same_wherever_the_focus_is(tab):
    faults = []
    for sheet, showing in [
        ("a4_wide_white_fit_20", "The plate"),
        ("classic_wide_tinted_fit", "The plate"),
        ("classic_wide_tinted_fit", "Watch it grow"),
    ]:
        tab.visit(sheet)
        tab.click(showing)
        unfocused = tab.printout()
        while not tab.run("document.activeElement.matches('.controls *')"):
            tab.press("Tab")
            place = tab.run("document.activeElement.className || document.activeElement.ariaLabel")
            if tab.printout() != unfocused:
                faults.append((sheet, showing, place))
    assert not faults, faults


if __name__ == "__main__":
    with open_tab() as tab:
        tab.reduce_motion()
        a_printout_is_the_same_wherever_the_focus_is(tab)
        the_pictures_ring_shows_on_screen_but_not_in_the_margin(tab)

#!/usr/bin/env python3
"""Tries what a page test can't: real printouts, as PDFs, and a browser that can't make a picture."""
import re
import zlib

from driver import open_tab

MM_PER_POINT = 25.4 / 72


def first_box(strokes, ending, page_height):
    """The left, top, width and height of the first shape that's filled (f) or stroked (S)."""
    shape = re.search(rb"(\S+) (\S+) m\n\S+ \S+ l\n(\S+) (\S+) l\n(?:.* l\n)+" + ending, strokes)

    # Each transform before it scales and moves it, unless that's between a q and its Q.
    transforms = [(1, 1, 0, 0)]
    for line in strokes[:shape.start()].splitlines():
        across, down, x, y = transforms[-1]
        if line == b"q":
            transforms.append(transforms[-1])
        elif line == b"Q":
            transforms.pop()
        elif line.endswith(b" cm"):
            a, _, _, d, e, f = map(float, line.split()[:6])
            transforms[-1] = across * a, down * d, x + across * e, y + down * f
    across, down, x, y = transforms[-1]
    left, top, right, bottom = map(float, shape.groups())
    return [x + across * left, page_height - y - down * top, across * (right - left), down * (top - bottom)]


def expect_one_engraved_sheet(pdf, lengths, border=()):
    """The lengths are the sheet's width and height, and its ground's left, top, width and height.
    Those last four may be given for its border too."""
    [page] = re.findall(rb"/Type /Page\n.*?endobj", pdf, re.S)
    width, height = map(float, re.search(rb"/MediaBox \[0 0 (\S+) (\S+)\]", page).groups())
    contents = re.search(rb"/Contents (\d+)", page)[1]
    packed = re.search(rb"\n" + contents + rb" 0 obj.*?stream\n(.*?)\nendstream", pdf, re.S)[1]
    strokes = zlib.decompress(packed)

    # Only an engraved picture has these hairlines, which hatch the stems.
    assert re.search(rb"/CA \.3[45]\d*\n.{0,40}/LW \.5\n", pdf, re.S), "it's only a wash"

    points = [width, height, *first_box(strokes, b"f", height), *first_box(strokes, b"S", height)]
    found = [length * MM_PER_POINT for length in points]

    # Chromium rounds a page to its own grid, which has about three steps to the millimeter.
    assert all(abs(a - b) < 0.4 for a, b in zip(found, [*lengths, *border])), (found, lengths, border)


def a_real_paper_prints_at_full_size(tab):
    for paper, short, long in [
        ("a4", 210, 297), ("a3", 297, 420), ("a2", 420, 594), ("letter", 215.9, 279.4),
        ("in8x10", 203.2, 254), ("in11x14", 279.4, 355.6), ("in16x20", 406.4, 508),
    ]:
        tab.visit(f"{paper}_wide_white_fit")
        expect_one_engraved_sheet(tab.printout(), [long, short, 0, 0, long, short])
        tab.click("Upright")
        expect_one_engraved_sheet(tab.printout(), [short, long, 0, 0, short, long])


# The middle of the border's line is a little inside the margin, at the sides and at the ends.
def a_printout_keeps_its_paper_and_has_its_margins(tab):
    for sheet, width, height, side, end in [
        ("a4_upright_white_fit", 210, 297, 10.45, 10.45),
        ("a4_upright_white_fit_20", 210, 297, 20.4, 24.98),
        ("a3_wide_tinted_life_30", 420, 297, 39.39, 30.51),
    ]:
        tab.visit(sheet)
        border = [side, end, width - 2 * side, height - 2 * end]
        expect_one_engraved_sheet(tab.printout(), [width, height, 0, 0, width, height], border)


# This printer has Letter paper.
def classic_and_the_growth_print_fitted(tab):
    fitted = [279.4, 215.9, 17.3, 10, 241.8, 181.4]
    tab.visit("classic_wide_tinted_fit")
    expect_one_engraved_sheet(tab.printout(), fitted)
    tab.click("Upright")
    expect_one_engraved_sheet(tab.printout(), [215.9, 279.4, 16.2, 10, 181.4, 241.8])
    tab.visit("a4_upright_white_fit")
    tab.click("Watch it grow")
    expect_one_engraved_sheet(tab.printout(), fitted)
    tab.click("The plate")
    expect_one_engraved_sheet(tab.printout(), [210, 297, 0, 0, 210, 297])


# Some browsers leave a canvas blank if it has too many pixels, and don't say so.
BLANK_IF_LARGE = """
  for (const name of ['fill', 'fillRect', 'stroke']) {
    const real = CanvasRenderingContext2D.prototype[name]
    CanvasRenderingContext2D.prototype[name] = function (...given) {
      if (this.canvas.width * this.canvas.height <= 4096 * 4096) real.apply(this, given)
    }
  }
"""


def a_picture_that_cannot_be_made_is_not_saved(tab):
    for fault in [
        BLANK_IF_LARGE,
        "HTMLCanvasElement.prototype.getContext = () => null",
        "HTMLCanvasElement.prototype.toBlob = answer => answer(null)",
        "CanvasRenderingContext2D.prototype.getImageData = () => { throw RangeError('no memory') }",
        "",
    ]:
        tab.visit("a3_wide_white_fit")
        tab.run("window.isSaved = false; HTMLAnchorElement.prototype.click = () => isSaved = true")
        tab.run(fault)
        tab.click("Save the plate")
        tab.wait_for("isSaved || document.querySelector('.toast')")
        says_so = "couldn't make the picture" in tab.run("document.body.textContent")
        assert (says_so, tab.run("isSaved")) == (bool(fault), not fault), fault


def a_paper_with_too_many_pixels_still_prints_at_full_size(tab):
    tab.visit("a3_wide_white_fit")
    tab.run(BLANK_IF_LARGE)
    expect_one_engraved_sheet(tab.printout(), [420, 297, 0, 0, 420, 297])


if __name__ == "__main__":
    with open_tab() as tab:
        a_real_paper_prints_at_full_size(tab)
        a_printout_keeps_its_paper_and_has_its_margins(tab)
        classic_and_the_growth_print_fitted(tab)
        a_picture_that_cannot_be_made_is_not_saved(tab)
        a_paper_with_too_many_pixels_still_prints_at_full_size(tab)

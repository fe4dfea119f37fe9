# Invented Mushroom Plates

This page is for anyone who wants a print of a mushroom that nobody has found. You turn the dials, and
it grows the mushroom and draws it as an old hand-colored plate, with a Latin name. The plate has eight
figures: the five ages, a cut section, a chart of the gills and a spore print.

## Start it

The page is written in Stet, and serving it needs Node 22.15 or later. Run this in the project's folder:

    stet run --watch

Then open this link:

<http://127.0.0.1:8080/?plate=27_scarlet_rust_veil_ring_110_45_20_35_115_16_55_25_40_20_45&sheet=a4_wide_white_life>

It shows *Nusquamita rubrovelata*, a scarlet mushroom with pale patches, at half life size on a wide,
white A4. Its five ages have 36, 54, 83, 106 and 125 gills, and its spore print has 125 rays. The tests
call this mushroom Scarlet.

## Make a plate

1. Shape the mushroom with the dials for its cap, stem, gills and veil, or press **Find another**.
   **Undo** takes back a change. To replace the Latin name, type your own in **Name**.
2. Double-click the picture, pinch it or use the zoom buttons to look closer. **Watch it grow** shows
   the veil tearing, and short gills starting as the long ones spread apart.
3. Under **Sheet**, choose the paper, its margin, which way up it goes, its ground, and whether the
   plate is life size.
4. Press **Save the plate** for a PNG, or **Print** for a printout. For a printout that's true to scale,
   leave the print dialog at 100%, on the paper that it asks for.
5. To come back to the plate, bookmark the page or press **Copy link**.

## The rules

The first three are from the brief, in SPEC.md.

1. A new gill starts only where the gap between its neighbors passes the chosen width. A gap that just
   equals that width gets none.
2. Every gill at one age is still there at the next, in the same place.
3. The spore print has exactly as many rays as the oldest cap has gaps between gills. The rays go once
   round, each under a gap of its own. Each side of a ray is one of that cap's gills, in its place and
   of its length, and no gill lies along a ray.

### How a mushroom grows

4. No gap at the rim is left wider than the chosen width, and no two gills are in the same place.
5. The rim that the gills fill starts as wide as the stem, keeps widening, and ends at the cap's chosen
   width. A cap gets the same gills whether it grows in small steps or large ones.
6. Rules 1, 2 and 4 hold at every moment of Watch it grow, which has the plate's own gills at each of
   the five ages.
7. A cap begins as a speck with one gill, and each later gill starts a little off its gap's middle. The
   long gills are those that started before the cap was wider than its stem.
8. The old mushroom has the sizes on the dials. A stem has its chosen width where the gills meet it,
   and tapers or swells below that.
9. A veil covers the button's cap right out to its outline, so that none of the cap's color shows. Its
   patches cover less of each larger cap.

### What the figures show

10. Each gill has a blade under its cap and a line on the chart, in its place and of its length, both
    on the plate and in Watch it grow. The captions count them.
11. The chart shows the gills as they are under the standing cap. It's as wide as its cap from edge to
    edge, so on the plate its band of the cap's color is pale and inside the rim. Watch it grow has the
    band outside.
12. The spore print is the chart's mirror image, with a bare line where each gill is. A line is as long
    as its gill, but for a round tip that goes a 75th of the print's radius farther, so that the newest
    gill still notches the rim. Pale spores lie on a dark card, on either ground.
13. The cut section shows the mature cap's own gills, each as long as it grew. It has a long gill on
    each side. On the right, it adds the two longest and the fourth longest of the short gills before
    the next long one.
14. The flesh joins the stem to the rim, and hides the gills behind it. A cap's engraved lines,
    grooves, stipple and patches are drawn only where they're in sight, so none shows through from the
    far side, from behind a peak or from inside a hollow. A patch that goes over the top or round the
    side follows the cap's outline, and only its torn edges get a line.
15. The description calls a cap flat, domed or bell-shaped by its Dome, unless Crown is -20 or less.
    Then it goes by the cut section, whose hollow is how far the middle of its skin lies below the
    highest point. The Latin name and the readings beside the dials go by the dials alone.
    - A cap is funneled if Crown is -60 or less, and the hollow is at least a twentieth of the
      section's width.
    - Otherwise, it's dished if the hollow is at least a hundredth of that width.
    - With less of a hollow, it has the word of a cap with Crown at 0 whose section is as high for its
      width.

### The sheet

16. The plate on screen, the saved picture and the printout all follow the sheet. A mushroom has the
    same gills and rays on every sheet, and the sheet stays through Find another. Watch it grow takes
    the ground, and nothing else.
17. The paper is Classic, A4, A3, A2, Letter, 8 × 10 in, 11 × 14 in or 16 × 20 in. All but Classic are
    real papers, which have a size of their own. On Classic, Margin and Life size are disabled and do
    nothing, but keep their settings.
18. The ground is Tinted or a pure White, and runs to the edge.
19. The margin is 10, 20 or 30 mm, and on a real paper only the ground comes that near any edge. For a
    margin over 10 mm, the border and all that's inside it shrink together about the sheet's middle,
    until the margin along the two long edges is that wide. The other two come out a little wider. The
    picture keeps its pixels and its paper.
20. A wide plate has a row of ages and a row of studies, which are the section, the chart and the
    print. An upright plate may split the ages three and two, and may give the section its own row. The
    ages are always in order and at one scale.
21. All eight figures are whole and inside the border, and no figure, bar or lettering overlaps
    another. So a very stout foot stands a little higher, to clear its caption.
22. The fern and the tufts are scenery. The fern may pass behind a mushroom, and two tufts may meet,
    though a tuft stops short of the next foot. Neither touches the border, a study, a bar, the
    lettering or another row.
23. A ruler agrees with the plate. Each bar is true to its figures, and a stated scale is true on the
    paper that it names, at every margin.
24. With Life size off, the figures are sized to fit, with a bar for the ages and one for each study.
    An upright plate then has no empty band as tall as a ninth of the sheet, apart from its margins.
25. With Life size on, all eight figures share one bar and one scale, which the plate states. That's
    the largest of 1, ¾, ½, ⅓, ¼ and so on at which they fit inside the border, in the rows of rule 20
    and with their captions. So a wider margin shrinks the border and the lettering, but the figures
    either keep their scale or step down, as from ½ to ⅓. Nothing is enlarged, so a small mushroom
    leaves a large paper airy.
26. If the stated scale is less than life size, a note names the smallest paper that holds the mushroom
    life size, that way up and with that margin, or says that none does.
27. On a real paper, no lettering is under 7 point with a 10 mm margin, or 5.9 point with a wider one.
    A long name is set smaller, and is squeezed only if it's still too long at the smallest lettering.
    A wide Classic just squeezes it.

### Saving, printing and links

28. The saved PNG is the whole of the latest plate, engraved, whatever the screen shows. Classic saves
    at 4500 × 3375 pixels, or turned if it's upright. A real paper saves at 300 pixels to the inch,
    which the file records. If the browser can't make the picture, the page says so and saves nothing.
29. A printout is the picture that's showing, engraved and on one sheet, whether it's from the
    browser's own command or from Print, which also stops the growth. Classic is fitted to the sheet,
    and is at most 24.5 cm long. A real paper prints at full size, on the paper that it asks for. A
    printout is the same wherever the keyboard's focus is.
30. The address holds the mushroom, its name and its sheet after every change. Nothing else is stored.
31. A fresh page, or a link with no sheet, is Classic, Wide and Tinted, with a 10 mm margin and Life
    size off. So is a link whose sheet or margin is damaged, which gives a warning. A link that names
    no margin has 10 mm.

### The controls

32. No link or gesture can put a dial past its ends.
33. A tap on a track or a sideways drag sets a slider, whether it's a dial or Age in Watch it grow. A
    touch that scrolls the page, or stops it gliding, changes nothing.
34. A whole drag is one Undo step, and so is each choice of sheet and each notch of a held arrow key.
    If another control changes before you let go, the drag so far is a step of its own. Dials that then
    move together share a step.
35. Ctrl+Z and Ctrl+Shift+Z do just what the Undo and Redo buttons do, in Name too. The browser's own
    undo and redo, by its menus or Ctrl+Y, do nothing.
36. In any window from 320 × 280 up, each control can be brought wholly into view, and no button lies
    over the sheet. On a phone, the picture stays at the top while the controls scroll, unless the
    window is too low for that to be sure of leaving them 120 px. Then it scrolls away.

## Limits

These are by design.

- Gaps are measured along the rim as if it were a flat circle. With Wavy edge at its end, gills "at
  most 4.0 mm apart" are up to 5.7 mm apart along the frill.
- Rays run together toward the stem where a short gill ends, as in a real print. So the full count is
  seen only at the rim.
- The knife always cuts beside the first gill, so a small cap on a stout stem may show no short gill.
- A hollow's brink isn't inked. Only a faint hairline parts two patches there.
- A link with a damaged mushroom loses its name.
- A reload ends Undo. So Find another and then a reload loses a mushroom whose link wasn't kept.
- During a long drag, the address bar can be a moment behind.

These are known faults.

- After the browser resets its graphics, the plate is blank until something changes.
- In a high-contrast theme, the swatches look alike, and none shows as chosen.
- A name with many stacked accents can cross the border, into the margin.
- A name of only dots saves as a file called `png`.
- In Watch it grow, the bar measures the standing mushroom, and not the chart.
- On a low, wide touch screen, such as 700 × 280, an upright plate is under 100 px wide.

## What is proved, and what is only tested

    stet prove --thorough
    stet test --thorough --scripts    # This needs Chromium and Python 3.

### Proved

The proofs hold for every setting of the dials, and for every sheet. They cover the numbers that the
page works out, and not the picture that's drawn from them. The files are in site/src.

| What is proved | Where |
|-|-|
| The gills and the rays keep rules 1 to 6, and one shape is made for each ray. Working out a cap's gills always ends, and never crashes. | gills.stet, specimen.stet, spore_print.stet, figures/dust.stet |
| The amount to shrink a plate by gives the margins of rule 19. Classic and 10 mm need no shrinking. | sheet.stet |
| Given the room that a layout has for its figures, its scale is the one that rule 25 calls for. | life_size.stet |
| Given the papers that hold a mushroom life size, the one that's picked for rule 26 has the least area. | life_size.stet |
| A sheet's size in pixels is as rule 28 gives it, to the nearest pixel, and is the right way up. | sheet.stet |
| No file is saved until the page has tried to paint an engraved plate at its sheet's full size, and a check for a blank picture has passed. That check looks at just one pixel, in a corner. This proof rests on Stet's experimental model of a page. | app.stet |
| A dial stays between its ends, which is rule 32. | design.stet |

The compiler also refuses any code that uses the browser's storage, as package.stet tells it to.

### Only tested

All the rest is only tested. That includes where the gills, the rays and the border are drawn, how much
room a paper has, which layout is chosen, that a plate is drawn at the scale that it states, what the
saved file holds, and that the veil, the layout and the drawing never crash.

The figures and the sheet are tested on generated mushrooms, or with the dials at their ends.

- The cap's word is compared with the drawn section, at every Dome with every Crown of -20 or less.
- The patches are compared with a slow model of what's in sight, at any age. In a longer run, 2 of
  30,000 mushrooms differed from it, by less than a patch's thickness.
- Lettering is measured by an estimate, since the browser chooses the typeface.

The page itself is tested on a few mushrooms, in Chromium.

- The canvas has its stripes counted, for the gills and for the rays.
- Saved pictures have their chart, print and bars measured to 3 pixels. Their rays are counted and their
  margins are measured. The dust and the bare lines are checked for the usual gills, very few and very
  many.
- Printouts are measured as PDFs, to 0.4 mm. That's done for each real paper either way up, and for the
  border at each of the three margins.
- The controls are reached in 82 sizes of window, with and without touch, and the plate can be made out
  in windows as small as 320 × 280.
- Names, links, Undo, zooming and swipes are tried through the page's own controls.

Stet's pages are experimental. No other browser has been tried, touch has only been emulated, and
nothing has been printed on paper.

## The code

The program is in site/src, and starts at app.stet.

- design.stet and sheet.stet are what a person chooses, and link.stet writes them into the address.
- specimen.stet grows a design, with gills.stet and veil.stet. form.stet gives it its shape, and
  spore_print.stet finds its rays.
- words.stet names and describes it, by the kinds of cap in cap_shape.stet.
- The files in figures/ turn it into a plain list of marks. layout.stet decides where each figure goes,
  and at what scale. frame.stet puts the border round them, and shrinks the whole to suit the margin.
  sight.stet works out how much of a patch or of the cap's engraving can be seen.
- painter.stet puts the marks on a canvas, for the screen in easel.stet, for the printer in
  printing.stet and for a file in export.stet. While a dial moves or the growth plays, the screen leaves
  out the finest lines, to keep it quick.
- studio.stet and film.stet hold the state. dials.stet and sheet_controls.stet change it, with the small
  controls in controls.stet. slider.stet tells a swipe from a tap or a drag.

Most tests are beside the file that they test. ruler.tests measures saved pictures, windows.tests tries
the page in many windows, and touch.tests tries a finger on the sliders. The shared helpers are in
samples.tests, classic.tests, looking.tests, picture.tests and figures/measuring.tests. The scripts in
test/ try what a page test can't, such as a real PDF, and share test/driver.py.

Keep each spec function, slow model and expected number apart from the code that it checks, however
alike they look. Otherwise one slip would change both.

Of Stet's parts, the page uses the look, icons, tabs, toasts, tooltips, shortcuts, extra/undo and
extra/zoomable. It leaves out extra/panes, since the dials gain nothing from more room, and menus,
since its few buttons all fit on the page.

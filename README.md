# Invented Mushroom Plates

Turn the dials, and the page grows a mushroom that nobody has found, and draws it as an old
hand-colored plate. The plate has its five ages, a cut section, a chart of its gills, its spore
print and a Latin name.

- **Shape it** with the dials for the cap, stem, gills and veil, or press **Find another**. You can
  name it yourself. A tap on a track or a sideways drag sets a dial. A touch that scrolls the page, or
  stops it gliding, changes nothing. The same goes for Age in Watch it grow.
- **Undo** takes back a whole drag. If another control changes before you let go, the drag so far is a
  step of its own. Dials that then move together share a step. Ctrl+Z and Ctrl+Shift+Z do just what
  the Undo and Redo buttons do, in Name too. The browser's own undo and redo, by its menus or Ctrl+Y,
  do nothing.
- **Watch it grow** shows the veil tearing, and short gills starting as the long ones spread apart.
- Double-click or pinch the picture to look closer, or use the zoom buttons, which stay off the sheet.
- In any window from 320 × 280 up, each control can be brought wholly into view. On a phone the picture
  stays at the top while they scroll, unless the window is too low for that to be sure of leaving them
  120 px. Then it scrolls away.
- **Sheet** chooses the paper, its margin, which way up it goes, its ground, and whether the plate is
  life size.
- **Save the plate** gives a PNG. **Print** prints the picture that's showing. A printout is the same
  wherever the keyboard's focus is.
- The address holds the design and the sheet, so a bookmark or **Copy link** keeps them. Nothing else
  is stored.

It's written in Stet, whose pages are experimental, and has been tried only in Chromium.

    stet run --watch                  # serves the page, and needs Node 22.15 or later
    stet prove --thorough
    stet test --thorough --scripts    # needs Chromium and Python 3

## The sheet

The plate on screen, the saved picture and the printout all follow five choices. None of them changes
the mushroom. Each is one Undo step, is kept in the address, and stays through Find another.

- **Paper** is Classic, A4, A3, A2, Letter, 8 × 10 in, 11 × 14 in or 16 × 20 in. Classic saves at
  4500 × 3375, and prints fitted to one sheet, at most 24.5 cm long. The others save at 300 pixels to
  the inch, which the file records, and print at full size on the paper that they ask for. If the
  browser can't make a picture, the page says so and saves nothing.
- **Margin** is 10, 20 or 30 mm. The border and all that's inside it shrink together, about the
  sheet's middle, until the margin along the two long edges is that wide. The other two come out a
  little wider. The ground still runs to the edge, and the picture keeps its pixels and its paper. No
  lettering is under 7 point at 10 mm, or 5.9 point with a wider margin. On Classic the choice is
  disabled and does nothing, but keeps its setting.
- **Wide or Upright.** An upright plate is laid out afresh. Its ages may take two rows, in order and
  at one scale.
- **Ground** is Tinted, or a pure White. Pale spores keep their dark card.
- **Life size** gives all eight figures one scale and one bar. That's life size if it fits, or else
  the largest that fits of ¾, ½, ⅓, ¼ and so on, and the plate says which. If it's reduced, a note
  names the smallest paper that holds it life size that way up and with that margin, or says that none
  does. With the switch off, the figures are sized to fit, with a bar for the ages and one for each
  study. On Classic the switch is disabled and does nothing, but keeps its setting.

A fresh page or a link with no sheet is Classic, Wide and Tinted, with a 10 mm margin and Life size
off. So is a link whose sheet or margin is damaged, which gives a warning. A link that names no margin
has 10 mm. Watch it grow takes the ground, and nothing else.

Five things must hold for every mushroom and sheet:

1. A ruler agrees with the plate. Each bar is true to its figures, and a stated scale is true on the
   paper that it names.
2. All eight figures are whole and inside the border. No figure, bar or lettering overlaps another.
3. A mushroom has the same gills and rays on every sheet.
4. On a real paper, only the ground comes within the chosen margin of any edge.
5. With a margin of 10 mm, a plate is just as it was before there was a choice of margin.

## The cap's word

The description calls a cap flat, domed or bell-shaped by its Dome, unless Crown is -20 or less. Then
it goes by the cut section, whose hollow is how far the middle of its skin lies below the highest point.

- **Funneled** needs a Crown of -60 or less, and a hollow of at least a twentieth of the section's width.
- Otherwise, a hollow of at least a hundredth is **dished**.
- With less, it has the word of a cap with Crown at 0 whose section is as high for its width.

So a cap that's described as dished or funneled always has that hollow in its cut section. The Latin
name and the readings beside the dials go by the dials alone.

## Limits

The owner has settled these as they're built, and no question is open.

- A stated scale stays true at every margin, even where it has to step down, as from ½ to ⅓. With Life
  size on, the border and the lettering shrink as usual, and the figures and their bar take the largest
  scale that fits inside the smaller border.
- Each notch of a held arrow key is an Undo step.
- A link with a damaged mushroom loses its name.
- Gaps are measured on the flat circle. With Wavy edge at its end, gills "at most 4.0 mm apart" are up
  to 5.7 mm apart along the frill.
- Rays may merge toward the stem, where a short gill ends, so the full count is seen only at the rim.
- A reload ends Undo. Find another and then a reload loses a mushroom whose link wasn't kept.
- The knife stays put, beside the first gill, so a small cap on a stout stem may show no short gill.
- A hollow's brink isn't inked. Only a faint hairline parts two patches there.

These faults are known, and haven't been fixed.

- After the browser resets its graphics, the plate is blank until something changes.
- In a high-contrast theme, the swatches look alike, and none shows as chosen.
- A name with many stacked accents can cross the border, into the margin.
- A name of only dots saves as a file called `png`.
- In Watch it grow, the bar measures the standing mushroom, and not the chart.
- On a low, wide touch screen, such as 700 × 280, an upright plate is under 100 px wide.

## How the brief was read

- A gap's width is measured along the rim, which is taken as a flat circle even if it's wavy.
- A cap begins as a speck with one gill, and every other gill starts by the rule. The long gills are
  those that started before the cap was wider than its stem.
- A gap that just equals the chosen width gets no gill. A new gill is a little off its gap's middle.
- Rays are counted at the rim. Nearer the stem they run together where a short gill ends, as in a
  real print. A bare line's round tip goes a 75th of the print's radius past its gill's end, so that
  the newest gill still notches the rim. A pale print is caught on a dark card.
- The chart shows the gills as they are under the standing cap, and the print is their mirror image.
- The cut section shows a long gill on each side. On the right it adds the two longest and the
  fourth longest of the short gills before the next long one. A small cap on a stout stem may have
  none there.
- A stem has its chosen width where the gills meet it, and tapers or swells below that.

## How the sheet's ticket was read

The owner has accepted these as they're built.

- The chart is as wide as its cap from edge to edge. So on the plate, Classic too, its band of the
  cap's color is pale and inside the rim. Watch it grow keeps the band outside.
- The fern and the tufts are scenery. The fern may pass behind a mushroom, and two tufts may meet.
  Neither touches the border, a study, a bar, the lettering or another row.
- A wide Classic has its figures where they were, except that a very stout foot stands a little
  higher to clear its caption, and a tuft stops short of the next foot.
- A scale fits if the figures do in their usual rows, with their captions. A wide plate has a row of
  ages and a row of studies. An upright one may split the ages three and two, and may give the
  section its own row. Nothing is enlarged, so a small mushroom leaves a large paper airy.
- A long name is set smaller, and is squeezed only if it's still too long at the smallest lettering.
  A wide Classic just squeezes it.
- A printout is true to scale if the print dialog is left at 100%, on the paper that's asked for.

## The rules

These are proved for every setting of the dials, and for every sheet.

| Rule | Where, in site/src |
|-|-|
| A new gill starts only where the gap between its neighbors passes the chosen width. | gills.stet |
| No gap at the rim is left wider than that, and no two gills are in the same place. | gills.stet |
| Working out a cap's gills always ends and never crashes. It gives the same gills whether the cap grows in small steps or large ones. | gills.stet |
| Every gill at one age is still there at the next, in the same place. | specimen.stet |
| Those rules hold at every moment of Watch it grow, where no gill ever moves or goes. At each of the five ages, it has the same gills as the plate. | specimen.stet |
| The rim that the gills fill starts as wide as the stem, keeps widening from each age to the next, and ends at the chosen width. | specimen.stet |
| The spore print has exactly as many rays as the oldest cap has gaps. Each lies under a gap of its own, with no gill along it, and one shape is made for each. | spore_print.stet, figures/dust.stet |
| The rays go once round the print. Each side of a ray is one of the oldest cap's gills, in its place and of its length. | spore_print.stet |
| No link or gesture can put a dial past its ends. | design.stet |
| A sheet's size in pixels is its paper's at 300 to the inch, to the nearest pixel, and the right way up. | sheet.stet |
| The amount to shrink a plate by is right: it widens a 10 mm margin to just the chosen one along the long edges, and to at least that along the others. Classic and 10 mm need no shrinking. | sheet.stet |
| Given the room that a layout has for its figures, its scale is the largest of 1, ¾, ½, ⅓ and so on that fits. | life_size.stet |
| Given the papers that hold a mushroom life size, the one that's picked has the least area. | life_size.stet |
| No file is saved until the page has tried to paint an engraved plate at its sheet's full size, and a check for a blank picture has passed. | app.stet |

The compiler also refuses any code that uses the browser's storage (package.stet).

The proofs cover the numbers that the page works out, and not the picture that's drawn from them.
They leave out these things:

- Where the gills, the rays and the border are drawn. So the margin on the finished sheet is only tested.
- How much room a paper has, which layout is chosen, and so which papers hold a mushroom life size.
  That the plate is drawn at the scale that it states is only tested too.
- What the saved file holds. The check for a blank picture looks at just one pixel, in a corner. The
  rule about saving also rests on Stet's experimental model of a page.
- That the veil, the layout and the drawing never crash.

These are only tested, on generated designs or at the dials' ends:

- Each gill has a blade under its cap and a line on the chart, in its place and of its length, both
  on the plate and in Watch it grow. The captions count them.
- Each bare line in the print lies where its gill is, and is as long but for its tip.
- The cut section shows the mature cap's own gills, each as long as it grew.
- The cap's word agrees with the cut section as it's drawn. That's tried at every Dome with every
  Crown of -20 or less.
- The cap and stem have the sizes on the dials.
- The first four things that must hold on every sheet. Lettering is measured by an estimate, since the
  browser chooses the typeface. That doesn't allow for a name with many accents on one letter.
- With Life size off, a wider margin gives the 10 mm plate's own marks, shrunk on the same ground. At
  10 mm nothing is shrunk. That those plates are as they were was checked once, against the older
  build, and 32 saved pictures matched pixel for pixel.
- An upright plate that's sized to fit has no empty band as tall as a ninth of the sheet, apart from
  its margins.
- The paper that the note names gives life size, and none of less area does.
- The flesh joins the stem to the rim, and hides the gills behind it.
- The cap's engraved lines, grooves and stipple lie on skin that's in sight.
- The veil covers the button's cap right out to its outline, and none of the cap's color shows. Its
  patches cover less of each larger cap.
- A patch is drawn just where it's in sight. One that goes over the top or round the side follows
  the cap's outline, and only its torn edges get a line. None shows through from the far side, from
  behind a peak or from inside a hollow. Tests compare this with a slow model, for generated designs
  at any age. In a longer run, 2 of 30,000 differed from it, by less than a patch's thickness.

These are only tested too, on a few designs in Chromium:

- The canvas has a stripe for each gill and each ray.
- The saved PNG is the whole of the latest plate, engraved, whatever the screen shows. Its print has
  dust under each gap and a bare line under each gill, for the usual gills, very few and very many.
- A printout is engraved, whether it's from the browser's own command or from Print, which also
  stops the growth. It fits one sheet. Each real paper's PDF, either way up, has that paper's size
  and a plate of that size, to 0.4 mm. The border is in its place as closely, at each of the three
  margins. The focus doesn't change it. Nothing has been tried on paper.
- In saved pictures, the chart, the print and their bars have their lengths to 3 pixels, and the rays
  can be counted. They're marked 300 to the inch, and have a bare edge as wide as the margin.
- If the browser can't make the picture, the page says so and saves nothing.
- The address holds the design and the sheet after every event. In a real browser, the address bar can
  be a moment behind during a long drag.
- The plate can be made out in windows as small as 320 × 280, and no button lies over the sheet.
  In 82 sizes of window, with and without touch, each control can be scrolled clear of all else.
- A swipe from any slider changes nothing, on an emulated touch screen.
- Names, links, Undo and zooming work as described above.

## The code

The rules are in the files above, with the veil in veil.stet and the mushroom's shape in form.stet.
The files in figures/ turn those into a plain list of marks, which painter.stet puts on a canvas.
figures/layout.stet decides where each figure goes on a sheet, and at what scale.
figures/frame.stet puts the border round them, and shrinks the whole to suit the margin.
figures/sight.stet works out how much of a patch or of the cap's engraving can be seen.
slider.stet tells a swipe from a tap or a drag.
studio.stet and film.stet hold the state. While a dial moves or the growth plays, the finest lines
are left out, to keep it quick.

Of Stet's parts, it uses the look, icons, tabs, toasts, tooltips, shortcuts, extra/undo and
extra/zoomable. It leaves out extra/panes, since the dials gain nothing from more room, and menus,
since its few buttons all fit on the page.

# Invented Mushroom Plates

Turn the dials, and the page grows a mushroom that nobody has found, and draws it as an old
hand-colored plate. The plate has its five ages, a cut section, a chart of its gills, its spore
print and a Latin name.

- **Shape it** with the dials for the cap, stem, gills and veil, or press **Find another**. You can
  name it yourself. Undo (Ctrl+Z) takes back a whole drag.
- **Watch it grow** shows the veil tearing, and short gills starting as the long ones spread apart.
- Double-click or pinch the picture to look closer.
- **Save the plate** gives a PNG of 4500 × 3375 pixels. **Print** prints the picture that's showing.
- The address holds the design, so a bookmark or **Copy link** keeps it. Nothing else is stored.

It's written in Stet, whose pages are experimental, and has been tried only in Chromium.

    stet run --watch                  # serves the page, and needs Node 22.15 or later
    stet prove --thorough
    stet test --thorough --scripts    # needs Chromium

## How the brief was read

- A gap's width is measured along the rim, which is taken as a flat circle even if it's wavy.
- A cap begins as a speck with one gill, and every other gill starts by the rule. The long gills are
  those that started before the cap was wider than its stem.
- A gap that just equals the chosen width gets no gill. A new gill is a little off its gap's middle.
- Rays are counted at the rim. Nearer the stem they run together where a short gill ends, as in a
  real print. A pale print is caught on a dark card.
- The scale bar is for the standing mushrooms. The three studies below them are sized to fit.

## The rules

These are proved for every setting of the dials.

| Rule | Where, in site/src |
|-|-|
| A new gill starts only where the gap between its neighbors passes the chosen width. | gills.stet |
| No gap at the rim is left wider than that, and no two gills are in the same place. | gills.stet |
| Every gill at one age is still there at the next, in the same place. | specimen.stet |
| The spore print has exactly as many rays as the oldest cap has gaps. Each lies under a gap of its own, with no gill along it, and one shape is made for each. | spore_print.stet, figures/dust.stet |
| No link or gesture can put a dial past its ends. | design.stet |

The proofs are about the gills and rays that the page works out. Drawing them is only tested: tests
count the stripes on the painted canvas for a few designs, and read back the captions and each age's
gills. The rest is only tested too:

- The cap and stem have the sizes on the dials, and the figures stay inside the border.
- The veil covers the button's cap right out to its outline, and none of the cap's color shows. Its
  patches cover less of each larger cap.
- A patch is drawn just where it's in sight. One that goes over the top or round the side follows
  the cap's outline, and only its torn edges get a line. None shows through from the far side, from
  behind a peak or from inside a hollow. Tests compare this with a slow model, for generated designs
  at any age.
- The growth that you watch passes through the same five ages as the plate.
- Names, links, Undo, zooming, saving and the printed layout work as described above.

## The code

The rules are in the files above, with the veil in veil.stet and the mushroom's shape in form.stet.
The files in figures/ turn those into a plain list of marks, which painter.stet puts on a canvas.
figures/sight.stet works out how much of a patch can be seen.
studio.stet and film.stet hold the state. While a dial moves or the growth plays, the finest lines
are left out, to keep it quick.

Of Stet's parts, it uses the look, icons, tabs, toasts, tooltips, shortcuts, extra/undo and
extra/zoomable. It leaves out extra/panes, since the dials gain nothing from more room, and menus,
since its few buttons all fit on the page.

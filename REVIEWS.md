# Reviews

## 2027-01-08, of b145007

Scarlet is `?plate=27_scarlet_rust_veil_ring_110_45_20_35_115_16_55_25_40_20_45`. All of this was seen
in the built page, in Chromium.

### Bugs, worst first

1. **The Undo and Redo keys in the Name field garble the name, and lose the mushroom that could have
   been redone.**
   - Input: open Scarlet, type `Morel` in Name, press Find another, and press the Undo button. Click
     at the end of Name, and press Ctrl+Z and then Ctrl+Shift+Z.
   - Right: the name is `Morel`, and Redo still brings back the found mushroom. An undo and a redo
     should cancel out, and she never typed any other name.
   - Seen: Ctrl+Z does nothing. Ctrl+Shift+Z makes the name `MorelMorelMorel`, in the address too.
     Redo is then disabled, so the found mushroom is gone.
   - Likewise, type `Morel`, press Find another, click in Name and press Ctrl+Z twice. Scarlet doesn't
     come back, and Ctrl+Shift+Z then names the new mushroom `MorelMorel`.
2. **In a small window that's nearly square, Watch it grow hides all the controls.**
   - Input: open Scarlet on a touch screen of 360 × 370, as in half of a phone's split screen. Choose
     Watch it grow, and scroll down to the dials.
   - Right: the dials and the buttons can be scrolled into view and used. README.md offers windows as
     small as 320 × 280.
   - Seen: the picture, the zoom buttons and the player stay at the top, and leave 8 px for all the
     rest, however far it's scrolled. They leave 19 px at 412 × 420, and nothing at 320 × 330. An
     upright plate leaves 42, 50 and 34 px. Before the margin's ticket, each had 40 px more.
3. **On a small phone held sideways, the end of the Watch it grow tab prints.**
   - Input: open Scarlet on a touch screen of 667 × 375, and tap the tab's last letter, at (566, 70).
   - Right: Watch it grow opens, since that's what was tapped.
   - Seen: the page asks to print, and stays on the plate. Print lies over the last 8 px of the tab.
     They overlap at 656 × 320 too.
4. **A name with stacked accents crosses the border, into the margin.** It takes pasted "glitch" text.
   Ordinary accents, as in `Ǻ` and `Ệ`, were fine.
   - Input: Scarlet with `&sheet=a4_wide_white_fit_20`. Name it `Z`, then U+0301 U+0308 U+0302 U+0303
     three times over, then `algo`, and save it.
   - Right: the top 236 pixels are only ground, by README.md's fourth rule for every sheet.
   - Seen: the accents run through the border, to 139 pixels (12 mm) from the top.

### For the owner to decide

- README.md's question about Life size is still open. As built, Scarlet on an upright A2 is life size
  at 10 and 20 mm, but ¾ at 30 mm, and then no paper holds it life size. The plate and the note say so.
- Find another and then a reload still loses a mushroom and its name, with no warning. README.md has
  that as settled, so it needs nothing unless you've changed your mind.

### Tried, with nothing found

- 28 saved plates of random mushrooms, on every real paper, either way up, at 20 and 30 mm. Each kept
  its margin, and each stated scale was true of the chart to a pixel. Measured from the chart's
  strokes, each gill started in a gap that passed the spacing, and no wider gap was left.
- Four saved plates at 10 mm are byte for byte those of the build before the margin.
- The project's own check for overlaps and false bars, on 1,500 new plates. Half had every dial at an end.
- Names with `&`, `#`, `+`, `%`, emoji, Arabic, Chinese or only spaces, through a reload. Damaged
  margins, sheets and designs in links. Copy link.
- Undo and Redo across the margin, Classic and Find another, and 202 steps back.
- Save pressed twice and then Find another at once, which saved the right plate. Printing while zoomed
  and scrolled, at 390 and 1280 px wide.
- 18 windows from 320 × 280 to 2560 × 1440, with and without touch. No button lay over the sheet.

Other browsers, a real phone and real paper weren't tried.

## 2027-01-08, a second review, of e30df81

This looked where the review above didn't. The code is unchanged since then, so its four bugs stand.
All of this was seen in the built page, in Chromium, and Scarlet is the same link.

### Bugs, worst first

1. **On a phone, a swipe to scroll the page turns the dial that it starts on.**
   - Input: open Scarlet on a touch screen of 390 × 800. Put a finger on Cap width's track at
     (265, 580), well clear of its knob, and swipe straight up by 200 px.
   - Right: the page scrolls, and the mushroom stays as it was. She has to scroll past eleven dials to
     reach the Sheet group and Save, and their tracks run down the middle of the screen.
   - Seen: the page scrolls, and the cap goes from 110 to 154 mm. Dome and Crown do likewise. Undo takes
     it back, if she notices. But after Find another and Undo, such a swipe also ends Redo, so the found
     mushroom is lost. A plain slider on an empty page does the same in Chromium.
2. **The plate calls a high, round cap "dished".**
   - Input: `?plate=27_scarlet_rust_veil_ring_110_100_-20_35_115_16_55_25_40_20_45`, which is Scarlet
     with Dome at its end and Crown a little left of the middle.
   - Right: the description that's printed on the plate agrees with its figures. This cap is a bell.
   - Seen: it reads "Cap 110 mm, scarlet, dished", under the name *rubrocampanula*. No age has a
     hollow, and the cut section is a dome about half as high as it's wide. A Crown of -30 is "dished"
     with no hollow too, and -60 is "funneled" though its section is all but flat on top.
3. **If the browser resets its graphics, the plate goes blank and stays so.**
   - Input: open Scarlet, and restart Chromium's graphics process, by DevTools' `Browser.crashGpuProcess`.
     That stands in for a driver's reset, or a phone that takes back memory.
   - Right: the plate comes back, since the browser gives the canvas back within seconds.
   - Seen: an empty sheet with no message, still there after 30 s. Changing the mushroom brings it back.
4. **In a high-contrast theme, the colors can't be told apart, and none shows as chosen.**
   - Input: open Scarlet with forced colors on, as Windows' contrast themes have them. Click the Plum
     cap, and then the Black spores.
   - Right: she can see what each swatch offers, and which is chosen, as she can for the switches.
   - Seen: Color and Spores are sixteen identical empty circles, before and after, in both the light
     and the dark theme. The clicks do change the plate.
5. **The keyboard's focus ring is printed with the plate.**
   - Input: open Scarlet with `&sheet=a4_wide_white_fit_20`, and press Tab three times, to reach the
     picture. Print it from the browser, and not by the Print button. This was DevTools' print to PDF.
   - Right: the margin is only ground, by README.md's fourth rule for every sheet.
   - Seen: a brown line, 0.5 mm wide, runs round the paper's edge. On Classic it's a plain box round the
     plate, with a white gap at the right and the bottom. A picture that was clicked prints without it.

### For the owner to decide

- Holding an arrow key on a dial makes an Undo step of every notch. Lean went from 25 to 55 in one
  hold, and Ctrl+Z gave 54. A drag is one step. Should a hold be one too?
- A link whose mushroom is cut short loses its name too, even where the name is whole. The warning
  says only that the link is damaged, and the first change then overwrites it in the address.

### Tried, with nothing found

- The lettering as the browser really sets it, where the tests use an estimate. On 300 random plates
  and sheets, with most dials at an end, no words touched a figure, a bar or other words.
- By eye, 16 more such plates, and Watch it grow at eight moments for each of eight mushrooms.
- Undo's keys with the focus on each kind of control but Name, on nothing, and in the middle of a drag.
  A name typed through an input method, or in front of an old one. A reload straight after typing.
- Saving under 17 odd names. Each gave a file, though `...` gave one that's called just `png`.
- Saving from Watch it grow, and while the graphics were reset.
- Links with tracking, repeated or badly encoded parts, and with a huge plate number.
- Printing with a toast or a tooltip showing, with headers or backgrounds on, on sharper screens,
  while the growth plays, and after changing tabs 40 times.
- Turning the sheet and resizing the window while zoomed into a corner. A browser's font of 24 px.

Touch and forced colors were emulated. Other browsers, a real phone, the print dialog and real paper
weren't tried.

# Reviews

## 2027-01-08, of b145007

Scarlet is `?plate=27_scarlet_rust_veil_ring_110_45_20_35_115_16_55_25_40_20_45`. All of this was seen
in the built page, in Chromium.

### Bugs, worst first

1. **The Undo and Redo keys in the Name field garble the name, and lose the mushroom that could have
   been redone.**
   - Input: open Scarlet, type `Morel` in Name, press Find another, and press the Undo button. Click
     at the end of Name, and press Ctrl+Z and then Ctrl+Shift+Z.
   - Right: the name is `Morel`, and Redo still brings back the found mushroom. An undo and a redo
     should cancel out, and she never typed any other name.
   - Seen: Ctrl+Z does nothing. Ctrl+Shift+Z makes the name `MorelMorelMorel`, in the address too.
     Redo is then disabled, so the found mushroom is gone.
   - Likewise, type `Morel`, press Find another, click in Name and press Ctrl+Z twice. Scarlet doesn't
     come back, and Ctrl+Shift+Z then names the new mushroom `MorelMorel`.
2. **In a small window that's nearly square, Watch it grow hides all the controls.**
   - Input: open Scarlet on a touch screen of 360 × 370, as in half of a phone's split screen. Choose
     Watch it grow, and scroll down to the dials.
   - Right: the dials and the buttons can be scrolled into view and used. README.md offers windows as
     small as 320 × 280.
   - Seen: the picture, the zoom buttons and the player stay at the top, and leave 8 px for all the
     rest, however far it's scrolled. They leave 19 px at 412 × 420, and nothing at 320 × 330. An
     upright plate leaves 42, 50 and 34 px. Before the margin's ticket, each had 40 px more.
3. **On a small phone held sideways, the end of the Watch it grow tab prints.**
   - Input: open Scarlet on a touch screen of 667 × 375, and tap the tab's last letter, at (566, 70).
   - Right: Watch it grow opens, since that's what was tapped.
   - Seen: the page asks to print, and stays on the plate. Print lies over the last 8 px of the tab.
     They overlap at 656 × 320 too.
4. **A name with stacked accents crosses the border, into the margin.** It takes pasted "glitch" text.
   Ordinary accents, as in `Ǻ` and `Ệ`, were fine.
   - Input: Scarlet with `&sheet=a4_wide_white_fit_20`. Name it `Z`, then U+0301 U+0308 U+0302 U+0303
     three times over, then `algo`, and save it.
   - Right: the top 236 pixels are only ground, by README.md's fourth rule for every sheet.
   - Seen: the accents run through the border, to 139 pixels (12 mm) from the top.

### For the owner to decide

- README.md's question about Life size is still open. As built, Scarlet on an upright A2 is life size
  at 10 and 20 mm, but ¾ at 30 mm, and then no paper holds it life size. The plate and the note say so.
- Find another and then a reload still loses a mushroom and its name, with no warning. README.md has
  that as settled, so it needs nothing unless you've changed your mind.

### Tried, with nothing found

- 28 saved plates of random mushrooms, on every real paper, either way up, at 20 and 30 mm. Each kept
  its margin, and each stated scale was true of the chart to a pixel. Measured from the chart's
  strokes, each gill started in a gap that passed the spacing, and no wider gap was left.
- Four saved plates at 10 mm are byte for byte those of the build before the margin.
- The project's own check for overlaps and false bars, on 1,500 new plates. Half had every dial at an end.
- Names with `&`, `#`, `+`, `%`, emoji, Arabic, Chinese or only spaces, through a reload. Damaged
  margins, sheets and designs in links. Copy link.
- Undo and Redo across the margin, Classic and Find another, and 202 steps back.
- Save pressed twice and then Find another at once, which saved the right plate. Printing while zoomed
  and scrolled, at 390 and 1280 px wide.
- 18 windows from 320 × 280 to 2560 × 1440, with and without touch. No button lay over the sheet.

Other browsers, a real phone and real paper weren't tried.

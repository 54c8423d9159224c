# Reviews

## 2027-01-08, of e65962e (Mirror)

### What was tried

The served page, in Chromium, with mouse, touch and key events. No real phone was used.

- Some 25 window sizes, from 320 by 454 to 1280 by 1100, scrolled from top to bottom.
- Mirror twice, in mid-drag, behind the instructions, from a second tab, and on a half that fills
  its side. Then Undo, Redo, a reload and Restore. Double clicks, and letting go off the canvas.
- A second tab that snips the wire during a try, and then that try's replay. Storage that's full,
  forbidden or damaged.
- 1,065 random steps on Marge and Biscuit. All 24 mirrorings were symmetric, kept what was drawn and
  went with one Undo. In all 36 tries, the map's lines agreed with the verdict.
- 5,097 mirrored wires, toasted from each end. Every patch came out the same either way, and left
  and right socks always had the same verdict and times.

Nothing was wrong in the mirroring, the heat, the verdicts, the map or the replay.

### Bugs, worst first

**1. On a small phone held sideways, the toaster covers every button, however far you scroll.**

- Input: open the page at 640 by 360, and scroll down. It's the same at 568 by 320, 600 by 450, 640
  by 400 and 640 by 480. At 641 by 360 and 667 by 375 all is well.
- Right answer: the controls can be reached. README.md says that on a phone "the toaster stays in
  view while you scroll down to the slider or the legend", and the ticket that the buttons fit on
  one. These windows are wider than 6:5, so the limit on nearly square ones doesn't cover them.
- What happened: the toaster is taller than the window, and follows the scroll on top of the panel.
  At no scroll position can Toast!, Undo, Redo, Clear, Hint, the readings or the map's switch be
  seen or pressed, and only a sliver of the colleagues' row ever shows. With a finger, the page
  doesn't even get that far. A swipe from the title moved it 38 pixels, one down the margin didn't
  move it, and one on the toaster drew 48 cm of wire.

**2. In a nearly square window, the toaster hides the panel, where README.md says it scrolls away.**

- Input: open the page at 780 by 660, and scroll down. Or try 720 by 610, or 800 by 800.
- Right answer: from 3:4 to 6:5, "the toaster scrolls out of view as you go down to the legend or
  the slider", as README.md's Limits say and the ticket allows. That leaves the window to the panel.
- What happened: the toaster stays at the top, and the panel slides under it. All of the panel has
  to be read and used through the strip that's left, which is 54 pixels high at 780 by 660, 52 at
  720 by 610 and 179 at 800 by 800.

**3. On a wire that isn't joined, a click midway along a diagonal span draws instead of snipping.**

- Input: Marge, at 1280 by 800. Draw A8 C6 E6 E1, which is 49 cm. Click on the wire halfway between
  B7 and C6, 2 pixels up and left of the exact middle. That's at (188, 490) in the window.
- Right answer: the wire is snipped at B7 or C6, since README.md says "Drag its middle to bend it,
  or click it to snip it". Once the wire is joined, a click midway along that span does snip it.
- What happened: the wire grew to 80 cm, by E1 D2 D3 C4 C5 B6, and was saved. A drag from that spot
  to B5 drew too, to 85 cm, instead of bending. A click on the exact middle snipped nothing, and
  said "The wire can't touch itself". Undo mends it, but halves for Mirror are all unjoined.

### For the owner to decide

- **Should a save that can't be read say so?** With its last character cut off, the page opened with
  no wires and no stars for anyone, and no message. The old text is kept under `sock-dryer.unread`,
  but nothing on the page brings it back. It took an edit by hand to cause this.
- **Should a refused Mirror say what's in the way?** Biscuit's F8 C8, which is how the hint begins,
  keeps to its own half and has Mirror enabled. A press gives "The wire can't touch itself. Find
  another way round", though the player only has to draw on. README.md gives this refusal, but the
  ticket says that Mirror works from the first span.

The three limits that you've already accepted are as README.md gives them: Noor's B8 can't be pulled
to B3, Pip's wires of 172 and 173 cm are both 136 °C, and a reload drops a try but keeps its wire.

## 2027-01-08, of da03afd (a second look)

### What was tried

The site that `stet release` builds, in headless Chromium, looking where the review above didn't.
The code is the same, so its three bugs are still open. No real phone was used.

- 160 wires, 20 for each of the eight loads, drawn on the page and compared with a copy of the rules
  in Python. Lengths, heat, the map's counts, verdicts, times, stars and saved bests all agreed.
  Every hint and par route earned its stars from both ends, and Restore and its Undo worked.
- The popped picture of every load, dark mode, high contrast, large fonts, and upright phones with
  the longest readings.
- Double clicks and taps on Skip to the pop, a held Enter, Caps Lock, the Tab order, keys pressed on
  the switch and the slider, and muting.
- Going Back to the page, or waking a frozen tab, after another tab had played. A restart of the
  browser's graphics. 100 tries in a row, after which the page's heap had levelled off at 4.5 MB.

### Bugs, worst first

None of them changes a verdict or a saved result.

**1. A click on the − terminal of an empty toaster draws nothing, but throws away Redo.**

- Input: Pip. Drag C1 E1 E7 J7 J2, which is 90 cm, and press Undo. Click the − terminal, J2, without
  dragging. Press Redo.
- Right answer: the 90 cm wire comes back, as it does after a click on the + terminal. The click
  laid no wire and snipped none.
- What happened: Redo was disabled, and the wire was lost. Undo was enabled instead, and pressing it
  or then Redo left the toaster empty. Likewise, after Clear and a click on −, the first Undo seems
  to do nothing.

**2. When the browser's graphics restart, the socks and all the colleagues' faces vanish.**

- Input: start Chromium with accelerated canvases (`--use-angle=swiftshader
  --enable-unsafe-swiftshader --ignore-gpu-blocklist --enable-gpu-rasterization`), and draw Pip's
  C1 E1 E4. Send DevTools' `Browser.crashGpuProcess`, which stands in for a reset of the graphics
  driver. The page's canvases get `contextlost`, and then `contextrestored`.
- Right answer: the whole picture comes back, as the toaster and the wire do.
- What happened: the toaster had no sock in it, only drips, and drawing the rest of the wire didn't
  bring it back. Toasting or changing colleague did. The eight faces for choosing a colleague stayed
  blank until a reload.

**3. In high contrast, colleagues who have won nothing show three stars.**

- Input: open a new game with forced colors on (`forced-colors: active`, as in Windows' contrast
  themes), light or dark.
- Right answer: stars that were won can be told from those that weren't.
- What happened: every colleague but the chosen one had three solid stars in the text's color. In
  the dark theme, the Sound button was also all but invisible while the sound was on: #2d2438 on
  black.

**4. The tags on Biscuit's popped booties cover each other.**

- Input: Biscuit. Draw F8 G8, and toast it. Or draw F8 E8 E2, press Mirror, and toast that.
- Right answer: four tags that can each be read.
- What happened: with the first wire, the front left tag read "Sog", and the rest was under its
  neighbor. With the second, the back left tag was almost wholly under the back right one. The
  verdicts in the panel were right, and I found no wire that hid a word under a different one.

### For the owner to decide

- **Should a drag from beside the first terminal wipe the wire?** On Pip's 90 cm wire above, take
  hold just short of halfway from C1 to D1, and pull to D2. The wire is replaced by C1 D2, which is
  7 cm. Starting over from that terminal is deliberate, and Undo mends it, but neither README.md nor
  the instructions mention it.
- **Should a tap be allowed to slide further?** On a phone 390 pixels wide, a tap on the wire that
  slides 3 pixels snips it. One that slides 5 neither snips nor bends, and nothing says why.
- **Should a one-star best wire be restorable?** It's saved, and README.md speaks of "restoring your
  best wire" with no condition, but "Restore my best" shows only from two stars.

One thing needs trying by hand: a right click in the middle of a drag, in case the browser's menu
swallows the release. Headless Chromium shows no menu. When I withheld the release myself, the wire
went on following the bare pointer, and the next click replaced all that the drag had drawn.

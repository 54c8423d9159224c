# Reviews

## 2027-01-08, of e65962e (Mirror)

### What was tried

The served page, in Chromium, with mouse, touch and key events. No real phone was used.

- Some 25 window sizes, from 320 by 454 to 1280 by 1100, scrolled from top to bottom.
- Mirror twice, in mid-drag, behind the instructions, from a second tab, and on a half that fills
  its side. Then Undo, Redo, a reload and Restore. Double clicks, and letting go off the canvas.
- A second tab that snips the wire during a try, and then that try's replay. Storage that's full,
  forbidden or damaged.
- 1,065 random steps on Marge and Biscuit. All 24 mirrorings were symmetric, kept what was drawn and
  went with one Undo. In all 36 tries, the map's lines agreed with the verdict.
- 5,097 mirrored wires, toasted from each end. Every patch came out the same either way, and left
  and right socks always had the same verdict and times.

Nothing was wrong in the mirroring, the heat, the verdicts, the map or the replay.

### Bugs, worst first

**1. On a small phone held sideways, the toaster covers every button, however far you scroll.**

- Input: open the page at 640 by 360, and scroll down. It's the same at 568 by 320, 600 by 450, 640
  by 400 and 640 by 480. At 641 by 360 and 667 by 375 all is well.
- Right answer: the controls can be reached. README.md says that on a phone "the toaster stays in
  view while you scroll down to the slider or the legend", and the ticket that the buttons fit on
  one. These windows are wider than 6:5, so the limit on nearly square ones doesn't cover them.
- What happened: the toaster is taller than the window, and follows the scroll on top of the panel.
  At no scroll position can Toast!, Undo, Redo, Clear, Hint, the readings or the map's switch be
  seen or pressed, and only a sliver of the colleagues' row ever shows. With a finger, the page
  doesn't even get that far. A swipe from the title moved it 38 pixels, one down the margin didn't
  move it, and one on the toaster drew 48 cm of wire.

**2. In a nearly square window, the toaster hides the panel, where README.md says it scrolls away.**

- Input: open the page at 780 by 660, and scroll down. Or try 720 by 610, or 800 by 800.
- Right answer: from 3:4 to 6:5, "the toaster scrolls out of view as you go down to the legend or
  the slider", as README.md's Limits say and the ticket allows. That leaves the window to the panel.
- What happened: the toaster stays at the top, and the panel slides under it. All of the panel has
  to be read and used through the strip that's left, which is 54 pixels high at 780 by 660, 52 at
  720 by 610 and 179 at 800 by 800.

**3. On a wire that isn't joined, a click midway along a diagonal span draws instead of snipping.**

- Input: Marge, at 1280 by 800. Draw A8 C6 E6 E1, which is 49 cm. Click on the wire halfway between
  B7 and C6, 2 pixels up and left of the exact middle. That's at (188, 490) in the window.
- Right answer: the wire is snipped at B7 or C6, since README.md says "Drag its middle to bend it,
  or click it to snip it". Once the wire is joined, a click midway along that span does snip it.
- What happened: the wire grew to 80 cm, by E1 D2 D3 C4 C5 B6, and was saved. A drag from that spot
  to B5 drew too, to 85 cm, instead of bending. A click on the exact middle snipped nothing, and
  said "The wire can't touch itself". Undo mends it, but halves for Mirror are all unjoined.

### For the owner to decide

- **Should a save that can't be read say so?** With its last character cut off, the page opened with
  no wires and no stars for anyone, and no message. The old text is kept under `sock-dryer.unread`,
  but nothing on the page brings it back. It took an edit by hand to cause this.
- **Should a refused Mirror say what's in the way?** Biscuit's F8 C8, which is how the hint begins,
  keeps to its own half and has Mirror enabled. A press gives "The wire can't touch itself. Find
  another way round", though the player only has to draw on. README.md gives this refusal, but the
  ticket says that Mirror works from the first span.

The three limits that you've already accepted are as README.md gives them: Noor's B8 can't be pulled
to B3, Pip's wires of 172 and 173 cm are both 136 °C, and a reload drops a try but keeps its wire.

# The Office Sock Dryer

Everyone got soaked on the way to work, and the only thing to dry socks in is the toaster. Bend one
heating wire past eight colleagues' odd socks, so that every patch dries and none scorches.

    stet run --watch    # serves it at http://127.0.0.1:8080
    stet prove          # proves its claims
    stet test           # runs its tests, some of them in Chromium
    stet release        # writes the site to site/dist

It's written in Stet, and those commands need Node 22.15 or later. Stet's pages are experimental,
and this one has been tried only in Chromium.

## How to play

Drag a wire from one terminal to the other. Drag its middle to bend it, or click it to snip it. Then
push the lever. The socks pop up when they're dry, or after three minutes on the toaster's timer,
which is six real seconds. The keyboard works too, and the **?** button lists its keys.

A longer wire runs cooler, and a turn of a right angle or more is a hot spot. Heels hold much more
water than toes. Each sock is judged by its worst patch:

| Verdict, from best to worst | The patch has | Stars for a load with no worse sock |
|-|-|-|
| Toasty | no water and no scorch | 2, or 3 within the load's par time |
| Damp | 1 to 9 drops | 1 |
| Singed | a scorch of 1 to 99 | 1 |
| Soggy | 10 drops or more | 0 |
| Burnt | a scorch of 100 or more | 0 |

Each try starts over with soaked socks, on which drops and crosses mark where the last try went
wrong. **Hint** shows a two-star route. Your wires and best results are kept in the browser.

## What's proved

- **The wire never touches itself,** at a peg or between pegs, and it has no gaps.
- **Toasting starts if, and only if, the wire joins both its terminals.**
- **A patch never gains water** in any second of toasting. Its moisture is a whole number, and is
  never negative.
- **A patch scorches only if its moisture was already zero** when that second began. A scorch never
  fades, and no wet patch ever has one.
- **A sock's verdict is the grade of its worst patch.** A load gets two or more stars exactly when no
  patch has any water or scorch, and three exactly when it also meets par.
- Of two lengths of wire, the longer never runs hotter. Measuring a wire is only tested, and so is
  how its heat reaches the cloth.
- Recording a try never lowers the stars that its load had won. Saving them is only tested.

Like all of Stet's claims, these say nothing about a call that panics.

## What's only tested

- Every load can be dried for three stars, every hint earns two, and a straight wire earns none.
- Close turns are hotter, heat spreads between patches, water boils off, and scorches follow the wire.
- Drawing, bending, snipping and undoing, with a mouse, a finger or the keys, and interrupted drags.
- That the page hands the rules the right wire and socks, and shows their answers. Tests read back
  its figures and verdicts, and sample the canvas for the wire, scorches, marks, dials and stars.
- Saving, reloading, and saves that are damaged.

Nothing checks how the sounds sound, and the rest of the art has only been checked by eye.

## The code

In site/src, rules/ has the wire, the heat, the cloth, the verdict and the loads, with no vars or
views. game.stet has the state, picture/ paints the canvas, and the other files are mostly views. A
change to a constant in rules/ can spoil a load's hint or par, and rules/loads.tests will say so.

The page uses Stet's look, tabs, dialog, tooltips, shortcuts, icons and extra/undo. It leaves out
toasts, since its messages belong in one line that stays by the toaster, and extra/gestures, which
is for panning and zooming rather than drawing.

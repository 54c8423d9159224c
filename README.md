# The Office Sock Dryer

Everyone got soaked on the way to work, and the only thing to dry socks in is the toaster. In this
puzzle for the browser, you bend one heating wire past eight colleagues' odd socks, so that every
patch of cloth dries and none scorches.

## Start it

The game is written in Stet, and these commands need Node 22.15 or later. Stet's pages are
experimental, and this one has been tried only in Chromium.

    stet run --watch        # serves the game at http://127.0.0.1:8080
    stet prove              # proves its claims
    stet test --scripts     # runs its tests, many of them in Chromium
    stet release            # writes the site to site/dist

## Dry your first sock

The wire runs from peg to peg. The page shows no names for the pegs, but this file and the tests
name them like the cells of a spreadsheet. The columns run from A on the left to L, and the rows
from 1 at the top to 8. The game opens on Pip's sock, with the + terminal at C1 and the − at J2.

        A B C D E F G H I J K L
    1   . . + o o . . . . . . .
    2   . . . . o . . . . − . .
    3   . . . . o . . . . o . .
    4   . . . . o . . . . o . .
    5   . . . . o . . . . o . .
    6   . . . . o . . . . o . .
    7   . . . . o o o o o o . .
    8   . . . . . . . . . . . .

1. Drag along C1 E1 E7 J7 J2, as drawn above. **Hint** shows the same route in dashes. The wire
   reads 90 cm and 450 °C, and the button **Toast!** lights up.
2. Press **Toast!**, or push the lever. The sock pops up at 2:49 on the toaster's timer, which is
   under six real seconds.
3. The page says "Two stars: perfectly dry! Do it within 2:10 for the third." The verdict is Toasty,
   with "Only sock: dry, without a mark".
4. Press **Rewire** to try for the third star, or **Next socks** to help Marge.

## The rules

A *load* is one colleague's socks, and its *par* is the time to beat. A *span* is the wire between
one peg and the next. A *try* lasts from the lever to the pop.

### The wire

Drag the wire from either terminal to the other. Drag its middle to bend it, or click it to snip it.
The keyboard works too, and the **?** button lists its keys.

A press is on the wire if it's no further from a span than a quarter of the gap between pegs. Joined
or not, it then takes hold of that span's nearer peg. Until the wire is joined, a press on a free
peg draws to that peg, even right beside the wire. A tap that slides more than a few pixels is a
drag, and doesn't snip. A drag from the first terminal starts a new wire, and in an empty toaster a
click on either terminal makes the wire start there.

A longer wire runs cooler, and a turn of a right angle or more is a hot spot. **Hint** shows a route
that earns two stars.

Marge's and Biscuit's loads are the same on both sides, so they have a **Mirror** button, with the
key R. It's enabled while you wire, from the first span until the wire is joined. It adds the
left-to-right image of what you've drawn from either terminal, so that column A becomes L, and joins
the two loose ends with a level run. The result is an ordinary wire, which can be bent or snipped on
one side alone. In the middle of a drag, Mirror ends the drag and mirrors what's drawn.

Mirror is refused with "The wire can't touch itself" if the wire is in the way of its level run, or
has crossed the middle other than by drawing some or all of that run. The wire then stays as it was
drawn.

### A try and its verdict

Each try starts with soaked socks, whose heels hold much more water than their toes. The bluer the
cloth, the wetter it is. A sock's stripes or dots show while it's wet, and its yarn's colors once
it's dry. The socks pop up when they're all dry, or at 3:00, which is six real seconds. Each sock is
then judged by its worst patch.

| Verdict, from best to worst | The patch has | Stars for a load with no worse sock |
|-|-|-|
| Toasty, which is perfect | no water and no scorch | 2, or 3 within par |
| Damp | 1 to 9 drops | 1 |
| Singed | a scorch of 1 to 99 | 1 |
| Soggy | 10 drops or more | 0 |
| Burnt | a scorch of 100 or more | 0 |

Each verdict also tells when and where the sock dried last, or how many patches stayed wet, and when
and where it first scorched. Here and on the map, ties go to the top patch, and then the leftmost.

A popped sock that isn't toasty has a tag, which points to a ring around its worst patch. Each tag
is whole, in the picture, and clear of the other tags and of every ring. Once you rewire, drops and
crosses mark where the last try went wrong. A singe's cross is white and upright, and a burn's is
black and slanted.

After the pop, the replay's slider runs from 0:00 to the pop, and marks par and the first scorch if
the try reached them. The socks, the timer, Water and Time show the slider's second. The verdict,
the stars and the faces stay those of the pop, and tags and sparkles show only there. Rewiring or
changing colleague ends the replay. A double click on the popped socks only rewires.

### The drying map

The **Drying map** switch, or the M key, shows when each patch would dry with the wire as it is,
even in the middle of a drag. It starts off, and is remembered across colleagues, reloads and tabs.
A wire that isn't joined has no map. The map foretells no scorch and no stars, and the lever hides
it until you rewire.

| Band | The patch dries | It looks |
|-|-|-|
| Early | by half of par, rounded down to a second | plain cream |
| In time | later, but by par | green, with upright lines |
| Late | later still, but by 3:00 | purple, with slanting stripes |
| Stays wet | not even at 3:00 | deep blue, with waves |

A legend counts the load's patches in each band. Each sock's slowest patch is ringed, and a line
gives its part and time. If any stay wet, the one with the most water left is ringed, and the line
gives their number.

### Saves and screens

Your wires and best results are kept in the browser, and its tabs share them. When another tab
changes a wire, this one takes it up and forgets its Undo steps, though a try keeps its own wire
until you rewire. **Restore my best** brings back your best wire for a load, once that has won at
least two stars.

The picture keeps its shape on any screen, and the buttons fit on a phone. There the toaster stays
in view while you scroll down to the slider or the legend, and on a phone held sideways, all of it
fits in the window. A finger on the toaster draws, so swipe anywhere else to scroll.

In high contrast, light or dark, a star that you've won is solid and any other is an outline. Every
button is easy to see, and a disabled one has a dashed border.

### What must always hold

1. No wire, drawn or mirrored, ever touches itself, and only one that joins both terminals toasts.
2. A patch never gains water, and scorches only once it has none.
3. A click on the wire never makes it longer.
4. A click or drag that lays no wire and removes none leaves Undo and Redo as they were.
5. A mirrored wire is the same on the left as on the right, and keeps every span that you drew. It
   toasts just as it would if it were drawn by hand, and one Undo gives back the half.
6. The map never lies. Each patch dries at just the second that it foretold, or stays wet if it said
   so.
7. The replay shows each patch exactly as it was at that second, however the slider got there.
8. Looking changes nothing. Neither map nor replay alters a wire, Undo, a verdict, stars or a best
   time.
9. The toaster never keeps a player from a control, in any window from 320 pixels each way.

## Limits

- **A bend doesn't search for a way round.** It's made of two straight runs, and is refused if those
  would touch, even where a roundabout wire would fit. For instance, Noor's straight wire can't be
  pulled five pegs straight up. A wire of one span has no middle to bend at all.
- **Heat is counted in whole percents,** so past 150 cm two wires that are nearly as long can run
  equally hot.
- **Leaving a try drops it.** Choosing another colleague, restoring your best wire or reloading in
  the middle of toasting drops that try, though its wire isn't lost. Choosing a colleague or
  reloading also forgets the Undo steps.
- **The toaster scrolls out of view in some windows,** which have no room to keep it beside the
  panel or above it. They're the nearly square ones, from 3:4 to 6:5, and sideways ones that are
  under 560 pixels wide.
- **High contrast hides the replay's ticks,** though their words still show.
- **A damaged save starts the game over,** with no stars.
- **If the browser's graphics restart,** the socks and the faces can vanish until a reload.

## What's proved

The proofs cover the game's rules for every input, but not how the page calls them or shows and
saves their answers. Rules 1, 2, 6 and 7 above are proved, and so is the following.

- **Drawing.** The wire has no gaps, and always keeps its load's terminals. Until it's joined, a
  step to the next peg is refused only if it would touch. A key's step lays one span, or takes up
  the last if it goes back along it.
- **Bending.** A joined wire stays joined, and passes through the peg that it was pulled to. A pull
  of two pegs moves at most two pegs on each side of the one that you hold, and so on.
- **Snipping (rule 3).** A click on the wire leaves exactly the wire up to one of its pegs, even if
  it wobbles. Measuring the click's place and its wobble is only tested.
- **Undo (rule 4).** A wire with the same spans as the last, from this tab or another, leaves Undo
  and Redo alone. Comparing the spans is only tested, and so is that nothing else touches Undo.
- **Mirror (rule 5).** Its wire is joined and symmetric, and is just your spans, a level run and
  their image. It never refuses a wire that keeps to its own half and leaves that run clear.
- **Heat.** Of two wires for a load, the longer never runs hotter, and the cooler gives off less
  from each like span or turn. A wire of up to 150 cm runs hotter than any longer one. From 30 °C to
  just under 820 °C, a tenth more length is always cooler. Below 820 °C, twice the length gives a
  quarter of the heat, apart from rounding and the room's 20 °C.
- **Hot spots.** They're just the turns of a right angle or more, and a hairpin is the hotter kind.
- **A try.** Any joined wire starts one, and the heat that it casts on a patch is the same from
  start to pop. The socks start soaked and unmarked, with more water in a heel than in a toe, and
  pop up just when all are dry, or at 3:00. A patch's water is a whole number that's never negative.
  It scorches only in a second that it began dry, and a scorch never fades.
- **Verdicts and bands.** Verdicts, stars and the map's bands are just as their tables give them,
  and every joined wire has a map. The slowest patch and the first scorch are the right ones.
- **The slider (rule 8).** It changes no wire, Undo step or try, saves nothing and plays none of the
  toaster's sounds.
- **Your best.** A try never costs you a star, or changes another load's result. It counts only once
  it has popped up, and replaces your best just when it has more stars, or as many in less time.

No proof rules out the page stopping an action with an error, since an index or a sum that Stet
can't prove safe is checked as the game runs. The proofs about the terminals, Undo, the slider and
when a try counts also rely on Stet's model of a page's state, which is experimental.

## What's only tested

- Tests find that every load can be dried for three stars, that every hint earns two from either
  end, and that a straight wire earns none.
- They check the cutting of socks into patches, that the heat goes by the wire's exact length, its
  reading in °C, and where it falls. A plain model checks how it spreads, dries and scorches.
- They cover which pulls succeed, which other wires Mirror refuses, the rest of rules 5 and 8, and
  that Undo never goes back to another load.
- Page tests play with the mouse, a finger and the keys, and read back the words, the figures and
  the canvas, with the map's counts and rings. After every event, they check that the wire on show
  is the one that's toasting or else the saved one, and that the last verdict is this load's.
- Rule 9 is tried with a finger in 15 sizes of window, and with the wheel in 40.
- Tags are tried with worst patches drawn at random, and the blue of wet cloth in every yarn.
- Saving is tried with reloads, two tabs at once, full storage, and saves that are damaged or old.
- High contrast is judged by its pixels in test/high-contrast.mjs, since a page test can't turn it
  on.

Nothing checks how the sounds sound, and the rest of the art has only been checked by eye. Speed was
measured by hand, in Chromium with no GPU. For the largest load and a long wire, a map takes about
13 ms to work out and as long to paint, once for each change of wire.

## The code

The code is in site/src, with most tests and styles beside what they're for.

- rules/ has the wire, the heat, the cloth, a try, the verdict, the map and the loads, with no vars
  or views.
- game.stet runs the course of a game. editor.stet holds the wire and Undo, tries.stet the tries,
  timer.stet their clock, playback.stet the replay's second and forecast.stet the map's switch.
  logbook.stet saves, and other_tabs.stet follows what other tabs save.
- picture/ paints the canvas, and the other files are mostly views, starting from app.stet. The
  page's three layouts are in site/style.css, and are tested in window.tests.
- player.tests and rules/helpers.tests have the helpers that tests share.

The map and the replay have no physics of their own. Both call `toasting.at_second`, which toasts a
spare load.

A change to a constant in rules/ can spoil a load's hint or par, and rules/loads.tests will say so.
The claims, the spec functions and the tests' plain models repeat the code and its numbers on
purpose, so that a slip in one is noticed. To retune the game, change both, and don't merge them.

The page uses Stet's look, tabs, dialog, tooltips, shortcuts, icons and extra/undo. It leaves out
toasts, since its messages belong in one line that stays by the toaster, and extra/gestures, which
is for panning and zooming rather than drawing. The replay has the browser's own slider, since
widgets/range_slider is for two thumbs. The legend is four counts with nothing to sort or filter, so
it isn't an extra/data_table.

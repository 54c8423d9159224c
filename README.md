# The Office Sock Dryer

Everyone got soaked on the way to work, and the only thing to dry socks in is the toaster. Bend one
heating wire past eight colleagues' odd socks, so that every patch dries and none scorches.

    stet run --watch    # serves it at http://127.0.0.1:8080
    stet prove          # proves its claims
    stet test           # runs its tests, some of them in Chromium
    stet release        # writes the site to site/dist

It's written in Stet, and those commands need Node 22.15 or later. Stet's pages are experimental,
and this one has been tried only in Chromium.

## How to play

Drag a wire from one terminal to the other. Drag its middle to bend it, or click it to snip it. Then
push the lever. The socks pop up when they're dry, or after three minutes on the toaster's timer,
which is six real seconds. The keyboard works too, and the **?** button lists its keys.

Joined or not, a press on the wire takes hold of it at the nearer peg of that span. Until it's
joined, a press on a free peg draws to that peg, even right beside the wire. A drag from the first
terminal starts a new wire. A tap that slides more than a few pixels is a drag, and doesn't snip. In
an empty toaster, a click on either terminal makes the wire start there.

A longer wire runs cooler, and a turn of a right angle or more is a hot spot. Heels hold much more
water than toes. Each sock is judged by its worst patch:

| Verdict, from best to worst | The patch has | Stars for a load with no worse sock |
|-|-|-|
| Toasty | no water and no scorch | 2, or 3 within the load's par time |
| Damp | 1 to 9 drops | 1 |
| Singed | a scorch of 1 to 99 | 1 |
| Soggy | 10 drops or more | 0 |
| Burnt | a scorch of 100 or more | 0 |

A popped sock that isn't toasty has a tag, which points to a ring around its worst patch. Each tag
is whole, in the picture, and clear of the other tags and of every ring.

Each try starts over with soaked socks, on which drops and crosses mark where the last try went
wrong. A singe's cross is white and upright, and a burn's is black and slanted. The bluer the cloth,
the wetter it is. A sock's stripes or spots show while it's wet, and its yarn's colors once it's
dry. **Hint** shows a two-star route. Your wires and best results are kept in the browser, and its
tabs share them. When another tab changes a wire, this one takes it up and forgets its Undo steps,
though a try that's under way keeps its own wire until you rewire. **Restore my best** brings back
your best wire for a load, once that has won at least two stars.

A finger on the toaster draws, so swipe anywhere else to scroll. On a phone held sideways, the whole
toaster fits in the window. In high contrast, light or dark, a star that you've won is solid and any
other is an outline, and every button is easy to see. A disabled one has a dashed border.

These must always hold:

- The toaster never keeps a player from a control, in any window from 320 pixels each way.
- A click on the wire never makes it longer.
- A click or drag that lays no wire and removes none leaves Undo and Redo as they were.

### Mirror

Marge's and Biscuit's loads are the same on both sides, so they have a **Mirror** button, with the
key R. It takes the wire drawn so far, from either terminal, and adds its left-to-right image from
the other: column A becomes L, B becomes K, and so on. A level run joins the two loose ends. The
result is an ordinary wire, which can be bent or snipped on one side alone.

It's enabled while you wire, from the first span until the wire is joined. In the middle of a drag,
it ends the drag and mirrors what's drawn, and Undo then gives that half back.

If the result would touch itself, Mirror is refused with "The wire can't touch itself", and the wire
stays as it was drawn. That's when the wire is in the way of its own level run, or has crossed the
middle. A wire that has crossed only by drawing some or all of the level run is mirrored as usual.

These must always hold:

- A mirrored wire is the same on the left as on the right, and keeps every span that you drew.
- Like any wire, it never touches itself.
- It toasts just as that wire does when it's drawn by hand.
- One Undo takes a mirroring back.

### The drying map

The **Drying map** switch, or the M key, shows when each patch would dry with the wire as it is,
even in the middle of a drag. It starts off, and is remembered across colleagues, reloads and tabs.

| Band | The patch dries | It looks |
|-|-|-|
| Early | by half the par time, rounded down to a second | plain cream |
| In time | later, but by par | green, with upright lines |
| Late | later still, but by 3:00 | purple, with slanting stripes |
| Stays wet | not even at 3:00 | deep blue, with waves |

A legend counts the load's patches in each band. Each sock's slowest patch is ringed, and a line
gives its part and time. If any stay wet, the one with the most water left is ringed, and the line
gives their number. Ties go to the top patch, and then the leftmost. A wire that isn't joined has no
map. The map foretells no scorch and no stars, and the lever hides it until you rewire.

### The replay

After the pop, a slider runs from 0:00 to the pop, and marks par and the first scorch if the try
reached them. The socks, the timer, Water and Time show that second of that try. The verdict, the
stars and the faces stay those of the pop, and tags and sparkles show only there. Rewiring or
changing colleague ends the replay. On a phone, the toaster stays in view while you scroll down to
the slider or the legend.

Map or no map, each sock's verdict tells when and where it dried last, or how many patches stayed
wet, and when and where it first scorched. Ties are as on the map.

These must always hold:

- The map never lies: each patch dries at just the second that it foretold, or stays wet if it said
  so.
- The replay shows each patch exactly as it was at that second, however the slider got there.
- Looking changes nothing: neither map nor replay alters a wire, Undo, a verdict, stars or a best
  time.

## Limits

- **A bend doesn't search for a way round.** It's made of two straight runs, and if those would
  touch, it's refused with "The wire can't touch itself", even where a roundabout wire would fit.
  That's common when the terminals are close together: Noor's straight wire can't be pulled five
  pegs straight up. A wire of one span has no middle to bend at all.
- **Heat is counted in whole percents,** so past 150 cm two wires that are nearly as long can run
  equally hot.
- **Leaving a try drops it.** Choosing another colleague, restoring your best wire or reloading in
  the middle of toasting drops that try, though its wire isn't lost. Choosing a colleague or
  reloading also forgets the Undo steps.
- **In a nearly square window, the toaster scrolls out of view** as you go down to the legend or the
  slider. From about 3:4 to 6:5, there's no room to keep it either beside them or above them. Nor is
  there in a sideways window that's under 560 pixels wide.
- **If the browser's graphics restart,** the socks and the faces can vanish. A reload brings them
  back.

## What's proved

These are proved of the game's rules. That the page hands the rules the right wire, load and second,
and then shows and saves their answers, is only tested.

The wire:

- **It never touches itself,** at a peg or between pegs, and it has no gaps. Until it's joined, a
  step to the next peg is refused only if it would touch.
- **A key's step lays one span, or takes up the last** if it goes back along it, and does no more.
- **Its terminals stay those of its load,** through any drag, key, Undo or saved route. That Undo
  never goes back to another load is only tested.
- **Bending keeps a joined wire joined to the same terminals,** however long the drag goes on. The
  bend passes through the peg that it was pulled to. A pull of two pegs moves at most two pegs on
  each side of the one that you hold, and so on. Which pulls succeed is only tested, and some that
  have room don't.
- **A click on the wire never makes it longer,** even if it wobbles. It leaves exactly the wire up
  to one of its pegs. Measuring how near a click is to a span is only tested, and so are which peg
  it counts for and how far it may wobble before it's a drag.
- **Laying a wire with the same spans as the last leaves Undo and Redo as they were,** and so does
  taking one up from another tab. Telling that two wires have the same spans is only tested, and so
  is that nothing else in a click or drag touches Undo.
- **A mirrored wire is joined, and the same on the left as on the right.** It's the spans that you
  drew, a level run, and their image. Mirror never refuses a wire that keeps to its own half and
  has nothing between its loose end and the middle. Which other wires it refuses is only tested.

Its heat:

- **Of two wires for a load, the longer never runs hotter.** A cooler wire gives off less heat from
  each span and turn than a hotter one does from the same kind of span or turn.
- **A wire of up to 150 cm runs hotter than any longer one,** even by a centimeter. For any wire
  from 30 °C to just under 820 °C, a tenth more length is always cooler.
- **Below 820 °C, twice the length gives a quarter of the heat,** apart from rounding. The reading
  adds the room's 20 °C to that.
- **The hot spots are just the turns of a right angle or more,** and a hairpin adds more heat than a
  right angle does.
- **The heat that falls on a patch comes from that try's wire,** and is the same from start to pop.

The rest of the heat is only tested: that it goes by the wire's exact length, its reading in °C,
where along the wire it's given off, how much reaches each patch, and that it dries or scorches
cloth at all.

Toasting:

- **It starts if, and only if, the wire joins both its terminals.** The socks start soaked and
  unmarked, with more water in a heel than in a toe. They pop up just when all are dry, or at 3:00.
  Cutting a sock's shape into patches is only tested.
- **A patch never gains water** in any second of toasting. Its moisture is a whole number, and is
  never negative.
- **A patch scorches only if its moisture was already zero** when that second began. A scorch never
  fades, and no wet patch ever has one.

The verdict:

- **A sock's verdict is the grade of its worst patch,** by the order and the numbers in the table of
  verdicts, and a load gets just the stars that the table gives it.
- **A try never costs you a star,** or changes another load's result. It counts only once it has
  popped up, and replaces your best wire just when it has more stars, or as many in less time. This
  doesn't protect the browser's save: if that's damaged, the game starts over with no stars.

The map and the replay:

- **The map never lies.** In a try with the same wire and load, each patch dries at just the second
  that the map foretold, and one that it calls wet never dries. Each patch is in the band that the
  table of bands gives it, and there's a map just when the wire is joined.
- **The replay is exact.** For any second, it gives every patch just as it was at that second of the
  try, however fast or slowly your screen drew it.
- **Moving the slider changes no wire, Undo step or try,** saves nothing and plays none of the
  toaster's sounds. That the map's switch changes nothing either is only tested.
- **A sock's slowest patch and its first scorch are the right ones,** with ties going to the top and
  then the left, and a load's first scorch is the earliest on any sock. That the map rings that
  patch, and the counts of patches, are only tested.

No proof here rules out the page stopping an action with an error: what Stet can't prove safe, such
as an index or a sum, is checked as the game runs. The proofs about the terminals, Undo, the slider
and when a try counts also rely on Stet's model of a page's state, which is experimental.

## What's only tested

- Every load can be dried for three stars, every hint earns two when it's traced from either end,
  and a straight wire earns none.
- Heat spreads between patches, water boils off, and scorches follow the wire. Whole toastings, with
  wires that are bent at random, are compared patch by patch with a plain model.
- How the mouse, a finger and the keys draw, bend, snip and undo, and interrupted drags.
- That a mirrored wire is the very one that a hand would draw, and toasts alike, and that one Undo
  takes it back.
- Who has Mirror, when it's enabled, and that the buttons fit on a phone.
- That every control can be reached, by a finger in 15 sizes of window and by the wheel in 40, and
  when the toaster stays in view or scrolls away.
- That a double click on the popped socks only rewires, and that the picture keeps its shape on
  screens of several sizes.
- That the page hands the rules the right wire, socks, rated length and par, and shows their
  answers. Tests read back its figures and verdicts, and sample the canvas for the wire, scorches,
  marks, dials, stars, the map's bands and its rings.
- That the tags keep clear of each other and of the rings, with the worst patches drawn at random.
- That wetter cloth is bluer, in every yarn and part, and shows the same pattern as dry cloth. Bluer
  means that blue stands further above red and green, which a stripe's shading doesn't change.
- That the map follows a drag, Undo and another tab, that the mouse, a finger and the keys move the
  slider, and that a phone shows it together with the socks.
- That the wire on show is the one that's toasting, or else the one that's saved, and that the last
  verdict is this load's. The page tests check these after every event.
- High contrast, by the pixels of each star and button in both of Chromium's themes. A page test
  can't turn it on, so this is test/high-contrast.mjs, which `stet test --scripts` runs.
- Saving, reloading, two tabs at once, storage that's full, and saves that are damaged or from
  before the map.

Nothing checks how the sounds sound, and the rest of the art has only been checked by eye.
Speed was measured by hand, in Chromium with no GPU: for the largest load and a long wire, a map
takes about 13 ms to work out and as long to paint, once for each change of wire.

## The code

In site/src, rules/ has the wire, its mirroring, the heat, the cloth, the verdict, the map and the
loads, with no vars or views. game.stet has the state, forecast.stet the map's switch, picture/
paints the canvas, and the other files are mostly views. The map and the replay have no physics of
their own: both call `toasting.at_second`, which toasts a spare load.

A change to a constant in rules/ can spoil a load's hint or par, and rules/loads.tests will say so.
The claims and the model in rules/toasting.tests repeat many of those numbers on purpose, so that a
slip in one is noticed. To retune the game, change both.

The page uses Stet's look, tabs, dialog, tooltips, shortcuts, icons and extra/undo. It leaves out
toasts, since its messages belong in one line that stays by the toaster, and extra/gestures, which
is for panning and zooming rather than drawing. The replay has the browser's own slider, since
widgets/range_slider is for two thumbs. The legend is four counts with nothing to sort or filter, so
it isn't an extra/data_table.

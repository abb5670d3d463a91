# Reviews

## 2027-01-08, of eca03b6

Tried in Chromium, with a GPU in software: digging in every season and in a grown wood, clicking twice, windows from 320 by 480 to 1920 by 1080, turning a phone with a story open, opening the Guide in mid-stroke, a stroke that ends on the buttons, and 150 random steps. After 110 seconds of clicks, drags, pinches and keys with Follow, the totals at 150 seconds were those of a page left alone. Without the page, two worlds ran for twelve years with every oak shaken each second, hedges drawn and cut, and about 2,300 digs each. Neither panicked or lost an acorn. There was no real GPU or touch screen to try.

I found three bugs, all in the page, and none in the rules about acorns and beliefs. Each case begins on a fresh page that's left alone. Times are the world's, and places are in paces, as in TICKET.md.

### Bugs, worst first

1. **A mound on open grass near an oak can't be dug up.**
   - *Input:* Pause at 70 seconds, when 25 are hidden. With Touch, click the mound at (25, 26). It's in plain view, below the left oak's leaves and to the left of its trunk. In a window of 1440 by 900, that's the pixel (220, 415).
   - *Right:* It's dug up, and 24 are hidden. README.md says that a click digs "unless a jay or an oak is under the pointer", and only the mound is there.
   - *Seen:* The oak is shaken, and 25 are still hidden. Clicks as far down as (25, 27.9) don't dig it either. The same goes for (22, 26), and for (79, 31) at 140 seconds. Sampled over the first seven years, about 1 mound in 22 counts as under an oak though no limb or leaf is drawn within a pace of it.

2. **Once a phone has been turned, a story stops showing its newest line.**
   - *Input:* In a window of 667 by 375, at 34 seconds, choose Yarrow and press its fourth card. At 70 seconds, turn the window to 375 by 667. Don't scroll, and go on to 100 seconds.
   - *Right:* "Sorrel dug where it used to be." is in view. README.md says "The newest line stays in view unless you've scrolled back."
   - *Seen:* The newest line drops out of view at the turn, and the story never catches up. At 100 seconds it seems to end at "Tansy dug where it used to be.", and all four lines from the winter and spring are hidden below. Turning back doesn't mend it. It also happens from 568 by 320 to 320 by 568, but not from 780 by 390 to 390 by 780.

3. **An oak that has faded out of the picture still takes clicks.**
   - *Input:* Pause at 752.75 seconds. With Touch, click the mounds at (164, 39), (164, 42) and (176, 34), in the clearing on the right, where an oak has just faded away. Then, with Follow, click the bare grass at (170, 36).
   - *Right:* Each mound is dug up, so 52 hidden become 49, and the grass picks nothing. There's no oak to be seen under the pointer.
   - *Seen:* None is dug up, though Touch's hint goes. The grass opens a story, under "Its oak has died." This lasts up to a second after an oak fades, or all through a pause that begins then. The mound at (19, 49) at 434.5 seconds is another case.

### For the owner to decide

These are as README.md or the ticket describes them, but a viewer could mind.

- **Should there be a way to dig behind a crown?** An oak comes first even in winter, when it's bare, the mounds show through it and they're about to sprout. At 540 seconds, in the fourth winter, I clicked 71 mounds, and 39 of them stayed. Follow can pick those, but no tool can dig there.
- **Should a double click on a mound keep what's chosen?** In the ticket's case 2, a second click on the mound closes the story that the first click added to.
- **Should a dug-up acorn show through its cross?** Pause at 34 seconds, dig up (50, 32), and follow that acorn. The panel says "On the ground.", but the cross for its empty hole hides it, so the ring seems to mark a mistake.

## 2027-01-08, a second look, of 3a8207c

Tried in Chromium, where the first review didn't look: fingers that land on the cards or the buttons, narrow and low windows, cards that change under the pointer, mounds near jays, digging in a chosen jay's sight, keys in the Guide and in a story, two mouse buttons at once, dark mode, 300 bushes in a hurried wood, and 500 random steps with fingers and keys. Without the page, a world that was left alone ran for 100 years. Nothing panicked, the wood lived on, and stories didn't pile up. The GPU was in software and the touch screen was emulated, so try bugs 1 and 2 on a real phone too.

I found five more bugs, again all in the page. The three above still stand, since the code hasn't changed. Cases begin as above, and pixels are the page's, from its top left corner.

### Bugs, worst first

1. **A pinch with one finger on the cards or the buttons cuts hedges and digs up mounds.**
   - *Input:* On a touch screen of 390 by 844, pause at 34 seconds and choose Bramble. Draw a hedge from pixel (60, 480) to (330, 480), and choose Shears. Put one finger on the grass at (200, 430) and another on the cards at (200, 250). Spread them to (200, 560) and (200, 120).
   - *Right:* The hedge stands. README.md says "A pinch only moves the view, wherever it lands."
   - *Seen:* A gap is cut in the hedge, Bramble sees through it, and the view doesn't zoom. The cards cover a third of that screen.
   - *Also:* Pause at 90 seconds, with Touch. Rest one finger on the mound at (111, 13), slide another from the buttons toward it, and lift both. The mound is dug up, and 22 hidden become 21. The ticket says that a pinch that begins on a mound only moves the view.

2. **A pinch on the cards can leave a phone zoomed in, with the buttons out of reach.**
   - *Input:* On the same screen, pause at 34 seconds and choose Bramble. Spread two fingers on the cards, from pixels (120, 250) and (270, 250) to (70, 250) and (320, 250). The browser enlarges the whole page. Tap the grass just below the cards, which closes them, and then pinch to zoom out.
   - *Right:* The whole page comes back, or it was never enlarged. A viewer has to be able to reach Pause and the tools.
   - *Seen:* The page stays at about four times its size, still paused, with no button in view. Pinching, dragging, tapping twice and turning the phone don't bring the buttons back. The only way out that I found was to tap a jay, and pinch on its cards. Nothing suggests that, and a reload would lose the world.

3. **A mound on open grass near a jay can't be dug up.** This is like the first review's bug 1, but with no oak there.
   - *Input:* Pause at 209.5 seconds, when 58 are hidden. With Touch, click the mound at (167, 53), to the right of the pond. In a window of 1440 by 900, that's the pixel (1312, 623).
   - *Right:* It's dug up, and 57 are hidden, since no jay is under the pointer.
   - *Seen:* Tansy is chosen, and 58 are still hidden. Zoomed right in, there are about 70 pixels of grass between the mound and that jay. The same goes for (86, 54) at 159 seconds, which chooses Fennel.

4. **In a narrow, low window, a jay's last cards are off the screen.**
   - *Input:* In a window of 360 by 370, such as half of a phone's split screen, pause at 34 seconds and choose Tansy, who has six beliefs.
   - *Right:* All six cards can be read and pressed, as there are six numbers in the meadow.
   - *Seen:* The cards run out of their panel. The fifth is cut off, and the sixth begins 46 pixels past the window's edge. A swipe doesn't scroll to them. At 390 by 400 the sixth is still out of sight, and at 412 by 400 only a sliver shows.

5. **A card can open another acorn's story.**
   - *Input:* Choose Bramble, and at 36.4 seconds press the mouse on its first card, "I saw Moss hide one." Let go 0.15 seconds later, without moving.
   - *Right:* That acorn's story opens, with "Moss hid it, seen by Bramble.", as it does if you let go at once. README.md says that a card "gives its acorn, even one that's gone."
   - *Seen:* The card goes in mid-click, the next takes its place, and the story that opens is of an acorn that Hazel hid.

### For the owner to decide

These look deliberate, but a viewer could mind.

- **Should the bright patch show when a digging jay is blind?** It shrinks and grows over 0.3 seconds, though the jay sees nothing for the whole dig. Pause at 80.25 seconds, choose Teasel, and dig up (41, 26), under its third pin and well inside the patch. Teasel misses it, though the Guide says "The bright patch is all that it can see".
- **Should a click go through the title and the totals?** Pause at 90 seconds, zoom in, and drag the mound at (111, 13) under the title. A click on the title digs it up unseen.
- **Should Shift and an arrow drag as the pointer does?** With Touch, each step acts on whatever the ring has reached. At 90 seconds, four steps left from the mound at (111, 13) shake the middle oak. The ticket says that a drag that begins on a mound only moves the view.

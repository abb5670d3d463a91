# Reviews

## 2027-01-08, of eca03b6

Tried in Chromium, with a GPU in software: digging in every season and in a grown wood, clicking twice, windows from 320 by 480 to 1920 by 1080, turning a phone with a story open, opening the Guide in mid-stroke, a stroke that ends on the buttons, and 150 random steps. After 110 seconds of clicks, drags, pinches and keys with Follow, the totals at 150 seconds were those of a page left alone. Without the page, two worlds ran for twelve years with every oak shaken each second, hedges drawn and cut, and about 2,300 digs each. Neither panicked or lost an acorn. There was no real GPU or touch screen to try.

I found three bugs, all in the page, and none in the rules about acorns and beliefs. Each case begins on a fresh page that's left alone. Times are the world's, and places are in paces, as in TICKET.md.

### Bugs, worst first

1. **A mound on open grass near an oak can't be dug up.**
   - *Input:* Pause at 70 seconds, when 25 are hidden. With Touch, click the mound at (25, 26). It's in plain view, below the left oak's leaves and to the left of its trunk. In a window of 1440 by 900, that's the pixel (220, 415).
   - *Right:* It's dug up, and 24 are hidden. README.md says that a click digs "unless a jay or an oak is under the pointer", and only the mound is there.
   - *Seen:* The oak is shaken, and 25 are still hidden. Clicks as far down as (25, 27.9) don't dig it either. The same goes for (22, 26), and for (79, 31) at 140 seconds. Sampled over the first seven years, about 1 mound in 22 counts as under an oak though no limb or leaf is drawn within a pace of it.

2. **Once a phone has been turned, a story stops showing its newest line.**
   - *Input:* In a window of 667 by 375, at 34 seconds, choose Yarrow and press its fourth card. At 70 seconds, turn the window to 375 by 667. Don't scroll, and go on to 100 seconds.
   - *Right:* "Sorrel dug where it used to be." is in view. README.md says "The newest line stays in view unless you've scrolled back."
   - *Seen:* The newest line drops out of view at the turn, and the story never catches up. At 100 seconds it seems to end at "Tansy dug where it used to be.", and all four lines from the winter and spring are hidden below. Turning back doesn't mend it. It also happens from 568 by 320 to 320 by 568, but not from 780 by 390 to 390 by 780.

3. **An oak that has faded out of the picture still takes clicks.**
   - *Input:* Pause at 752.75 seconds. With Touch, click the mounds at (164, 39), (164, 42) and (176, 34), in the clearing on the right, where an oak has just faded away. Then, with Follow, click the bare grass at (170, 36).
   - *Right:* Each mound is dug up, so 52 hidden become 49, and the grass picks nothing. There's no oak to be seen under the pointer.
   - *Seen:* None is dug up, though Touch's hint goes. The grass opens a story, under "Its oak has died." This lasts up to a second after an oak fades, or all through a pause that begins then. The mound at (19, 49) at 434.5 seconds is another case.

### For the owner to decide

These are as README.md or the ticket describes them, but a viewer could mind.

- **Should there be a way to dig behind a crown?** An oak comes first even in winter, when it's bare, the mounds show through it and they're about to sprout. At 540 seconds, in the fourth winter, I clicked 71 mounds, and 39 of them stayed. Follow can pick those, but no tool can dig there.
- **Should a double click on a mound keep what's chosen?** In the ticket's case 2, a second click on the mound closes the story that the first click added to.
- **Should a dug-up acorn show through its cross?** Pause at 34 seconds, dig up (50, 32), and follow that acorn. The panel says "On the ground.", but the cross for its empty hole hides it, so the ring seems to mark a mistake.

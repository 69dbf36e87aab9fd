# Reviews

## 2027-01-09, after "Send a friend the animal that I made"

I played the page as of 689d03c in Chromium, through page tests and in a live browser with real
tabs. Below, *the link* is this animal's link.

    /?quarry=lagoon&find=7&animal=03843fc999999999999a000000000000000000000000000000003fc999999999999abfc999999999999a0000000000000000accb73bb

### Bugs, worst first

**1. Your own work is lost for good after a move on a friend's animal, if a second tab then moves.**
- Input: in tab A, open `/?quarry=lagoon&find=7`, and press N, 3, 3, 3. That's your own work, with 0
  of 2 joins, and slab 1 at 55%. Open the link in tab B, as a click in a mail would. Choose Back to
  the bench, and press N, 1. Go back to tab A, and press E. Then press Undo twice in each tab.
- Right answer: Undo brings your own work back. The page said "Undo can bring it back", and
  README.md promises that "until you reload or open another fossil". Neither was done.
- What it did: on coming back, tab A showed the friend's animal, with no message, and Undo was
  disabled. After the one move there, Undo was disabled in tab B too. Both tabs had 2 of 2 joins and
  slab 1 at 70%, and nothing brought the work back. Undoing tab A's move didn't help.
- It's lost in the same way if the link is opened twice, in two tabs, and a move is made in each. In
  a single tab it's lost after 1,000 moves, when Undo goes back only as far as the friend's bench.

**2. On a small phone that's held sideways, "Copied" is off the screen.**
- Input: open the link in a 640 by 360 window, and choose Copy this animal's link.
- Right answer: the page says that it was copied, as the ticket and README.md ask.
- What it did: the notice began 52 pixels left of the window, and read "ed. Your friend will see it
  fly." At 568 by 320 it read "d will see it fly.", and at 667 by 375 "opied. Your friend…". It was
  whole at 740 by 360, and on an upright phone.

**3. In a narrow window that's wider than it's tall, buttons are buried and the animal is lost.**
- Input: open the link on a 568 by 320 touch screen, go back to the bench, and press the middle of
  Start over. Or open any animal's link in a window of 400 by 390, or 340 by 300.
- Right answer: Start over and Tidy the bench can be pressed. The animal shows in flight "in a
  window of any size", and its slabs are then "all in view", as the ticket asks.
- What it did: at 568 by 320, Zoom in lay over Tidy the bench and Zoom out over Start over, so the
  slabs stayed joined. At 400 by 390 the sky and the bench were a strip 60 pixels wide, which cut off
  Mountain Fold 12's slabs. At 340 by 300 there was no sky, animal or bench at all.

### For the owner to decide

README.md names each of these gaps, and I tried each.
- **Should your own work outlast a reload, once a friend's animal has replaced it?** It doesn't,
  and the warning says only "Undo can bring it back". Tidy the bench counts as the replacing move,
  though the skeleton is already in one piece and looks the same afterward.
- **Should the page warn before a move on a friend's animal forgets another fossil?** With Lagoon 20
  to 31 worked on, one key step on the link's bench forgot Lagoon 20, and nothing was said.
- **Should the advice notice when it's leading a bare slab astray?** In Bone Bed 85, with the shells
  round, press 2 ten times on slab 5, and then do as advised. The slab ends at the limit of its
  stretch, unmatched, and the advice still says to pull. Playing through the rules, that happened
  for 5 of 1,600 such starts, and for none of 6,000 bare slabs as they arrive.
- **Should a damaged name in a save be noticed?** With one `"strain"` changed to `"strbin"`, that
  slab opened 100% round, with no warning.

### What held

- 25 random animals from random quarries, stretched, flown and copied, gave the same report on a
  phone in another browser profile.
- Links at the limit of stretch, or with -0, a denormal, capitals or their parts reordered, opened.
  Those with NaN, too much stretch, a heading of 3600 or extra characters were called broken.
- With the clipboard really denied, the page showed the link to copy by hand.
- The page's calipers agreed with native code on 200 finds. The slowest of 100,000 finds to make,
  Bone Bed 10773, opened in under half a second.
- Back and Forward, a drag that ends off the canvas, a mere click on a friend's bench, and a save
  that's cut short or empty all did as README.md says. Full storage got a warning.

I didn't try another browser than Chromium, listen to the sound, or run the survey.

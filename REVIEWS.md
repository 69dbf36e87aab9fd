# Reviews

## 2027-01-09, after "Send a friend the animal that I made"

I played the page as of 689d03c in Chromium, through page tests and in a live browser with real
tabs. Below, *the link* is this animal's link.

    /?quarry=lagoon&find=7&animal=03843fc999999999999a000000000000000000000000000000003fc999999999999abfc999999999999a0000000000000000accb73bb

### Bugs, worst first

**1. Your own work is lost for good after a move on a friend's animal, if a second tab then moves.**
- Input: in tab A, open `/?quarry=lagoon&find=7`, and press N, 3, 3, 3. That's your own work, with 0
  of 2 joins, and slab 1 at 55%. Open the link in tab B, as a click in a mail would. Choose Back to
  the bench, and press N, 1. Go back to tab A, and press E. Then press Undo twice in each tab.
- Right answer: Undo brings your own work back. The page said "Undo can bring it back", and
  README.md promises that "until you reload or open another fossil". Neither was done.
- What it did: on coming back, tab A showed the friend's animal, with no message, and Undo was
  disabled. After the one move there, Undo was disabled in tab B too. Both tabs had 2 of 2 joins and
  slab 1 at 70%, and nothing brought the work back. Undoing tab A's move didn't help.
- It's lost in the same way if the link is opened twice, in two tabs, and a move is made in each. In
  a single tab it's lost after 1,000 moves, when Undo goes back only as far as the friend's bench.

**2. On a small phone that's held sideways, "Copied" is off the screen.**
- Input: open the link in a 640 by 360 window, and choose Copy this animal's link.
- Right answer: the page says that it was copied, as the ticket and README.md ask.
- What it did: the notice began 52 pixels left of the window, and read "ed. Your friend will see it
  fly." At 568 by 320 it read "d will see it fly.", and at 667 by 375 "opied. Your friend…". It was
  whole at 740 by 360, and on an upright phone.

**3. In a narrow window that's wider than it's tall, buttons are buried and the animal is lost.**
- Input: open the link on a 568 by 320 touch screen, go back to the bench, and press the middle of
  Start over. Or open any animal's link in a window of 400 by 390, or 340 by 300.
- Right answer: Start over and Tidy the bench can be pressed. The animal shows in flight "in a
  window of any size", and its slabs are then "all in view", as the ticket asks.
- What it did: at 568 by 320, Zoom in lay over Tidy the bench and Zoom out over Start over, so the
  slabs stayed joined. At 400 by 390 the sky and the bench were a strip 60 pixels wide, which cut off
  Mountain Fold 12's slabs. At 340 by 300 there was no sky, animal or bench at all.

### For the owner to decide

README.md names each of these gaps, and I tried each.
- **Should your own work outlast a reload, once a friend's animal has replaced it?** It doesn't,
  and the warning says only "Undo can bring it back". Tidy the bench counts as the replacing move,
  though the skeleton is already in one piece and looks the same afterward.
- **Should the page warn before a move on a friend's animal forgets another fossil?** With Lagoon 20
  to 31 worked on, one key step on the link's bench forgot Lagoon 20, and nothing was said.
- **Should the advice notice when it's leading a bare slab astray?** In Bone Bed 85, with the shells
  round, press 2 ten times on slab 5, and then do as advised. The slab ends at the limit of its
  stretch, unmatched, and the advice still says to pull. Playing through the rules, that happened
  for 5 of 1,600 such starts, and for none of 6,000 bare slabs as they arrive.
- **Should a damaged name in a save be noticed?** With one `"strain"` changed to `"strbin"`, that
  slab opened 100% round, with no warning.

### What held

- 25 random animals from random quarries, stretched, flown and copied, gave the same report on a
  phone in another browser profile.
- Links at the limit of stretch, or with -0, a denormal, capitals or their parts reordered, opened.
  Those with NaN, too much stretch, a heading of 3600 or extra characters were called broken.
- With the clipboard really denied, the page showed the link to copy by hand.
- The page's calipers agreed with native code on 200 finds. The slowest of 100,000 finds to make,
  Bone Bed 10773, opened in under half a second.
- Back and Forward, a drag that ends off the canvas, a mere click on a friend's bench, and a save
  that's cut short or empty all did as README.md says. Full storage got a warning.

I didn't try another browser than Chromium, listen to the sound, or run the survey.

## 2027-01-09, a second look, at the bench

The code hasn't changed since the review above, and I didn't repeat its cases. I played the release
build of 3b37320 in Chromium, mostly at 1280 by 800, and looked at joining slabs that are still
squashed, which is how a lopsided animal is made. The counts come from calling the rules natively.

### Bugs, worst first

**1. The advice says to line up two edges that are already lined up, and they don't join.**
- Input: open `/?quarry=lagoon&find=6` in a wide window. Press N three times, E four times, Left
  seven times and Up 45 times. Slab 3's edge now lies along slab 1's, within a degree, and their red
  marks meet.
- Right answer: they join, or the advice says what would join them. README.md's "How to play" says
  to turn a slab and drag it against its neighbor, and the ticket's cases join unstretched slabs.
- What it did: it stayed at 0 of 2 joins, and said "These edges belong together. Turn the slab to
  line them up, then bring them close." They joined only after Q had turned the edges *out* of line.
  That keeps README.md's rule of 24° between headings, but a player can't see a heading.
- In the first 2,000 finds of each quarry, as they arrive, lining up the edges fails to join 11% of
  Lagoon's seams of 9 cm or more, 23% to 28% in the next three quarries, and 34% of Mountain Fold's.

**2. A slab's number is drawn on another slab.**
- Input: join Bone Bed 2 without stretching anything, or open this link and go back to the bench.

      /?quarry=bed&find=2&animal=00003fd17bb35c20f012bfbc35e828908c943fc46c13d20f54fe3fc85d72e15a8057bfc214a868d64b313fcce6778cc55ad7bfd307a3a5491916bfb305c62dafe04cbf9168056a29da96bfcf5c178eeff2c2b213c4d2

- Right answer: no slab bears another's number. README.md says that each slab shows its number, and
  that the number is on it. The report and the advice name slabs only by those numbers.
- What it did: the slab with the right wing's tip bore both 1 and 3, and the slab with the skull
  bore none. Clicking the 1 picked "Slab 3 of 5".
- With the first 2,000 finds joined unstretched, and no slab picked, the middle of some number is on
  the wrong slab in 10% of Lagoon's, 17% to 34% in the next three, and 47% of Mountain Fold's.

**3. The bench goes blank when the browser's graphics restart.**
- Input: open `/?quarry=lagoon&find=7` with an accelerated canvas, and restart the GPU process, as
  a driver's reset would. I used `--use-angle=swiftshader --enable-unsafe-swiftshader
  --ignore-gpu-blocklist`, and DevTools' `Browser.crashGpuProcess`.
- Right answer: the slabs show again once the browser has restored the canvas, which it did.
- What it did: the bench and the sketch stayed empty, under "Pick a slab to unsquash it". Switching
  tabs, clicking the mat and Show all didn't help. N brought the slabs back, and no work was lost.

### For the owner to decide

- **Should a changed digit in a save be able to lose another fossil?** README.md says that such
  damage isn't noticed, but also that damage to one entry never loses another. I worked on Lagoon 1
  and then 7, and changed `"number":7` to `"number":1`. Lagoon 1 opened with Lagoon 7's bench, and
  the next move erased its own, with no warning and no copy. A digit in place of the point in a
  slab's `"x"` gave an empty bench, until Tidy the bench.
- **Should the letter keys work in other alphabets?** With the key events of a Russian layout, N and
  E did nothing, though Ctrl+Z worked. The buttons still do those jobs.
- **Should a warning cover Let it fly on an upright phone?** At 360 by 700 and 390 by 664, "A move
  here replaces your own work" lies over the button until it's dismissed.

### What held

- In ten sessions of 90 random drags, pinches, canceled touches and keys, some pressed in mid-drag,
  nothing panicked. Undo and Redo went exactly to each end, and a reload kept the calipers' figures.
- A double tap on Let it fly or Back to the bench didn't press the button that took its place, and
  ten quick taps on Turn right all counted. Caps Lock, the number pad and French digits worked.
- With storage blocked, the page warned and played on. Moves made while it was full were saved once
  there was room. A page that came back from the browser's Back cache took up another tab's moves.
- In the first 20,000 finds of each quarry, seams that are long enough for paint marks connect all
  the slabs. Three animals at nearly the limit of stretch flew in view on a phone.
- The five notes for a restored animal were started, and none after Sound was turned off.

I didn't try another browser or a real phone, hear the sound, or run the survey.

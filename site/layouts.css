/* Which layouts a window gets. No other sheet asks about its size, though the look's `wide-only`
   also hides a few things on a phone.

   With none of them, the panel is beside the bench. A window can have several at once, and each
   becomes a name of the page's container. So a sheet puts its rules for one in

       @container stacked (width > 0) { … }

   The test of the width is always true, and is there because older browsers need one. */
.game {
  container-type: inline-size;
  container-name: game var(--stacked,) var(--cramped,) var(--small-bench,) var(--small-notices,);
}

/* On an upright phone, or in any window too narrow for both, the bench stays put and the panel
   scrolls beneath it. */
@media (width < 560px), (width <= 760px) and (orientation: portrait) {
  .game { --stacked: stacked; }
}

/* If a narrow window is short too, the header and the buttons give up what room they can. */
@media (width < 560px) and (height < 480px) {
  .game { --cramped: cramped; --small-bench: small-bench; }
}

/* On a small bench the tools make a square, which leaves room for the zoom buttons and the slabs. */
@media (560px <= width < 660px) and (orientation: landscape) {
  .game { --small-bench: small-bench; }
}

/* In a small window notices are smaller, and cover the advice rather than the slabs. */
@media (width < 660px), (height < 560px) {
  .game { --small-notices: small-notices; }
}

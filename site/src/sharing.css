.links { display: grid; }
textarea { word-break: break-all; }

/* Only the latest "Copied" shows, since only its link is still on the clipboard. A toast can't be
   taken back, so the earlier ones, which come after it, are hidden. */
:global(.toast[data-kind="success"] ~ .toast[data-kind="success"]) { display: none; }

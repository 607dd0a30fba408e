# Reviews

## 2027-01-09, at 0756f82

I played the built page in Chromium by mouse, touch and keys, in over 20 window sizes. Touch was
emulated, and the heights below may shift a little with a phone's own fonts.

I tried double clicks and taps, keys inside both dialogs, a reload during a pour, two tabs on one
morning, a tab still on the build before seconds, full and blocked storage, and a tour of 2,000
mornings. In the rules, I played 1,000 random mornings at 20 to 144 frames a second, and read back
the save of every snip and merge. I also cut a lone blob thousands of times in the wildest air, with
up to 204 drops. No juice was lost, no real save was refused, and no such cut was undone within 2
seconds.

### Bugs, worst first

1. **A double tap on Tour or Next can spend a tour's snip, for good.**
   - Input: on a phone of 375 by 667, cut morning 1 twice, and let two pieces merge with the loop
     over them. I had 72 and 18, with 1 snip left. Reload, scroll to the bottom, and double tap Tour.
   - Right: 72 and 18 with 1 snip, as a single tap gives. README.md says that Tour resumes with the
     juice as it was, and the player never aimed at Snip or the cabin.
   - Seen: the page jumps after the first tap, and the second lands on Snip. There are 37, 35 and
     18 with no snip left, and a reload keeps that. It's the same at 390 by 664, 393 by 659, 412 by
     700 and 360 by 660, but not at 390 by 844 or 360 by 740.
   - Also seen, though few courses allow it: at 375 by 553, on a tour with seed 1, serve morning 8
     exactly with no snip left, and double tap Next. Morning 9 opens already cut into 149 and 1,
     with 6 of its 7 snips.
2. **On a short phone, the result is scrolled out of sight just as it appears.**
   - Input: at 375 by 629 or 375 by 553, snip Half and half, scroll down to Serve, tap it and wait.
   - Right: the result is on the screen. SPEC.md says that the player "sees who got shortchanged".
   - Seen: the page scrolls up to show the pour, and then down by some 350 pixels as the juice
     lands. The stars, the card and the faces are all above the top of the screen, and the player
     has to scroll back. It happened at each breakfast and morning that I served at those sizes, and
     at 360 by 560 and 320 by 568. Heights of 640 and more were fine.

### For the owner to decide

These follow README.md, but could hurt a player.

1. **The match can cause a mutiny that an equally good match would avoid.** This is README.md's open
   question, which only mentions the error. On morning 1 (30, 24, 36), serve 42, 20, 14 and 14. The
   drinks are 34, 14 and 42, for an error of 20, and the tour ends. Giving Imani a 14 first has the
   same error before seconds, 40. She would then have the seconds, and drinks of 28, 20 and 42 earn
   two stars, with an error of 12. By a separate model, looking ahead would earn more stars for 643
   of the 5,231 ways to cut that morning into four.
2. **A reload during a tour's last pour hides how it ended.** The menu just says "Play until the
   crew mutiny", and Tour starts morning 1. The best is kept, but nothing says that there was a mutiny.
3. **The longest result spills over the cabin's walls** at 320 by 568 and 667 by 375, by about 20
   pixels at the top and the bottom. To see it, serve 29, 23, 34, 30, 9, 9, 8 and 8 on morning 9.
   It can still be read, and it fits at 360 pixels wide.

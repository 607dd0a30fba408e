# Reviews

## 2027-01-09, at 0756f82

I played the built page in Chromium by mouse, touch and keys, in over 20 window sizes. Touch was
emulated, and the heights below may shift a little with a phone's own fonts.

I tried double clicks and taps, keys inside both dialogs, a reload during a pour, two tabs on one
morning, a tab still on the build before seconds, full and blocked storage, and a tour of 2,000
mornings. In the rules, I played 1,000 random mornings at 20 to 144 frames a second, and read back
the save of every snip and merge. I also cut a lone blob thousands of times in the wildest air, with
up to 204 drops. No juice was lost, no real save was refused, and no such cut was undone within 2
seconds.

### Bugs, worst first

1. **A double tap on Tour or Next can spend a tour's snip, for good.**
   - Input: on a phone of 375 by 667, cut morning 1 twice, and let two pieces merge with the loop
     over them. I had 72 and 18, with 1 snip left. Reload, scroll to the bottom, and double tap Tour.
   - Right: 72 and 18 with 1 snip, as a single tap gives. README.md says that Tour resumes with the
     juice as it was, and the player never aimed at Snip or the cabin.
   - Seen: the page jumps after the first tap, and the second lands on Snip. There are 37, 35 and
     18 with no snip left, and a reload keeps that. It's the same at 390 by 664, 393 by 659, 412 by
     700 and 360 by 660, but not at 390 by 844 or 360 by 740.
   - Also seen, though few courses allow it: at 375 by 553, on a tour with seed 1, serve morning 8
     exactly with no snip left, and double tap Next. Morning 9 opens already cut into 149 and 1,
     with 6 of its 7 snips.
2. **On a short phone, the result is scrolled out of sight just as it appears.**
   - Input: at 375 by 629 or 375 by 553, snip Half and half, scroll down to Serve, tap it and wait.
   - Right: the result is on the screen. SPEC.md says that the player "sees who got shortchanged".
   - Seen: the page scrolls up to show the pour, and then down by some 350 pixels as the juice
     lands. The stars, the card and the faces are all above the top of the screen, and the player
     has to scroll back. It happened at each breakfast and morning that I served at those sizes, and
     at 360 by 560 and 320 by 568. Heights of 640 and more were fine.

### For the owner to decide

These follow README.md, but could hurt a player.

1. **The match can cause a mutiny that an equally good match would avoid.** This is README.md's open
   question, which only mentions the error. On morning 1 (30, 24, 36), serve 42, 20, 14 and 14. The
   drinks are 34, 14 and 42, for an error of 20, and the tour ends. Giving Imani a 14 first has the
   same error before seconds, 40. She would then have the seconds, and drinks of 28, 20 and 42 earn
   two stars, with an error of 12. By a separate model, looking ahead would earn more stars for 643
   of the 5,231 ways to cut that morning into four.
2. **A reload during a tour's last pour hides how it ended.** The menu just says "Play until the
   crew mutiny", and Tour starts morning 1. The best is kept, but nothing says that there was a mutiny.
3. **The longest result spills over the cabin's walls** at 320 by 568 and 667 by 375, by about 20
   pixels at the top and the bottom. To see it, serve 29, 23, 34, 30, 9, 9, 8 and 8 on morning 9.
   It can still be read, and it fits at 360 pixels wide.

## 2027-01-09, at 7062799

The code is the same as above, so those bugs are still open. I looked at what goes on around the
page, in the released build in Chromium. Touch, high contrast and the keyboard's layout were emulated.

I tried two thumbs, swipes, a double tap on "Yes, give up" in 11 window sizes, Back to a cached page
after another tab had served, a killed browser, a graphics reset, high contrast, large type, narrow
windows, and a save after 30 idle minutes. I also played 268 random breakfasts and mornings on the
page, 44 of them with seconds. Every plate, star, error and helping agreed with a separate model, no
juice was lost, and every tour that I left came back with the same portions and snips.

### Bugs, worst first

1. **Serve ignores a tap while the other thumb is on the cabin, which can lose a tour.**
   - Input: on a phone of 844 by 390 or 390 by 844, open Unclipped. Lead the loop with one thumb and
     leave it down. With the other, tap Snip, and then Serve.
   - Right: the juice is served. README.md says that the player serves "at any time after the first
     cut", and the same thumb has just worked Snip.
   - Seen: Snip cuts, but three taps on Serve do nothing, though it's enabled. It only works once
     the first thumb lifts. From a saved morning 1 with 30, 24 and 36 afloat and no snip left, I
     kept tapping Serve until the 30 and the 24 merged. A perfect pour became a mutiny.
2. **In high contrast, every score looks like three stars.**
   - Input: turn on forced colors, as a Windows contrast theme does. Serve 102 and 18 at Half and half.
   - Right: no star is lit, since README.md gives none for more than 9 drops short.
   - Seen: three solid stars over "Mutiny at breakfast". Each of the seven unplayed breakfasts has
     three too, under "0 of 24 stars". The help shows three for each of 9, 5 and 2 drops short, and
     spent scissors look unspent.
3. **After a graphics reset, the cabin's walls are gone.**
   - Input: with the canvas drawn by the GPU, have the browser's GPU process restart, as when a
     driver resets. I used SwiftShader, and `Browser.crashGpuProcess` of the DevTools protocol.
   - Right: the whole picture comes back. SPEC.md has the pieces "rebound from the padded walls", so
     the player has to see where those are.
   - Seen: the juice, the loop and the crew come back, and the game goes on. The walls and the
     padding don't, even at another breakfast, so nothing shows where the cabin ends.

### For the owner to decide

1. **A browser that's killed loses up to a minute of saves.** I served morning 3 perfectly, and
   killed it 20 seconds later. It came back on morning 3, and without the best that it had shown.
   A kill 30 seconds after a mutiny undid the mutiny. After 75 seconds, the serving was kept.
   README.md only speaks of leaving and reloading, and doesn't list this with its limits on saving.
2. **Scrolling can spend a tour's snip.** At 390 by 664, with juice in the loop, swipe up toward the
   menu, starting on Snip. The page scrolls, and 30 and 60 become 30, 32 and 28. That follows from
   cutting as a press begins.
3. **A narrow window that's wider than it's tall gets a tiny cabin.** At 640 by 600, which is half of
   a small laptop's screen, the picture is 245 pixels wide, with half of the window empty below it.
   Serve Full house after one cut, and the plates' words print over each other. At 600 by 540, the
   longest result covers the title, the faces and most of the names.
4. **S, R, N and M do nothing on a Russian layout,** where those keys type other letters. The help
   still lists them, and Space still snips.

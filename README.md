# Juice in Orbit

Breakfast has escaped on a space station. Snip a floating ball of orange juice at the right point
in its wobble, serve the pieces before they merge again, and see who got shortchanged. There are
eight breakfasts, random orders without end, and a tour of duty on which the crew remember.

It's a canvas game written in Stet. Stet's pages are experimental, and this one has only been tried
in Chromium.

    stet run --watch    # serves it at http://127.0.0.1:8080, and needs Node 22.15 or later
    stet prove          # proves the claims
    stet test           # runs the tests, and needs Chromium
    stet test --scripts # also checks high contrast, and needs Python 3.10 or later
    stet release        # writes the site to site/dist

## How to play

| To | Mouse | Touch | Keys |
|-|-|-|-|
| Snip | Click the cabin | Tap it, or press Snip | Space |
| Lead the loop, from the third breakfast on | Point | Drag anywhere in the cabin | Arrows |
| Serve | Serve | Serve | S |

R starts over, N goes to the next breakfast, M switches the sound, and ? pauses and shows the help.
On a tour, R gives up and N goes to the next morning.

Stars go by whoever came off worst: three if nobody is more than 2 drops short, two for 5 and one
for 9. An empty cup earns none. The browser keeps your best score at each of the eight.

## Serving, and seconds

The total error counts every drop that's short, over or left over. No other way to pour the portions,
with at most one helping of seconds, has a smaller one. Emptying one cup to give another seconds isn't
a way to pour.

- With no spare portion, each cup gets one portion or none, and bigger cups get the bigger ones.
- With spare portions, one cup gets two, and the smallest are left over. Any two may share any cup,
  even if they overfill it, and the smaller is the seconds.
- The least error wins, even in the rare case that it costs a star. Between equal errors, whoever
  comes off worst is as little short as can be.
- The usual serving stands if it does as well as any. That matches the first portions by size, and
  gives the biggest spare one to whoever is most drops short. Between those equally short, it goes to
  whoever is owed more on a tour, and then to whoever stands furthest left.
- Other ties go by a line, with whoever is owed more in front, then the bigger cup, and then the left.
  The first in line gets the biggest drink that they can, then the next, and so on. Of two equal
  drinks, the one that's further forward has the seconds.
- Seconds are part of the drink, for the stars, the error, the face and the ledger.
- Every portion that's served goes, whole, into one cup or is left over, and each cup is flown just
  what its plate says.
- At most one cup gets a second portion, and only when no cup is empty.
- When there's a spare portion, the order in which the portions float makes no difference. So off a
  tour, the usual serving gives the bigger first portion to the left one of two equal cups.
- A saved tour's mornings stand as they were served, under whichever rules held then. The oldest had
  no seconds, and later ones always had the usual serving.

## A tour of duty

A tour is one morning after another, harder each time, until the crew mutiny.

| Astronaut | Imani | Kenji | Sofia | Lars | Priya | Comet |
|-|-|-|-|-|-|-|
| Daily ration | 30 | 24 | 36 | 32 | 18 | 10 |
| First morning | 1 | 1 | 1 | 3 | 6 | 9 |

- What each has drunk, plus what they're owed or less what they're ahead, always equals their
  rations for the mornings served. Leftovers count for nobody.
- Today's cup is the ration, plus what's owed or less what's ahead, but never under 5 drops. The
  name plates give that balance as of the morning's start, until the juice lands.
- With no spare portion, and in the usual serving, the bigger first portion of two equal cups goes to
  whoever is owed more, and then to whoever comes first in the table.
- A morning brings a snip for each cup. Yesterday's unspent snips carry over, with one more for three
  stars, but at most 3 in all.
- The loop can be led, and spins on every fourth morning. The fans and the fizz rise evenly from
  those of Half and half, until on morning 15 they match Fans on full and Extra fizzy. The juice's
  course differs by morning and by tour, and a reload doesn't change it.
- There are no second tries. Give up pauses and asks first, and the second click of a double click
  doesn't count as a yes. It's offered on a morning's result too, but not during a pour. N and the
  Tour button do nothing until the juice lands.
- A morning with no star ends the tour, as giving up does. The score is the mornings that earned a
  star, with their stars breaking ties. The best is saved at every Serve, and the menu keeps back
  the new morning and the new best until the juice lands.
- The closing card lists everyone who has had a ration, or the first three if nothing was served.
  It isn't kept, so after leaving a tour that has ended, even during its last pour, Tour starts a
  new one.
- Leaving or reloading never undoes a snip, a merge or a serving, and no morning counts twice. Tour
  resumes with the juice and the loop as they were at the last snip or merge.
- A tour is played in one tab at a time. When another tab moves it on, a tab that's in the middle of
  a morning goes back to the breakfast that a visit opens with, and Tour picks it up again.
- A saved tour that can't be read, or that these rules rule out, is dropped. The best tour and the
  breakfasts' scores are kept.

## Where the brief was silent

- The loop is clipped in place for two breakfasts, so those are all timing. After that it can be
  led, since several pieces would seldom come back through a fixed loop without merging.
- A snip cuts every blob that's in the loop. One that cuts nothing is free, and so is one that would
  shave off less than half a drop. The loop takes half a second to open again.
- A blob that sticks out past the end of the loop isn't cut, even with the thread across most of it.
- Every press cuts the juice as it was when the press began. Once the loop can be led, a finger may
  be tapping or dragging, so it holds the game still for up to 0.4 seconds, until it lifts or
  moves. It only snips if it lifts in that time.
- For half a second after a click or a tap closes the help, or declines giving up, no click or tap
  snaps the loop, or presses Serve, Start over, Give up, Next, Try again, New tour or the menu. That
  includes one that begins in that time and ends later. Keys, and leading the loop, work at once.
- For half a second after a click or a tap opens a breakfast or a morning, no click or tap snaps the
  loop or presses Serve, in the same way. So doubling it never costs a snip or serves the juice. That
  goes for Start over and Try again too, and for Tour in the middle of its morning.
- The two pieces of a cut can't merge with each other for 1.2 seconds, while they come apart.
  That still holds if one of them is cut again, or merges with a third.
- When a lone blob is cut into pieces of at least 10 drops, they're clear of each other at 1.2
  seconds and don't merge within 2, even at a wall or in a corner. Pieces that fall behind get the
  cut's push again, and glide apart. The others just drift.
- The first snip of a visit sounds like any other, unless the sound is off. The exception is a first
  touch that snips as the finger lands, since a browser allows no sound until it lifts.
- The player chooses when to serve, at any time after the first cut.
- Every button answers a tap, once, while another finger is on the cabin. A finger that moves more
  than 15 pixels is swiping, and presses nothing but Snip.
- When the juice lands, the page scrolls to show the result, the faces and the plates, even if that
  leaves the buttons off a short phone's screen. The button that leads on still has the focus.
- With forced colors, an earned star is solid and an unearned one is hollow. Spent scissors are faint.
- The menu's stars and their total change when the juice lands. The score is saved as it's served,
  so someone who leaves or reloads during the pour keeps it, and sees it at once.

## Limits

- A browser that's killed can lose its last minute or so of saves.
- A swipe that starts on Snip snips.
- After a graphics reset, it takes a reload to bring the walls back.
- In the smallest windows, a long result spills over the cabin, and the plates are cramped.
- The letter keys need a Latin layout.
- On a phone that's scrolled down, a tap on plain words brings the page back to the cabin. So the
  second tap of a double tap can snip, or press another button.
- A tab that's still open on an older build can change or drop a tour.

## The rules, and how they're kept

The proofs cover calls that return, and have three gaps in common. What's in the gaps is only tested.

- **Shapes.** No claim checks the floating-point geometry, so "measured", "found" and "overlap" below
  mean whatever that code answers.
- **Setting out the cabin.** The claims say which loop a breakfast or a morning should have, but not
  that the cabin is given that loop.
- **Rebuilding a tour.** A tour is saved as a logbook of what was served each morning, and the ledger,
  the snips and the score are worked out from that. Each rule is proved for the drinks and the unspent
  snips that it's given. It isn't proved that those are the ones that the player saw.

The claims about the game itself are in site/src/rules/.

| Proved | Only tested |
|-|-|
| Juice is in whole drops, and no snip, merge or passing of time changes the total. A breakfast starts as one blob, with just what the cups hold. | That a blob's outline has the area of its drops. |
| A snip gives each side of a blob in the loop its share by measured area, to the nearest drop, and leaves the other blobs' drops alone. Splitting a blob leaves each piece on the side that its share came from. The cuts that are worked out for the meter and the dotted lines are the ones that a snip makes. | Measuring the areas, finding which blobs are in the loop, and the meter's figures on the page. |
| Snapping the loop costs one snip if it makes more portions, and otherwise none. It works whenever there's a snip left and the loop is open, and leaves the loop shut. The count never goes below zero, and waiting never adds to it. | That the loop opens again after half a second. |
| As time passes, a blob's drops only change by a merge, which adds up two blobs whose outlines overlap. Any two that are found to meet are merged. | That overlapping outlines are always found. Drifting, rebounding from the walls, and that smaller pieces wobble faster. |
| A split starts a timer of 1.2 seconds, during which its two pieces can't merge. Another split or a merge hands the timer on, and a wall doesn't shorten it. | That the rest of the code leaves those timers alone. That the pieces glide clear, and stay clear for 2 seconds. |
| No other way to pour the portions has a smaller total error, or the same error with the worst off less short. That covers leaving any of them over, and any one helping of seconds with no cup empty. The error that's reported counts every drop that's short, over or left over. With no spare portion, nobody with a smaller cup gets more than someone with a bigger one. | That the page shows these figures. |
| There are seconds just when there's a spare portion. They're the smaller of the two in their cup, and no portion that's left over is bigger than one that's poured. The usual serving follows the rule above, and is the one that's served whenever it does as well as any. | How other ties are settled. That the order in which the portions float makes no difference. That the result says who had seconds, and fits in the cabin at four window sizes. |
| A pour serves just the portions that were in the cabin. Each goes whole to one cup or is left over, and each cup is flown just what its drink holds. That's two portions for whoever has seconds, none for an empty cup, and one for the rest. | The path of a flight, that both portions land together, and how full the cups look. |
| Stars follow the limits above. Recording a score keeps the better of it and the old one, by stars and then by error, and changes no other breakfast's. It never panics, whatever was saved. | Saving and loading. |
| A mystery order calls for a loop that can be led, and has at least a snip for each cup. | That it can be won. |
| On a tour, what each astronaut has drunk, plus what they're owed or less what they're ahead, equals their rations for the mornings served. Recording a morning adds just their own drink to what they've drunk. Unless the crew have mutinied, nobody is owed more than 9. | That the plates and the closing card show these figures. |
| A morning's crew, cups and snips follow the rules above, and every fourth calls for a spinning loop. With no spare portion, and in the usual serving, the bigger first portion of two equal cups goes to whoever is owed more, and then to whoever comes first. | The fans, the fizz and the course. |
| Recording a morning adds its stars to the score, and carries over snips by the rule above. It's a mutiny just if it has no star, and every morning with a star counts toward the score. Giving up changes neither the score nor the ledger. Of two tours' scores, the better is kept. | That the best is saved at every Serve, and that nothing gives a result away before the juice lands. |
| Entering a morning in the logbook leaves the earlier ones alone, and each counts once. A tour that has ended never resumes. One that does resume has its saved juice, loop and snips, with just as much juice as the cups hold, and no more snips than the morning brought. | That the page saves every snip, merge and serving, and that one tab can't undo another's. That a tour that was really played does resume, and that other impossible ones don't. That mornings from under earlier rules stand as they were served. |

The claims about the page are in app.stet, game.stet, stage.stet and art/. They rely on Stet's
experimental model of a page. They say which calls are made and with what, and stop short of the
pixels. "As it stands" means as last painted, and nothing allows for a screen that shows it late.

| Proved | Only tested |
|-|-|
| Time passes in the cabin only during a frame, and that same frame then paints the cabin or the pour. Leading the loop doesn't move it between frames. | That the canvas is never a frame behind, and that a frame notices a merge, so that it's saved. |
| A press that reaches the game snips the cabin as it stands, whenever the loop is open and a snip is left, however many portions are afloat. It cuts nothing after serving or giving up, or while a new cabin is marked as not yet painted. | That the game carries on with the pieces of that snip. That every new cabin gets that mark, and its first frame clears it. That each click, tap and key reaches the game when it should, with the juice as it was when the press began. |
| Start over sets out no new juice on a tour. | That N and the Tour button don't skip or restart a morning. |
| Each blob afloat is traced from the outline that's cut, and the number written on it is its drops. A dotted line is drawn on just the blobs that a press would cut, along the cut's own line. | That the pixels show those outlines, lines and the loop, for loops that lean either way, move or spin. That the painted digits read as that number. That the picture fits windows of several sizes. |
| The page only pours the cabin as it stands, into the cups of the breakfast that's being played. It only records a breakfast's score with the stars and the error of a pour that it has just made, and under the breakfast whose cups those were. | That Serve does pour, and does record the score at once, and that the menu keeps it back until the juice lands. |
| When the served crew are drawn, each face goes by that astronaut's own drink. | Which face a drink gets, and that the pixels show its mouth. |

These are only tested too, with touch and forced colors emulated in Chromium: the half second after a
dialog or an opening, taps by a second finger, that the result lands on the screen, and how stars,
scissors and the menu look in high contrast.

A simulated player, who knows the exact shares, wins three stars at each of the eight breakfasts, at
a sample of mystery orders that includes the largest and the liveliest, and at a sample of a tour's
mornings that includes the most juice in the wildest air. No test checks the glints or the eyes, and
the sound is only tested as far as the tones that a snip asks the speaker for.

Some rules are checked at run time. Saved scores are refused if their stars are out of range. A
tour's logbook is replayed against the rules each time that it's read or served, and each save
checks that no other tab has changed it. A browser has no lock for that, so it can miss a save that
another tab made within a few milliseconds. If the browser's storage is full, a tour goes on until
the page is reloaded, and then goes back to its last save.

## The code

In site/src/, rules/ has the physics and the scoring, with no vars or views, and art/ paints the
canvas. game.stet has the state, duty.stet saves tours, and steering.stet, presses.stet and
commands.stet have the input. app.stet puts the views together. test/ has the script that checks
high contrast, which Stet's test tabs can't turn on.

The page uses Stet's look, icons, dialog, tooltips and shortcuts. It leaves out extra/data_table,
since each result is a name plate under its astronaut, and the closing card has a sentence for each,
with nothing to sort or filter. It leaves out toasts, since the hint has to stay in view.

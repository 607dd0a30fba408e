# Juice in Orbit

Juice in Orbit is a browser game of timing and fair shares. Breakfast has escaped on a space
station, and a ball of orange juice is wobbling through a loop of thread. You snap the loop shut to
cut the juice into portions that match the crew's cups, serve them before they merge again, and see
who got shortchanged. There are eight breakfasts, mystery orders without end, and a tour of duty on
which the crew remember every drop.

The game is written in Stet and draws on a canvas. Stet's pages are experimental, and this one has
only been tried in Chromium.

## Serve your first breakfast

You need Stet, and Node 22.15 or later. Run this in the project's folder:

```sh
stet run --watch
```

1. Open http://127.0.0.1:8080. The first breakfast is Half and half, where Imani and Kenji each want
   60 drops.
2. Watch the juice drift into the loop. The two figures above it say how a snip would divide it.
3. After about seven seconds they near 60 and 60. Press Space to snip, and then S to serve.

If you snipped at 60 and 60, it's "A perfect pour!" and you earn three stars. If you were a moment
early, at 64 and 56, you earn two, and the card says:

```
Nearly fair
Kenji was shortchanged by 4 drops.
Total error: 8 drops
```

These are the other commands that you'll want:

```sh
stet prove           # Proves the claims.
stet test            # Runs the tests, which need Chromium and take several minutes.
stet test --scripts  # Also checks high contrast, which needs Python 3.10 or later.
stet release         # Writes the site to site/dist.
```

## The controls

| To | Mouse | Touch | Keys |
|-|-|-|-|
| Snip | Click the cabin | Tap it, or press Snip | Space |
| Lead the loop, from the third breakfast on | Point | Drag anywhere in the cabin | Arrows |
| Serve | Serve | Serve | S |

R starts over, N goes to the next breakfast, M switches the sound, and ? pauses and shows the help.
On a tour, R gives up and N goes to the next morning.

## What is proved, and what is only tested

Each of these says what's proved, and then names the jobs around it that are only tested.

- **Juice.** A breakfast starts with just what the cups hold, and no snip, merge or passing of time
  changes the total. That an outline has the area of its drops is only tested.
- **Snips.** A snip gives each side its share by measured area, to the nearest drop, and makes just
  the cuts that were worked out for the meter and the dotted lines. It costs one snip if it makes
  more portions, and otherwise none. Measuring the areas, finding the blobs in the loop and opening
  the loop again are only tested.
- **Merges.** Between snips, a blob's drops only change when it merges with one that it overlaps.
  Any two that are found to meet are merged, and a cut's pieces can't while its timer of 1.2 seconds
  runs. Finding overlaps, drifting, rebounding, wobbling and gliding clear are only tested, and so is
  that nothing else touches those timers.
- **Serving.** No way to pour has a smaller error, or the same error with the worst off less short.
  Each portion goes whole to one cup or is left over, and each cup is flown just its drink. There are
  seconds just when there's a spare portion, and the usual serving follows its rule and stands when
  it does as well. Other ties, and when the order afloat matters, are only tested.
- **Stars.** They follow their limits, and a worse try never replaces a better score. Saving and
  loading the scores are only tested.
- **Tours.** The ledger adds up, and nobody is owed more than 9 unless the crew have mutinied. The
  crew, the cups, the snips, the mutiny and the score follow the rules, for the drinks and unspent
  snips that they're given. That those are the ones that the player saw is only tested, as are the
  fans, the fizz and the course.
- **Saved tours.** Each morning counts once, and a tour that has ended never resumes. One that does
  resume has its saved juice, loop and snips, with no extra juice, and no more snips than its morning
  brought. It's only tested that every move is saved, that a real tour does resume, that one tab
  can't undo another's moves, and that old saves stand as they were served.
- **The page.** Time passes only in a frame, which then paints the game. Each blob is traced from the
  outline that's cut, with its drops written on it. While the loop is open and a snip is left, a
  press that reaches the game in play cuts the cabin as last painted. A breakfast's score is only
  recorded as a pour has just earned it, Start over sets out no juice on a tour, and each face goes
  by its own drink. It's only tested that each press reaches the game, that the game goes on with the
  pieces, that a new cabin isn't cut before it's painted, and that Serve pours and saves.

The proofs cover calls that return. None checks the floating-point geometry, or that the cabin gets
the loop that its breakfast calls for. Those about the page rely on Stet's experimental model of one,
stop short of the pixels, and don't allow for a screen that shows a frame late.

So all that the page shows is only tested, and so are the half second and taps by a second finger.
Touch and forced colors are emulated in Chromium. A simulated player, who knows the exact shares,
wins three stars at all eight breakfasts, and at samples of mystery orders and mornings that include
the most juice and the wildest air. The sound is tested only as far as the tones that a snip asks
for, and no test checks the glints or the eyes.

Three things are checked as the game runs. Saved scores are refused if their stars are out of range,
a saved tour is replayed against the rules each time that it's read or served, and each save of a
tour checks that no other tab has changed it.

## The rules

[SPEC.md](SPEC.md) is the owner's brief, and these rules fill it out.

### The loop and the juice

- A breakfast starts as one blob, with just what the cups hold. A mystery order has a snip for each
  cup.
- The loop is clipped in place for the first two breakfasts, and can be led at all the others.
- A snip cuts every blob that's in the loop. A blob that sticks out past the end of the loop isn't
  cut, even with the thread across most of it.
- A snip that cuts nothing is free, and so is one that would shave off less than half a drop. The
  loop takes half a second to open again.
- The two pieces of a cut can't merge with each other for 1.2 seconds. That still holds if one of
  them is cut again, or merges with a third.
- When a lone blob is cut into pieces of at least 10 drops, they're clear of each other at 1.2
  seconds and don't merge within 2, even at a wall or in a corner. Pieces that fall behind get the
  cut's push again, and glide apart. The others just drift.

### Serving

- The player chooses when to serve, at any time after the first cut.
- Every portion goes, whole, into one cup or is left over, and each cup is flown just what its plate
  says.
- With no spare portion, each cup gets one portion or none, and bigger cups get the bigger ones.
- With spare portions, just one cup gets two, and the smallest are left over. Any two may share any
  cup, even if they overfill it, and the smaller is the seconds. Seconds never leave a cup empty.
- Seconds are part of the drink, for the stars, the error, the face and the ledger.
- The total error counts every drop that's short, over or left over. Of all the ways to pour that
  these rules allow, the one with the least error wins, even in the rare case that it costs a star.
  Between equal errors, whoever comes off worst is as little short as can be.

### Ties in serving

- The *usual serving* stands if it does as well as any. It matches the first portions by size, and
  gives the biggest spare one to whoever is most drops short.
- In the usual serving, and with no spare portion, a tie goes to whoever is owed more on a tour, and
  then to whoever stands further left. That settles which of two equal cups gets the bigger first
  portion, and which of two who are equally short gets the seconds.
- The one exception is off a tour with no spare portion, where the order in which the portions float
  decides between equal cups. With a spare portion, that order never makes a difference.
- Other ties go by a line, with whoever is owed more in front, then the bigger cup, and then the left.
  The first in line gets the biggest drink that they can, then the next, and so on. Of two equal
  drinks, the one that's further forward has the seconds.

### Stars and scores

- Stars go by whoever came off worst. There are three if nobody is more than 2 drops short, two for 5
  and one for 9. An empty cup earns none.
- The browser keeps your best score at each of the eight breakfasts, by stars and then by error, and
  your best tour. Both are saved at Serve, so someone who leaves or reloads during the pour keeps
  them, and sees them at once.
- Otherwise the menu keeps back the new stars, their total, and a tour's new morning and best, until
  the juice lands.

### A tour of duty

A tour is one morning after another, harder each time, until the crew mutiny. They stand in this
order, from left to right.

| Astronaut | Imani | Kenji | Sofia | Lars | Priya | Comet |
|-|-|-|-|-|-|-|
| Daily ration | 30 | 24 | 36 | 32 | 18 | 10 |
| First morning | 1 | 1 | 1 | 3 | 6 | 9 |

- What each has drunk, plus what they're owed or less what they're ahead, always equals their
  rations for the mornings served. Leftovers count for nobody.
- Today's cup is the ration, plus what's owed or less what's ahead, but never under 5 drops. The
  name plates give that balance as of the morning's start, until the juice lands.
- A morning brings a snip for each cup. Yesterday's unspent snips carry over, with one more for three
  stars, but at most 3 in all.
- The loop can be led, and spins on every fourth morning. The fans and the fizz rise evenly from
  those of Half and half, until on morning 15 they match Fans on full and Extra fizzy. The juice's
  course differs by morning and by tour, and a reload doesn't change it.
- There are no second tries. N and the Tour button do nothing until the juice lands.
- Give up pauses and asks first, and the second click of a double click doesn't count as a yes. It's
  offered on a morning's result too, but not during a pour.
- A morning with no star ends the tour, as giving up does. The score is the mornings that earned a
  star, with their stars breaking ties.
- The closing card lists everyone who has had a ration, or the first three if nothing was served.
  It isn't kept, so after leaving a tour that has ended, even during its last pour, Tour starts a
  new one.

### Saved tours

- Leaving or reloading never undoes a snip, a merge or a serving, and no morning counts twice. Tour
  resumes with the juice and the loop as they were at the last snip or merge.
- A tour is played in one tab at a time. When another tab moves it on, a tab that's in the middle of
  a morning goes back to the breakfast that a visit opens with, and Tour picks it up again.
- A saved tour that can't be read, or that these rules rule out, is dropped. The best tour and the
  breakfasts' scores are kept.
- Saved mornings stand as they were served, under whichever rules held then. The oldest saves had no
  seconds, and later ones always had the usual serving.

### Clicks, taps and keys

- Every press cuts the juice as it was when the press began. Once the loop can be led, a finger may
  be tapping or dragging, so it holds the game still for up to 0.4 seconds, until it lifts or
  moves. It only snips if it lifts in that time.
- Every button answers a tap, once, while another finger is on the cabin. A finger that moves more
  than 15 pixels is swiping, and presses nothing but Snip.
- For *the half second* after a click or a tap does something in the table below, further clicks and
  taps are ignored as it says, even if they end later. So a double click never costs a snip or serves
  the juice. Keys, and leading the loop, work at once.

| After a click or a tap | No click or tap |
|-|-|
| opens a breakfast or a morning, which includes Start over, Try again, and Tour in the middle of its morning | snaps the loop or presses Serve |
| closes the help, or declines giving up | snaps the loop, or presses Serve, Start over, Give up, Next, Try again, New tour or the menu |

### Screen and sound

- When the juice lands, the page scrolls to show the result, the faces and the plates, even if that
  leaves the buttons off a short phone's screen. The button that leads on still has the focus.
- With forced colors, an earned star is solid and an unearned one is hollow. Spent scissors are faint.
- The first snip of a visit sounds like any other, unless the sound is off. The exception is a first
  touch that snips as the finger lands, since a browser allows no sound until it lifts.

## Limits

- A browser that's killed can lose its last minute or so of saves.
- If the browser's storage is full, a tour goes on until the page is reloaded, and then goes back to
  its last save.
- A browser has no lock on its storage, so a tab can miss a save that another made within a few
  milliseconds.
- A tab that's still open on an older build can change or drop a tour.
- A swipe that starts on Snip snips.
- On a phone that's scrolled down, a tap on plain words brings the page back to the cabin. So the
  second tap of a double tap can snip, or press another button.
- After a graphics reset, it takes a reload to bring the walls back.
- In the smallest windows, a long result spills over the cabin, and the plates are cramped.
- The letter keys need a Latin layout.

## The code

The code is in site/src/, where app.stet puts the views together.

- rules/ has the physics, the serving and the tours, with no vars or views, and most of the claims.
  The page's claims are in app.stet, game.stet, stage.stet and art/, which paints the canvas.
- game.stet has the state and saves the scores, and duty.stet saves the tour.
- commands.stet has the shortcuts, steering.stet leads the loop, and snipping.stet has the Snip
  button. presses.stet has every other button, half_second.stet holds back double clicks, and
  dialogs.stet opens and closes both dialogs.
- A .tests file is named for the file or the subject that it tests. The tests share what's in
  helpers.tests, gestures.tests, twins.tests, digits.tests and rules/fixtures.tests.

The script in test/ checks high contrast, which Stet's test tabs can't turn on.

The page uses Stet's look, icons, dialog, tooltips and shortcuts. It leaves out extra/data_table,
since each result is a name plate under its astronaut, and the closing card has a sentence for each,
with nothing to sort or filter. It leaves out toasts, since the hint has to stay in view.

# Juice in Orbit

Breakfast has escaped on a space station. Snip a floating ball of orange juice at the right point
in its wobble, serve the pieces before they merge again, and see who got shortchanged. There are
eight breakfasts, and then random orders without end.

It's a canvas game written in Stet. Stet's pages are experimental, and this one has only been tried
in Chromium.

    stet run --watch    # serves it at http://127.0.0.1:8080, and needs Node 22.15 or later
    stet prove          # proves the claims
    stet test           # runs the tests, and needs Chromium
    stet release        # writes the site to site/dist

## How to play

| To | Mouse | Touch | Keys |
|-|-|-|-|
| Snip | Click the cabin | Tap it, or press Snip | Space |
| Lead the loop, from the third breakfast on | Point | Drag anywhere in the cabin | Arrows |
| Serve | Serve | Serve | S |

R starts over, N goes to the next breakfast, M switches the sound, and ? pauses and shows the help.

Stars go by whoever came off worst: three if nobody is more than 2 drops short, two for 5 and one
for 9. An empty cup earns none. The browser keeps your best score at each of the eight.

## Where the brief was silent

- The loop is clipped in place for two breakfasts, so those are all timing. After that it can be
  led, since several pieces would seldom come back through a fixed loop without merging.
- A snip cuts every blob that's in the loop. One that cuts nothing is free, and so is one that would
  shave off less than half a drop. The loop takes half a second to open again.
- The two pieces of a cut can't merge with each other for 1.2 seconds, while they come apart.
- The player chooses when to serve, at any time after the first cut.
- A cup gets at most one portion. The total error counts every drop that's short, over or left over.

## The rules, and how they're kept

The claims are in site/src/rules/, and cover calls that return.

| Proved | Only tested |
|-|-|
| Juice is in whole drops, and no snip, merge or passing of time changes the total. That total is just what the cups hold, and serving loses none of it. | That a blob's area on the screen shows its drops. |
| A snip gives each side of a blob in the loop its share by measured area, to the nearest drop, and leaves the other blobs' drops alone. | Measuring the areas, finding which blobs are in the loop, and that the outline that's cut is the one last painted. One test counts the canvas's pixels on each side. |
| A press that makes more portions costs exactly one snip, and no other press costs any. The count never goes below zero, and waiting never adds to it. | That the loop opens again. |
| After each step of time, no two blobs that were found to meet are left unmerged. | Finding that they meet, rebounding from the walls, and that smaller pieces wobble faster. |
| No other way to match the portions to the cups has a smaller total error, and the error that's reported is that match's. Nobody with a smaller cup gets more than someone with a bigger one. | That each portion flies to the right cup, and that the page shows these figures. |
| Stars follow the limits above, and recording a score never lowers the stars at any breakfast. | Saving and loading the scores. |

A simulated player also wins three stars at each of the eight breakfasts. It isn't tried on random
orders. Page tests cover the mouse, touch and keys. No test reads the numbers painted on the blobs,
or checks the faces, the glints or how the game sounds.

## The code

In site/src/, rules/ has the physics and the scoring, with no vars or views, and art/ paints the
canvas. game.stet has the state, and steering.stet and commands.stet have the input. app.stet puts
the views together.

The page uses Stet's look, icons, dialog, tooltips and shortcuts. It leaves out extra/data_table,
since each result is a name plate under its astronaut and not a row of a table, and toasts, since
the hint has to stay in view.

# Shadow of a Tumbling Moon

A tiny moon passes in front of a star, and its shadow sweeps across the ground. Station a few
telescopes in its way, and recover its outline from how long each one loses the light.

1. **Drag the telescopes** along the road, and watch the pass. Each blink becomes a line on your chart.
2. **Come back each night.** The moon turns by a known angle, and the chart turns with it.
3. **Draw the outline,** from dot to dot or freehand, and say whether it has a notch, a waist or a companion.
4. **Reveal the moon.** Its true shadow sweeps in and lands on your drawing.

There are 200 moons, of which the later ones allow fewer telescopes, and 100 far moons. Your work is
saved in the browser, and `?moon=12` is the same moon for everyone. It takes a mouse, a finger or
the keyboard.

The page is written in Stet, whose pages are experimental. It has only been tried in Chromium.

    stet run --watch          # serves it locally
    stet test --scripts       # the page tests need Chromium
    stet prove
    slow/plant_mistakes.py    # checks that the checks notice mistakes, in about 15 minutes
    stet release              # writes the site to site/dist

## Undo

Undo takes back the last step on this moon, and puts the work just as it was. Redo goes forward
again, until there's a new step. Their buttons and keys work while stationing and while drawing,
and what they leave is saved like any other work.

- **A step** is a drag or a tap of a telescope, with all that it pushed, or an arrow key's move of
  one. So is each point, stroke, closed loop or Clear, and each tick or untick. A held arrow makes a
  step each time that it repeats. A press that changes nothing isn't a step, and leaves Redo alone.
- **Neither does anything** while a telescope is being dragged or a pass is playing.
- **The latest 1,000 steps last** until a pass is watched, the moon is revealed, the page is
  reloaded, another moon is opened or another tab changes this one. So Undo never reaches back past
  a pass or the reveal.
- **These must always hold.** Undo followed by Redo leaves the moon's work exactly as it was, and
  neither ever changes another moon's work.

## Stray presses

- **A press that begins during a pass, or within half a second after its end, changes no work,**
  whatever lies under it, however many there are and however late it's let go. That goes for the
  mouse, a finger, Enter and Space. The arrows, P, C and Undo's keys needn't wait.
- It's the same whether the pass ran out, was skipped, or gave its result at once for less motion.
  The reveal counts as a pass, and so does Replay.
- **The same holds for half a second after a press closes the atlas or Help,** whether it's on Close,
  on a moon, outside the dialog or on Escape.
- Such presses don't lengthen the half second, and a later one works as usual.
- "Skip ahead" still skips at once, and the other buttons that change no work don't wait either. A
  double click on "Watch the pass" doesn't skip the pass that it began.
- **This must always hold.** No such press spends a night, reveals a moon or changes the work.

## What's inside a drawing

- **A place is inside a loop unless the line's clockwise and counterclockwise turns round it cancel
  out.** So going round again the same way leaves no hole, and a figure of eight counts both halves.
  Separate loops that overlap leave no hole either. Moons that are already revealed are judged by
  this rule too.
- **The limit:** going round and then all the way back still cancels, and leaves nothing inside.
- **These must always hold.** What's shaded as the drawing is what's judged. A drawing with no loop
  that overlaps itself is judged by the plain inside of its loops.

## Far moons

Moons 201 to 300 have 3 telescopes and 5 nights, and the same features, drawing and stars as the
rest. They're open from the start, in their own section of the atlas, and every verdict from moon 8
to 200 offers them. Moons 1 to 200 have exact tracks and clear skies.

- **The track is in doubt.** The shadow passes a whole number of kilometers north or south of the
  predicted track, up to the night's margin. That starts at 16 km, and halves after each night with
  a blink. Each line is charted where it really crossed the moon, and one that's off the chart is
  only logged.
- **Cloud is forecast.** Each night has two banks that don't overlap. A bank's ends are 8 to 14 km
  apart, and it has a 40%, 60% or 80% chance of closing for the whole pass. A telescope under a
  closed bank, or at either end of it, is "Clouded out". That's neither a blink nor a miss, and the
  night is still spent.
- **It's fair.** The weather depends only on the moon and the night, and the error only on those and
  the margin. Neither is given away before the pass. Whatever the margins, each feature can be
  crossed on some night from outside both banks. Joining the dots without moving a telescope reaches
  88% on a third of the far moons at most.

## The rules that it keeps

The proofs cover the rules in site/src/rules, and don't rule out a panic or a call that never ends.
Three things are only tested, for every rule below: turning a press into a move, what the page shows
and plays, and saving the work and reading it back.

**Every blink comes from the same hidden outline.** It's proved that every report on a moon comes
from that moon's one outline, turned by the known angle, and seen from where the telescope stood,
allowing for the track's error. Each time in a report is proved to be when an edge of that outline
passed, to the millisecond. The arithmetic of a turn, and placing the lines on the chart, are only
tested.

**A moon never changes once it's published,** since a save or a link keeps only its number. That's
tested on all 300, natively and as JavaScript, against site/src/rules/published.txt. It has each
moon's name, telescopes, nights, turn and features, and a fingerprint of every corner. A far moon
has a second fingerprint, of its banks, which of them close, and its errors at every margin.

**Disappearances and returns pair up exactly.** It's proved that a line crosses an outline an even
number of times, that each crossing is in just one blink, and that the star never vanishes again
before it has returned. It's also proved that at each millisecond of the recording, the star is dark
if the shadow covers the telescope, and not otherwise.

**A miss is recorded.** It's proved that every telescope that isn't clouded out reports every night.
It reports a miss if each body passes wholly to its north or its south, and not otherwise.

**Cloud is never mistaken for evidence.** It's proved that a telescope is clouded out if it's under
a closed bank, ends included, and not otherwise. It then has no report, whatever the moon and the
track.

**The forecast is true, and gives nothing away.** It's proved that each night of a far moon has the
two banks that were forecast, that they don't overlap, and that no other cloud comes. It's proved
that the margin starts at 16 km, that it halves after each night with a blink and no other, and that
the shadow passes within it. It's also proved that the forecast is worked out without looking at the
night's error or at which banks will close. The odds are only tested: over the 100 far moons, each
percentage comes true to within 10 points, and the error favors neither side.

**The far moons are fair.** It's proved that a night's cloud depends only on the moon and the night,
and the track's error only on those and the margin. Moons 1 to 200 are proved to have neither. A far
moon's weather is checked each time that it's made, and replaced if it could hide a feature. That
check is only tested. So are these, on all 100:

- However the margin shrinks, there's a night when a telescope outside both banks can get a blink
  over each waist or companion, and one that ends on each notch's wall.
- Joining the dots in order without moving a telescope reaches 88% on a third at most. It does on
  20, and on 93 for a player who spreads out and keeps clear of the banks.

**Every feature is wider than the closest telescope spacing.** It's proved that neighboring
telescopes are at least 4 km apart, and that no moon is made without passing these checks. A mark is
the spot that the reveal rings.

- A circle over 4 km wide fits in each body, and at each feature's mark.
- The outline's corners are at most 1 km from one to the next.
- Corners are over 4 km apart if they're on different bodies, or eight or more edges apart on the
  same one. So a bump or a nick may be narrower if it's under about 2 km long, or 3 km if it tapers.
- A second body is marked as a companion, a single hollow over 4 km deep as a notch, and two on
  opposite sides as a waist. There's no other body, deep hollow or mark.
- A companion's mark is inside it, a waist's is at its neck, and a notch's is in it or within 3 km
  of its mouth.

The 4 km between corners and the count of bodies are proved. That the other checks measure what they
should is only tested. So are these, on all 300 moons: that the generator finishes, that a separate
way of finding hollows agrees, that each notch is over 4 km wide between its own walls, and that no
feature can slip between telescopes 4 km apart.

**The verdict is about the moon that was surveyed.** It's proved that a verdict comes with the reveal
and no sooner, and that it judges the player's drawing and ticks against that same moon. Each
feature is proved to count as right if the player and the moon's marks agree, and not otherwise.
It's proved that a loop's turns give its plain inside wherever they come to one turn at most. Turning
the drawing into loops, counting more turns than that, and working out the match and the stars, are
only tested. The match and the shading of scribbles are both compared with a separate count of turns.

**A stray press changes no work.** That's only tested. Each control in the panel and the log is
pressed by each device, and the picture by mouse and finger, through the half second that follows
each of a pass's three endings and four ways of closing a dialog. Other tests hold a press past the
half second.

**Nothing is taken back.** It's proved that no move changes which moon this is or a night that has
been watched, and that none changes anything after the reveal. That includes Undo and Redo, which
can't spend a night or reveal the moon either. Moving a telescope, watching, drawing, ticking and
revealing are each proved to change only their own part of the work. That a move does just one of
those, and the right one, is only tested.

**Undo and Redo are exact.** It's proved that Undo, straight after a change to the telescopes, the
drawing or the ticks, puts the work just as it was, and that Undo followed by Redo leaves it exactly
as it was. It's also proved that a move that changes nothing isn't a step, that a new step ends Redo,
and that there's nothing to undo after a pass or the reveal. Going back several steps is only
tested. So is ending the steps by a reload, another moon or another tab.

**One moon's work doesn't overwrite another's, and nor does one tab's.** It's proved that no move,
Undo and Redo included, changes another moon's work. It's also proved that a move is taken if the
moon's work is still what the player was looking at, and not otherwise. These are only tested:

- A tab that has missed another's work on its moon drops the move, catches up and says so.
- A moon's saved work that can't be read is set aside, and the atlas says so. The other moons are
  read as usual.

Saving can still lose work. If the browser's storage is full, the page says so, and a reload drops
what wasn't saved, even a night. If two tabs save at almost the same moment, one move may be lost
with no notice, even on another moon. That means within a few milliseconds in a new game, or about a
tenth of a second once most moons are finished.

**The pictures** are tested by reading back sample pixels, including that two moons look the same
until a telescope or the reveal tells them apart. slow/mistakes.txt has 67 mistakes, 36 of them in
the pictures, and a test or a proof catches each. No test reads what the lettering on the canvas
says, or looks at the countryside or the craters. The chimes' notes are tested, but not how they sound.

## What the brief left open

- The shadow moves east at 20 km a second.
- The moon turns counterclockwise in the plane of the sky, so its outline never changes.
- A moon has a notch, a waist or neither, and any of those may have a companion.
- A telescope that only grazes a corner may report a blink of no length.
- The match is the area in both the drawing and the moon, out of the area in either, rounded down.
  A loop that's left open counts as closed.
- A night can't be taken back, and each moon gets one answer.
- A stroke closes itself if it ends within 5 km of its start, and has been twice as far away. The
  drawing keys do nothing until it ends.
- Someone who asks for less motion gets each result at once, though Replay still plays.
- One of a night's banks always comes within 2 km of the predicted track, and neither reaches more
  than 30 km from it. The log says which of them closed.
- A bank's percentage goes beside the road. Where there's no room, as on a phone, it runs along the
  dial, level with its bank, so it never lies on the chart's paper or on a telescope's distance.
- Every telescope has a dark edge, so that it stands out against a closed bank.
- "Next moon" stays among the first 200, or among the far moons. A verdict offers the first far moon
  that hasn't been revealed.
- A link to a moon that doesn't exist opens the one that was last worked on, or moon 1, and says so.
- Until the reveal, the shadow is a blur that's the same for every moon. The craters are only for show.

## Limits

- On a phone on its side, a pass may play off the screen.
- A double click that closes a loop also starts a new line.

## The code

In site/src, rules/ has the rules and their claims, paint/ draws on the canvas, and views/ has the
markup. game.stet holds the state of play, hand.stet a gesture that's under way, and playback.stet a
pass that's playing. presses.stet has the rule on stray presses. It guards the stage and the panel,
so a control that changes work belongs in one of them.

It uses Stet's look, data table, tabs, dialog, toasts, shortcuts, icons and undo. It leaves out
extra/zoomable, since the chart has to stay level with the telescopes, and a drag on it already
aims or draws. It has no tooltips, since its hints are in plain sight.

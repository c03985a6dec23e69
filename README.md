# Shadow of a Tumbling Moon

This is a game about finding the shape of a moon that's too small to see. When a tiny moon passes in
front of a star, its shadow sweeps across the ground. You station a few telescopes in its way, and
recover its outline from how long each one loses the light. Astronomers really do chart small worlds
this way.

## Start it

The game is a web page, written in Stet. Run this, and open <http://127.0.0.1:8080/?moon=1>.

    stet run

You can play with a mouse, a finger or the keyboard, and Help lists the keys. Your work is saved in
the browser.

## Play a moon

Each night, you drag the telescopes along the road and watch the pass. A *blink* is the time for
which a telescope loses the star, and it becomes a thick line on your chart. The dots at its ends
are on the moon's edge. The moon turns between nights, so the new lines cross the old ones. After
the last night you draw the outline, tick the features that you think it has, and reveal it.

Try it on moon 1, which is called Pip.

1. Leave the telescopes where they are, and press **Watch the pass**. The log says that telescope B
   lost the star from 1.467 s to 2.823 s, which is 27.1 km of moon.
2. Watch the other four nights. **Skip ahead** cuts a pass short.
3. Draw a diamond. The chart's outermost ring is 30 km from its middle. Click on that ring at the
   left, the top, the right, the bottom and the left again, which closes the loop.
4. Tick **Notch**, and press **Reveal the moon**. Its true shadow sweeps in and lands on your
   drawing.
5. The verdict is "A passing resemblance", with a match of 55% if your clicks were right on the
   ring. It has one star, for the right ticks.

To do better on the **Next moon**, spread the telescopes out, and draw from dot to dot or freehand.

## The rules

### The moons

- There are 300 moons, and the atlas or a link such as `?moon=12` opens one. Moons 1 to 200 have
  exact tracks and clear skies, and the later ones allow fewer telescopes. Moons 201 to 300 are the
  far moons, which have the extra rules below.
- **A moon is the same for everyone, and never changes once it's published,** since a save or a link
  keeps only its number.
- A moon has a notch, a waist or neither, and it may also have a companion. A notch is a single
  hollow over 4 km deep, a waist is two on opposite sides, and a companion is a second body. There's
  no other body or deep hollow.
- Each feature has one mark, which the reveal rings, and there's no other mark. A companion's is
  inside it, a waist's is at its neck, and a notch's is in it or within 3 km of its mouth.
- **Every feature is wider than the closest spacing of the telescopes, which is 4 km.** A circle
  over 4 km wide fits in each body and at each mark. The outline's corners are at most 1 km from one
  to the next. They're over 4 km apart if they're on different bodies, or eight or more edges apart
  on the same one. So a bump or a nick may be narrower if it's under about 2 km long, or 3 km if it
  tapers.
- A link to a moon that doesn't exist opens the one that was last worked on, or moon 1, and says so.

### A night

- **Every blink comes from the same hidden outline.** The moon turns counterclockwise by a known
  angle each night, in the plane of the sky, and the chart turns with it. The shadow moves east at
  20 km a second.
- **Disappearances and returns pair up exactly.** A telescope that only grazes a corner may report a
  blink of no length.
- **A telescope that misses the shadow records that.**
- Until the reveal, the shadow is a blur that's the same for every moon. The craters are only for
  show.
- Someone who asks for less motion gets each result at once, though Replay still plays.

### The drawing and the verdict

- A stroke closes itself if it ends within 5 km of its start, and has been twice as far away. The
  drawing keys do nothing until it ends. A loop that's left open counts as closed.
- A place is inside a loop unless the line's clockwise and counterclockwise turns round it cancel
  out. So a loop that doesn't overlap itself has its plain inside, going round again the same way
  leaves no hole, and a figure of eight counts both halves. Separate loops that overlap leave no
  hole either. **What's shaded is what's judged.**
- The match is the area in both the drawing and the moon, out of the area in either, rounded down.
- There are three stars to earn. One is for being right about all three features, one is for a match
  of at least 88%, and one is for a match of at least 95%.
- **Nothing takes back a night, and nothing changes after the reveal,** so each moon gets one
  answer.
- "Next moon" stays among the first 200, or among the far moons. A verdict on moons 8 to 200 also
  offers the first far moon that hasn't been revealed.

### Far moons

The far moons have 3 telescopes and 5 nights, and the same features, drawing and stars as the rest.
They're open from the start, in their own section of the atlas.

- The shadow passes a whole number of kilometers north or south of the predicted track, up to the
  night's margin. That starts at 16 km, and halves after each night with a blink. Each line is
  charted where it really crossed the moon, and one that's off the chart is only logged.
- Each night has two banks of cloud that don't overlap, and no other cloud. A bank's ends are 8 to
  14 km apart. One bank always comes within 2 km of the predicted track, and neither reaches more
  than 30 km from it. Each has a 40%, 60% or 80% chance of closing for the whole pass, and the log
  says which did.
- **Cloud is never mistaken for evidence.** A telescope under a closed bank, or at either end of it,
  is "Clouded out". That's neither a blink nor a miss, and the night is still spent.
- **The forecast is true, and gives nothing away.** It has the margin and the banks, but not the
  track's error or which banks will close.
- **The far moons are fair.** The cloud depends only on the moon and the night, and the error only
  on those and the margin. Whatever the margins, each feature can be crossed on some night from
  outside both banks. Joining the dots without moving a telescope earns the star for 88% on a third
  of them at most.
- A bank's percentage goes beside the road. Where there's no room, as on a phone, it runs along the
  dial, level with its bank, so it never lies on the chart's paper or on a telescope's distance.
  Every telescope has a dark edge, so that it stands out against a closed bank.

### Undo and Redo

- **Undo takes back the last step and puts the work just as it was, and Redo reverses that
  exactly.** A new step ends Redo. Their buttons and keys work while stationing and while drawing,
  but not while a telescope is being dragged or a pass is playing. What they leave is saved like any
  other work.
- A step is a drag or a tap of a telescope, with all that it pushed, or an arrow key's move of one.
  So is each point, stroke, closed loop or Clear, and each tick or untick. A held arrow makes a step
  each time that it repeats. A press that changes nothing isn't a step, and leaves Redo alone.
- The latest 1,000 steps last until a pass is watched, the moon is revealed, the page is reloaded,
  another moon is opened or another tab changes this one.

### Stray presses

- **A stray press never spends a night, reveals a moon or changes the work.** A press by the mouse,
  a finger, Enter or Space is stray if it begins during a pass, or within half a second after a pass
  ends or a dialog closes. That's so whatever lies under it, and however late it's let go.
- The reveal and Replay count as passes. A pass may end by running out, by being skipped, or by
  giving its result at once for less motion. The dialogs are the atlas and Help, whether they're
  closed by Close, a moon, Escape or a press outside them.
- Stray presses don't lengthen the half second, however many there are, and a later press works as
  usual.
- The arrows, P, C and Undo's keys don't wait for the half second. Nor do "Skip ahead" and the other
  buttons that change no work, though a double click on "Watch the pass" doesn't skip the pass that
  it began.

### Saved work

- **No move, not even Undo or Redo, changes another moon's work or overwrites another tab's.** A tab
  that has missed another's work on its moon drops the move, catches up and says so.
- A moon's saved work that can't be read is set aside, and the atlas says so. The other moons are
  read as usual.

## Limits

- The game has only been tried in Chromium, and Stet's pages are experimental.
- On a phone on its side, a pass may play off the screen.
- A double click that closes a loop also starts a new line.
- Going round a loop and then all the way back cancels out, and leaves nothing inside.
- If the browser's storage is full, the page says so, and a reload drops what wasn't saved, even a
  night.
- If two tabs save at almost the same moment, one move may be lost with no notice, even on another
  moon. That means within a few milliseconds in a new game, or about a tenth of a second once most
  moons are finished.

## What's proved, and what's only tested

A proof covers every input, and a test covers only those that it tries. The proofs are about the
code in site/src/rules, and don't rule out a panic or a call that never ends. **For every rule,
three things are only tested:** turning a press into a move, what the page shows and plays, and
saving the work and reading it back.

| Rule | Proved | Only tested |
|-|-|-|
| A moon never changes | Nothing is proved. | All 300 moons and their weather match the facts and fingerprints in site/src/rules/published.txt, natively and as JavaScript. |
| Features are wide enough | Neighboring telescopes keep their spacing. The corners are far enough apart, and the count of bodies fits the marks. No moon is made without passing the other checks on its shape. | Those other checks measure what they should. On all 300 moons, the generator finishes, a separate search finds the same hollows, each notch is wide enough between its own walls, and no feature slips between telescopes. |
| One hidden outline | Every report comes from its moon's outline, turned by the known angle and seen from where the telescope stood, allowing for the track's error. Each time in it is when an edge passed, to the millisecond. | The arithmetic of a turn is right, and so is each line's place on the chart. |
| Blinks pair up | A line crosses an outline an even number of times, each crossing is in just one blink, and blinks never overlap. At each millisecond, the star is dark just when the shadow covers the telescope. | |
| Misses are recorded | Every telescope that isn't clouded out reports every night. It reports a miss just when each body passes wholly to its north or its south. | |
| Cloud isn't evidence | A telescope is clouded out just when it's under a closed bank. It then has no report, whatever the moon and the track. | |
| The forecast is true | A far moon's night has just the two separate banks that were forecast. The margin follows its rule, and the shadow passes within it. The forecast doesn't depend on the night's error or on which banks will close. | Over the 100 far moons, each percentage comes true to within 10 points, and the error favors neither side. |
| The far moons are fair | A night's cloud and its error depend only on what the rule names, and moons 1 to 200 have neither. A far moon's weather is checked each time that it's made, and replaced if it could hide a feature. | That check is right: on all 100, a telescope can get a blink over each waist or companion, and one that ends on each notch's wall. Joining the dots in order reaches 88% on 20 of them without moving a telescope, and on 93 for a player who spreads out and avoids the banks. |
| The verdict | It comes with the reveal and no sooner, and judges the drawing and the ticks against the moon that was surveyed. A feature counts as right just when the player and the marks agree. | The drawing is turned into loops, and the match and the stars are worked out, as the rules say. |
| What's inside a drawing | A loop has its plain inside wherever its turns come to one at most. | With more turns than that, the match and the shading of scribbles agree with a separate count. |
| Nothing is taken back | No move changes which moon this is, a night that has been watched, or anything after the reveal. Undo and Redo can't spend a night or reveal the moon. Moving a telescope, watching, drawing, ticking and revealing each change only their own part of the work. | A move does just one of those things, and the right one. |
| Undo and Redo | Undo straight after a step restores the work, and Redo straight after Undo does too. A move that changes nothing isn't a step, a new step ends Redo, and nothing is left to undo after a pass or the reveal. | Undo goes back several steps, up to its limit. A reload, another moon or another tab ends the steps. |
| Stray presses | Nothing is proved. | Each device presses each control in the panel and the log, and the mouse and a finger press the picture, through the half second after each way of ending a pass or closing a dialog. Other presses are held past it. |
| Saved work | No move changes another moon's work. A move is taken just when the moon's work is still what the player was looking at. | A tab catches up with another's work, and work that can't be read is set aside. |
| Pictures and sound | Nothing is proved. | Sample pixels are right, and two moons look the same until a telescope or the reveal tells them apart. The chimes have the right notes. |

No test reads what the lettering on the canvas says, looks at the countryside or the craters, or
listens to the chimes.

## Work on it

    stet run --watch          # serves the page, and rebuilds it as you edit
    stet test --scripts       # runs the tests, of which the page's need Chromium
    stet prove                # proves the claims
    slow/plant_mistakes.py    # checks that each of 67 planted mistakes is caught, in 20 minutes
    stet release              # writes the site to site/dist

In site/src, rules/ has the rules and their claims, paint/ draws on the canvas, and views/ has the
markup. game.stet holds the state of play, hand.stet a gesture that's under way, and playback.stet a
pass that's playing. presses.stet has the rule on stray presses. It guards the stage and the panel,
so a control that changes work belongs in one of them.

The tests of x.stet are beside it in x.tests, and undo.tests has all of Undo and Redo on the page.
Their shared helpers are in player.tests, known_moons.tests, rules/shapes.tests and
rules/stand_ins.tests. Those keep their own colors, pixel arithmetic and slow models, so that one
slip can't change both the code and its check.

The page uses Stet's look, data table, tabs, dialog, toasts, shortcuts, icons and undo. It leaves
out extra/zoomable, since the chart has to stay level with the telescopes, and a drag on it already
aims or draws. It has no tooltips, since its hints are in plain sight.

# Shadow of a Tumbling Moon

A tiny moon passes in front of a star, and its shadow sweeps across the ground. Station a few
telescopes in its way, and recover its outline from how long each one loses the light.

1. **Drag the telescopes** along the road, and watch the pass. Each blink becomes a line on your chart.
2. **Come back each night.** The moon turns by a known angle, and the chart turns with it.
3. **Draw the outline,** from dot to dot or freehand, and say whether it has a notch, a waist or a companion.
4. **Reveal the moon.** Its true shadow sweeps in and lands on your drawing.

There are 200 moons, and later ones allow fewer telescopes. Your work is saved in the browser, and
`?moon=12` is the same moon for everyone. It takes a mouse, a finger or the keyboard.

The page is written in Stet, whose pages are experimental. It has only been tried in Chromium.

    stet run --watch    # serves it locally
    stet test           # the page tests need Chromium
    stet prove
    stet release        # writes the site to site/dist

## The rules that it keeps

The proofs cover calls that return. They don't rule out a panic, and they say nothing of what's drawn.

**Every blink comes from the same hidden outline.** It's proved that each report in a survey is an
observation of that survey's one outline, turned by the known angle, from where the telescope stood.
It's also proved that each time in a report is that of an edge which crosses the telescope's line,
rounded to the millisecond. Turning an outline, and turning its lines back onto the chart, are only tested.

**Disappearances and returns pair up exactly.** It's proved that a line crosses an outline an even
number of times, that each crossing is in just one blink, and that the star never vanishes again
before it has returned. That the star is dark just while the shadow covers the telescope is only tested.

**A miss is recorded.** It's proved that every telescope reports every night, and that it reports a
miss just when each body passes wholly to one side of it.

**Every feature is wider than the closest telescope spacing.** It's proved that neighboring
telescopes are at least 4 km apart. The generator checks every shape that it makes, and it's proved
that no moon exists without passing: a circle over 4 km wide has to fit in each feature, and no two
corners on opposite sides of a neck, a crack or a gap may be within 4 km. The measuring is only
tested. So are these, on all 200 moons: that the generator finishes, that each moon has the features
that it's said to have and no others, and that none can slip between telescopes 4 km apart.

It's also proved that a drawing and its calls can't be changed after the reveal, and that writing
one moon's page in the notebook keeps the others. The score, the drawing tools, the log, the
pictures and the browser's storage are only tested. The chimes' notes are tested, but not how they sound.

## What the brief left open

- The shadow moves east at 20 km a second, the predicted track is exact, and no night is cloudy.
- The moon turns counterclockwise in the plane of the sky, so its outline never changes.
- A moon has a notch, a waist or neither, and any of those may have a companion.
- A telescope that only grazes a corner may report a blink of no length.
- The match is the area in both the drawing and the moon, out of the area in either, rounded down.
  A loop that's left open counts as closed.
- A night can't be taken back, and each moon gets one answer.
- Until the reveal, the shadow is a blur that's the same for every moon. The craters are only for show.

## The code

In site/src, rules/ has the rules and their claims, paint/ draws on the canvas, and views/ has the
markup. game.stet holds the state of play, hand.stet a gesture that's under way, and playback.stet a
pass that's playing.

It uses Stet's look, data table, tabs, dialog, toasts, shortcuts, icons and undo. It leaves out
extra/zoomable, since the chart has to stay level with the telescopes, and a drag on it already
aims or draws. It has no tooltips, since its hints are in plain sight.

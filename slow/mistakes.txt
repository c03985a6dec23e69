# Each mistake has a title, its file in site/src, the command that has to notice it, and the change.

Every drawing is judged against the first moon
rules/fieldwork.stet
stet prove site/src/rules/fieldwork.stet
-   judge(moon_numbered(@number)
+   judge(moon_numbered(1)

Every survey is of the first moon
rules/fieldwork.stet
stet prove site/src/rules/fieldwork.stet
-   moon = moon_numbered(number)
+   moon = moon_numbered(1)

Drawing takes back the nights
rules/fieldwork.stet
stet prove site/src/rules/fieldwork.stet
- { @sketch = sketch }
+ { @sketch = sketch; @watched.clear() }

A call wipes the other calls
rules/fieldwork.stet
stet prove site/src/rules/fieldwork.stet
- @called.retain(other => other != feature)
+ @called.clear()

Handing in changes the first night
rules/fieldwork.stet
stet prove site/src/rules/fieldwork.stet
- { @is_handed_in = true }
+ { @is_handed_in = true; @watched[0] = @lineup }

A telescope can't be moved
rules/fieldwork.stet
stet prove site/src/rules/fieldwork.stet
-     @lineup = @lineup.moved(telescope, station)
+     _ = @lineup.moved(telescope, station)

The last night is never offered
rules/fieldwork.stet
stet prove site/src/rules/fieldwork.stet
- if @watched.size < Expedition.to(@number).nights { return
+ if @watched.size + 1 < Expedition.to(@number).nights { return

Telescopes spring back when one is moved away
rules/lineup.stet
stet prove site/src/rules/lineup.stet
- if is_clear { station }
+ if is_clear and station > 0 { station }

A moon can be started again
rules/notebook.stet
stet prove site/src/rules/notebook.stet
- // A section's moons that have a page, and the first three that don't, in order.
+ pub fn Notebook.start_again(edit self) { @pages.clear() }

Waists are squeezed a little differently
rules/catalog.stet
stet test site/src/rules/published.tests
- 0.55 + 0.15 *
+ 0.57 + 0.13 *

Moon 7 loses a telescope
rules/expedition.stet
stet test site/src/rules/published.tests
- 4..=7
+ 4..=6

A narrow body is kept
rules/moon.stet
stet test site/src/rules/moon.tests
- body.width_at(center) > closest_spacing
+ body.width_at(center) > 0

Two bites in one side make a waist
rules/hollow.stet
stet test site/src/rules/moon.tests
- other_span.y >= 0
+ other_span.y == 0

A blink is drawn before it begins
paint/chords.stet
stet test site/src/paint/chords.tests
- if blink.vanished > until_ms { break }
+ if blink.vanished > 9999 { break }

A blink is drawn to its end while still dark
paint/chords.stet
stet test site/src/paint/chords.tests
- min(blink.returned, until_ms)
+ blink.returned

Tonight's lines are drawn whole from the start
paint/scene.stet
stet test site/src/paint/chords.tests
- { pass.clock_ms() } else { recording_ms }
+ { max(pass.clock_ms(), recording_ms) } else { recording_ms }

Tonight's lines don't travel with the shadow
paint/scene.stet
stet test site/src/paint/chords.tests
- middle = if is_latest { @shadow_middle(layout) } else { layout.chart_middle() }
+ middle = layout.chart_middle()

The light curve is upside down
views/log.stet
stet test site/src/views/log.tests
- if shows { 0 } else { 1 }
+ if shows { 1 } else { 0 }

A feature's ring isn't turned with the moon
paint/landmarks.stet
stet test site/src/views/result.tests
- layout.offset_of(mark.center.turned(degrees))
+ layout.offset_of(mark.center)

A feature's ring is twice as wide
paint/landmarks.stet
stet test site/src/views/result.tests
- layout.pixels(width / 2)
+ layout.pixels(width)

The thin line runs ahead of the clock
paint/chords.stet
stet test site/src/paint/chords.tests
- max(place_at(until_ms), -reach)
+ -reach

A miss leaves no line
paint/chords.stet
stet test site/src/paint/chords.tests
- if newest >= reach { return }
+ if newest >= reach or report.is_miss() { return }

Only the first blink is drawn
paint/chords.stet
stet test site/src/paint/chords.tests
- for blink in report.blinks {
+ for blink in report.blinks[..min(1, report.blinks.size)] {

A return has no dot
paint/chords.stet
stet test site/src/paint/chords.tests
- for x in [from, to] {
+ for x in [from, to][..1] {

Earlier nights aren't drawn
paint/scene.stet
stet test site/src/paint/chords.tests
- for night in 0..@survey.nights.size {
+ for night in max(0, @survey.nights.size - 1)..@survey.nights.size {

Earlier nights are wiped during a pass
paint/scene.stet
stet test site/src/paint/chords.tests
- until_ms = if is_latest and @pass
+ until_ms = if @pass

Earlier nights lie at tonight's angle
paint/scene.stet
stet test site/src/paint/chords.tests
- F64(@survey.angle_on(night))
+ F64(@survey.angle_on(@survey.nights.size - 1))

The features are ringed before the reveal
paint/scene.stet
stet test site/src/paint/scene.tests
- faded(pen, @sunlight(), () => paint_landmarks
+ faded(pen, 1.0, () => paint_landmarks

A pass shows the true shadow
paint/scene.stet
stet test site/src/paint/scene.tests
- if @is_revealed { @paint_moon
+ if @is_revealed or @pass is not none { @paint_moon

The companion isn't painted
paint/portrait.stet
stet test site/src/paint/scene.tests
- for ring in outline.rings {
+ for ring in outline.rings[..1] {

The drawing isn't laid over the moon
paint/scene.stet
stet test site/src/paint/scene.tests
- faded(pen, @sunlight(), () => paint_tracing
+ faded(pen, 0.0, () => paint_tracing

The measured edges are mirrored after the reveal
paint/sketching.stet
stet test site/src/paint/scene.tests
- dot(pen, x, y, max(1.8
+ dot(pen, x, -y, max(1.8

The stars blink as on the first night
paint/scene.stet
stet test site/src/paint/chords.tests
- match pass.night.sightings[telescope]
+ match @survey.nights[0].sightings[telescope]

The aiming lines are mirrored
paint/scene.stet
stet test site/src/paint/scene.tests
- paint_sight_line(pen, layout, station, is_held)
+ paint_sight_line(pen, layout, -station, is_held)

A tag gives half the width
paint/landmarks.stet
stet test site/src/paint/landmarks.tests
- width_at(mark.center))}
+ width_at(mark.center) / 2)}

The atlas shows the moon upside down
views/atlas.stet
stet test site/src/views/atlas.tests
- {-corner.y}
+ {corner.y}

The atlas shows the first moon
views/atlas.stet
stet test site/src/views/atlas.tests
- survey_of(work.number, work.watched)
+ survey_of(1, work.watched[..0])

The pencil's tip isn't shown
paint/scene.stet
stet test site/src/paint/scene.tests
- if @pencil_tip is some(tip) {
+ if @pencil_tip is some(tip) and @is_revealed {

The scale rings are too small
paint/chart.stet
stet test site/src/paint/scene.tests
- circle(pen, 0.0, 0.0, layout.pixels(distance * km))
+ circle(pen, 0.0, 0.0, layout.pixels(distance * 900))

The dial doesn't turn
paint/scene.stet
stet test site/src/paint/scene.tests
- @angle(), () => paint_chart
+ 0.0, () => paint_chart

The shadow isn't painted
paint/scene.stet
stet test site/src/paint/scene.tests
- alpha = 0.85 *
+ alpha = 0.0 *

A far moon's lines are shifted the wrong way
rules/night.stet
stet prove site/src/rules/night.stet
- { :clear(observe(shadow, station - error)) }
+ { :clear(observe(shadow, station + error)) }

A far moon's margin halves after a miss
rules/night.stet
stet prove site/src/rules/night.stet
- and not report.is_miss()
+ and report.north_km < 99

A far moon's forecast lists only the banks that will close
rules/survey.stet
stet prove site/src/rules/survey.stet
- @sky.nights[@nights.size].banks }
+ @sky.nights[@nights.size].closed }

A far moon's banks close a little more often
rules/weather.stet
stet test site/src/rules/published.tests
- rng.below(100) < bank.chance
+ rng.below(100) <= bank.chance

A far moon's weather may hide a feature
rules/reach.stet
stet test site/src/rules/reach.tests
- if night >= kit.nights { return false }
+ if night >= kit.nights { return true }

A far moon's pass shows the next night's margin
game.stet
stet test site/src/views/forecast.tests
- if playback.pass is some(pass) {
+ if playback.pass is some(pass) and @phase == :revealed {

A far moon's margin is painted half as wide
paint/forecast.stet
stet test site/src/paint/forecast.tests
- layout.station_y(-margin)
+ layout.station_y(-margin / 2)

A far moon's open banks are painted as closed
paint/scene.stet
stet test site/src/paint/forecast.tests
- night.closed.has(bank)
+ night.forecast.banks.has(bank)

A far moon's cloud looks like a blink
paint/scene.stet
stet test site/src/paint/forecast.tests
- :clouded_out => :clouded
+ :clouded_out => :blocked

A far moon's lines never shift
paint/scene.stet
stet test site/src/paint/chords.tests
- layout.station_y(pass.night.error)
+ layout.station_y(0 * pass.night.error)

A line runs through a ring's label
paint/chart.stet
stet test site/src/paint/scene.tests
- pen.clip(:evenodd)
+ pen.clip()

Undo can take back a night
rules/fieldwork.stet
stet prove site/src/rules/fieldwork.stet
- and other.watched == @watched
+ and other.watched.size <= @watched.size

Undo's steps outlast a pass
rules/steps.stet
stet prove site/src/rules/steps.stet
- else { @history.clear() }
+ else { @history.record(after) }

Undo is itself a step
game.stet
stet test site/src/undo.tests
- if move is not :restore(_)
+ if move is not :hand_in

Undo's buttons work during a drag
hand.stet
stet test site/src/undo.tests
- is_carrying = @gesture is some(:carrying(_, _))
+ is_carrying = @gesture is some(:sketching(_))

Undo's keys bring the pencil's with them while stationing
keys.stet
stet test site/src/hand.tests
- if game.can_draw { commands }
+ if game.can_place { commands }

A phone's percentages lie on the chart
paint/forecast.stet
stet test site/src/paint/forecast.tests
- if east < layout.chart_x() - layout.pixels(rim_radius) {
+ if east < layout.chart_x() + layout.pixels(rim_radius) {

A telescope has no edge against the cloud
paint/telescopes.stet
stet test site/src/paint/forecast.tests
- paint_parts(pen, ground, ground, edge)
+ paint_parts(pen, ground, ground, 0.0 * edge)

A stray press on the picture moves a telescope
views/stage.stet
stet test site/src/presses.tests --only double
- if presses.is_stray_at(event.time_stamp) { return }
+ if presses.is_stray_at(event.time_stamp + 501.0) { return }

A stray press isn't dropped after a skip
playback.stet
stet test site/src/presses.tests --only twice
- if @is_playing { end() }
+ if @is_playing { @pass = none }

A stray press isn't dropped with less motion
playback.stet
stet test site/src/presses.tests --only motion
-     presses.start_half_second()
+     skip()

A stray pointer counts if it's held
presses.stet
stet test site/src/presses.tests --only held
- click.detail > 0
+ click.detail > 9

A stray Space counts once it has repeated
presses.stet
stet test site/src/presses.tests --only however
- if event.repeat { return }
+ if event.repeat and event.shift { return }

A stray press can't skip a pass
presses.stet
stet test site/src/presses.tests --only device
- game.can_place or game.can_draw
+ game.phase != :revealed

Going round twice is judged as a hole
rules/inside.stet
stet test site/src/rules/inside.tests
- edges.turns_round(x) != 0
+ edges.turns_round(x) % 2 != 0

Going round twice is shaded as a hole
paint/sketching.stet
stet test site/src/views/drawing.tests --only shaded
- pen.fill(:nonzero)
+ pen.fill(:evenodd)

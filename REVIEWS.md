# Reviews

## 2027-01-08, at 80c2cf9

I played the built site in Chromium, by mouse, finger and keyboard, and found two bugs. Both break
this rule in README.md: "a press that begins during a pass, or within half a second of its end, only
skips".

### Bugs, worst first

**1. Pressing "Skip ahead" twice spends a night.**

- Input: open `?moon=8` and click "Watch the pass". While it plays, press Enter twice, 0.2 s apart.
- Right answer: night 2 waits for its telescopes, since the second press came within half a second
  of the pass's end.
- What it did: it watched night 2 from the old stations. Neither Undo nor a reload brings that night
  back, so one of the moon's four nights is gone.
- It does the same on a touch screen 390 px wide, with two taps 0.3 s apart, or quicker ones 30 px
  apart. It also does when the pass ends by itself, and Enter or Space comes 0.05 s and 0.3 s later.
  A true double click, a held Enter and a single late press are all safe.

**2. A late press on the last night's "Skip ahead" ticks a feature.**

- Input: open `?moon=250` at 1280 by 800, and skip through four nights. Watch the fifth, and click
  the middle of where "Skip ahead" was, 0.2 s after the pass ends.
- Right answer: nothing changes, as on the other nights.
- What it did: it ticked Waist, and saved that. The tick shows and can be undone, but a player who
  leaves it is told "Waist: It has none after all", and can't get the star for the calls.
- It does the same on moon 201, on moon 250 with a finger at 390 px, and on moon 8 at 768 px.

### For the owner to decide

README.md allows each of these, but they could hurt a player.

- **Should going round twice score nothing?** On moon 1, one stroke round the true outline gets 100%.
  Begin it 3 km outside and go round twice, and it gets 0%, since a stroke leaves a hole where it
  overlaps itself. The outline looks right, only its shading is missing, and there's no second try.
- **Should less motion have a guard against a second press?** No pass plays then, so two quick
  presses of Enter on "Watch the pass" spend two nights.
- **May two tabs lose a move without saying so?** When tabs on moons 8 and 9 save at once, one move
  is undone with no notice. In a new game, 5 ms apart was safe. Beside 298 finished moons, 100 ms
  apart lost a move 4 times in 6, and 300 ms was safe. One person could hardly do that by hand.

### What held

- All 300 moons, from random stations: 3,950 rows of the log agree with blinks that I worked out
  separately from the revealed outlines. So do the cloud, the margins, the calls and the matches.
- Undo and Redo: 880 random actions on moons 1, 8, 202 and 250 agree with a plain list of versions.
  They included passes, Clear, reloads and a second tab at work on another moon.
- A drag let go off the picture, arrows at the road's end, the Undo key with Help open, 11 odd links,
  and the banks' percentages on a phone, upright and on its side.
- Seven damaged saves were each kept. With a full store the page warns, and a reload then gives back
  the night that wasn't saved.
- With 300 finished moons (1.4 MB), the atlas opens in 2 s and a move takes 65 ms. A scribble of
  4,000 points is judged, though it slows to 6 frames a second without a GPU.

I didn't try another browser, a real phone, a screen reader or the sound. The owner has already
accepted shallow notches, narrow tips and losing a minute to a crash, so those aren't listed.

## 2027-01-08, at 7cad7b0

I played the released site in Chromium, and looked where the review above didn't. I found one small
bug. The code hasn't changed since that review, so its two bugs are still open.

### Bug

**A double click in the atlas changes the work on the moon that it opens.**

- Input: at 1280 by 800, open `?moon=2`, and drag A to 20 km N and E to 20 km S. Open `?moon=1`,
  click Atlas, and double-click the middle of Bramble's plate.
- Right answer: moon 2 opens as it was left, with B at 4 km N, as it does after one click. The player
  pressed a plate, and never the picture. The buttons that lie under the atlas do ignore that press.
- What it did: it moved B to 10 km N, and saved that. Undo takes it back, if the player notices
  before the next pass.
- On a moon that's being drawn, it adds a point. That took an outline of moon 2 that was left open
  from 99% to 96%. On moon 3's empty chart, the next stroke round the body then closed at the stray
  point and lost the rest, so it got 8% in place of 93%. Both show on the chart before the reveal.
- It happens with the presses 0.05 to 0.3 s apart, and by a double tap at 360, 390 and 768 px. A
  double click on the Close button of Help or the atlas also moves a telescope, at 1920 by 1080.

### For the owner to decide

- **Should a pass bring the picture into view?** On a phone on its side (844 by 390), scroll just far
  enough to reach "Watch the pass" on moon 201, and tap it. The panel says "Watch the stars go out",
  but none of the picture is on the screen, and that night has no Replay. On moon 8, 16% of it is. The
  reveal is out of sight too, and only 15% in sight on a short upright screen (375 by 553).
- **Should a double click close a loop just once?** Its second click starts a new line at that dot,
  so a companion that's drawn next is joined to the body. That cost up to a point on moons 3, 4 and 7.

### What held

- The canvas: on all 300 moons, 6,762 painted dots lie within 21 m of the painted moon's edge, and the
  reveal's tags name the published features. Tracing the true outline got 99% on each of 30 moons.
- On 50 far moons at 11 sizes from 320 px up, no bank's percentage lies on the paper or on other
  lettering. At 280 px, a few labels overlap.
- The chimes, as the notes that were started: one for each edge in the log on three moons, and none
  under cloud, with the sound off or after a skip.
- Of 1,010 arrow presses, exactly the latest 1,000 can be undone, and then redone. Undo's keys work
  with Caps Lock, and with Russian and German layouts. The arrows scroll Help, and P and C don't draw
  behind it.
- A double press on "Reveal the moon", its "Skip ahead", "Next moon" or "Try the far moons" changes
  nothing more, at five sizes. No double press in the atlas spent a night or revealed a moon.
- With storage blocked or full, the page warns, and keeps the game through a frozen tab, and through
  leaving and coming Back. A page that comes Back catches up with another tab's night.
- A right click or a dialog in the middle of a drag, a drag with the page's text selected, a window
  shrunk to 1 px and back, Share's link, and 180 changes of moon, with little growth in memory.

I didn't try another browser, a real phone or a screen reader, and I didn't listen to the sound.

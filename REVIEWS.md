# Reviews

## 2027-01-08, at 80c2cf9

I played the built site in Chromium, by mouse, finger and keyboard, and found two bugs. Both break
this rule in README.md: "a press that begins during a pass, or within half a second of its end, only
skips".

### Bugs, worst first

**1. Pressing "Skip ahead" twice spends a night.**

- Input: open `?moon=8` and click "Watch the pass". While it plays, press Enter twice, 0.2 s apart.
- Right answer: night 2 waits for its telescopes, since the second press came within half a second
  of the pass's end.
- What it did: it watched night 2 from the old stations. Neither Undo nor a reload brings that night
  back, so one of the moon's four nights is gone.
- It does the same on a touch screen 390 px wide, with two taps 0.3 s apart, or quicker ones 30 px
  apart. It also does when the pass ends by itself, and Enter or Space comes 0.05 s and 0.3 s later.
  A true double click, a held Enter and a single late press are all safe.

**2. A late press on the last night's "Skip ahead" ticks a feature.**

- Input: open `?moon=250` at 1280 by 800, and skip through four nights. Watch the fifth, and click
  the middle of where "Skip ahead" was, 0.2 s after the pass ends.
- Right answer: nothing changes, as on the other nights.
- What it did: it ticked Waist, and saved that. The tick shows and can be undone, but a player who
  leaves it is told "Waist: It has none after all", and can't get the star for the calls.
- It does the same on moon 201, on moon 250 with a finger at 390 px, and on moon 8 at 768 px.

### For the owner to decide

README.md allows each of these, but they could hurt a player.

- **Should going round twice score nothing?** On moon 1, one stroke round the true outline gets 100%.
  Begin it 3 km outside and go round twice, and it gets 0%, since a stroke leaves a hole where it
  overlaps itself. The outline looks right, only its shading is missing, and there's no second try.
- **Should less motion have a guard against a second press?** No pass plays then, so two quick
  presses of Enter on "Watch the pass" spend two nights.
- **May two tabs lose a move without saying so?** When tabs on moons 8 and 9 save at once, one move
  is undone with no notice. In a new game, 5 ms apart was safe. Beside 298 finished moons, 100 ms
  apart lost a move 4 times in 6, and 300 ms was safe. One person could hardly do that by hand.

### What held

- All 300 moons, from random stations: 3,950 rows of the log agree with blinks that I worked out
  separately from the revealed outlines. So do the cloud, the margins, the calls and the matches.
- Undo and Redo: 880 random actions on moons 1, 8, 202 and 250 agree with a plain list of versions.
  They included passes, Clear, reloads and a second tab at work on another moon.
- A drag let go off the picture, arrows at the road's end, the Undo key with Help open, 11 odd links,
  and the banks' percentages on a phone, upright and on its side.
- Seven damaged saves were each kept. With a full store the page warns, and a reload then gives back
  the night that wasn't saved.
- With 300 finished moons (1.4 MB), the atlas opens in 2 s and a move takes 65 ms. A scribble of
  4,000 points is judged, though it slows to 6 frames a second without a GPU.

I didn't try another browser, a real phone, a screen reader or the sound. The owner has already
accepted shallow notches, narrow tips and losing a minute to a crash, so those aren't listed.

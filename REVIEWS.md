# Reviews

## 2027-01-08, at 65e083a

One bug, which is rare and comes with a warning. None of SPEC.md's three rules broke.

**Tried,** in Chromium, on a simulated clock and on the real one: a change at 1.5, 1.999 and just over 2 seconds; double clicks; the keys with a button focused, and P with Caps Lock; answering after a pause, a hidden tab, a timeout and a 0.4-second freeze; slips on the last question and on checks; ten players with odd or very strong illusions; 1,000 answers; erasing from a second tab in mid-session; storage that's full, cleared, cut short or damaged twice; the results on a phone; and a demonstration in windows down to 320 by 256.

### Bug: after one refused save, a tab can stop saving, though the browser has room

**Input**
1. With the site's storage full, give a clockwise answer in tab A. It rightly says "Not saved".
2. Make room. Open tab B, and give a counterclockwise answer there, which is saved.
3. Go back to A, go on answering, and then reload.

**The right answer:** A's new answers are saved, beside B's. README.md says that each answer is saved as it's given unless the browser refuses, and the browser has just taken B's. Without B's answer, A does save again once there's room.

**What it did:** A saved nothing more, and went on saying "This browser refused your latest changes". It called counterclockwise "Not measured yet", though B's answer was saved. The reload lost every answer that A had taken since the refusal, including those given after there was room. That was seen both with `set_storage_full` and with Chromium's real quota.

### For the owner to decide

1. **A wrong key that opens the results can't be fixed,** as README.md says, though the first screen promises "Wrong key? Press the other within two seconds."
   - Miss the 5th question, slip on the 20th, and press the other key half a second later. All 16 answers are discarded for good.
   - The player with 8.1, 4.9, 3.3 and 1.1 slips on question 24, at the wait of 0 seconds. They get 7.4%/s and a half-life of 3.2 s, in place of 8.2 and 2.9.
2. **The lifetime can contradict the table, and still have a narrow range.** A steady player with 8.1, 0.1, 0.1 and 4.5 gets "Lifetime ≤ 2 s, likely 2 or less, until a tenth is left". The table gives −8.2%/s at 0 seconds and −4.4 at 8, which is over half. That follows the rules as written, since they compare only the curve's start with its measured speed. Should this be "Your answers don’t make a curve"?
3. **"Measuring will start a new tally" isn't so if the text is damaged while the page is open.** The first screen gives that warning, but still counts the old answers. The next answer saves them all again, so nothing is lost, and only the words are off.

### What's called proved

Each of these slips was planted in a scratch copy, and `stet prove` still passed:

- ↑ answers "shrinking".
- The page gives each answer and change to a copy of its session, so the question never closes.
- When a change is refused, the notebook puts back its earlier tally, which drops another tab's answers.
- The curve's half-life grows with the number of checks.
- Any likely candidates count as going the curve's way.
- A half-life is printed outside its range.

## 2027-01-08, a second review, at 9870cce

One new bug, which is rare and gives no warning. None of SPEC.md's three rules broke. The code hasn't changed since the review above, so its bug is still open.

**Tried,** on the released site in Chromium: a whole counterclockwise session on the real clock, by a player who reads the rings' pixels, where each saved drift and wait matched what was shown; "Hold the snake still" after it; the browser's Back button, in mid-session and after another tab's erasing; storage that's blocked outright; canceling and double-clicking an erase; the replay's slider by keyboard; where a second tap would land as the results open, in 12 sizes of window; turning a phone in mid-stare; forced colors; a processor slowed 20 times; 100 changes of screen, for leaks; and a graphics reset.

On the rules alone: 682 steady players with true fading curves, 672 with one slip each, and 4,600 who wobble, some for ten sessions. For the first two kinds, every range of speed and half-life had the true figure.

### Bug: after a graphics reset, still pictures vanish, and the page carries on as if they'd been seen

**Input:** make the browser lose its canvases and restore them, as it does when its graphics process restarts. To do that, start Chromium with `--enable-gpu --use-gl=angle --use-angle=swiftshader --ignore-gpu-blocklist --enable-gpu-rasterization`, and send the DevTools command `Browser.crashGpuProcess` at one of the moments below. In the first two, the canvas was restored in half a second, and no gap between frames reached 0.3 seconds.

**The right answer:** the picture comes back, or the session or demonstration stops and says why, as it does when the picture freezes. The player is told to keep looking at it, and picture.stet says that a blank wait "would store the illusion up", so an answer after one doesn't measure that wait.

| When | What it did |
|-|-|
| 1 second into an 8-second wait | The whole disc was gone for the other 7 seconds, above "Keep looking at the eye." There was no pause, and the answer was saved as an ordinary one at 8 seconds. |
| 1 second after the snake stops, in "See the illusion first" | The snake vanished, above "It has stopped. Keep looking." The ending still said "For the last 12 seconds, not one pixel changed." |
| On the results | The replay's "What was there" half vanished, and was still gone 20 seconds later. |
| On the first screen | The snake and radiator shrank to half their width, in a corner of their canvas. |

### For the owner to decide

All of these follow the rules as written. A player who wobbles by 1 has an error of up to 1%/s, either way, in each judgment. Each share is from 1,000 first clockwise sessions.

1. **"≤" and "≥" read as firm bounds, but can be false, and can contradict the range under them.** README.md doesn't mention them. Should they be left out when the range disagrees?
   - A steady player with 1.3%/s and a half-life of 10 seconds makes no slip, and gets "Half-life ≥ 20.0 s, likely 3.6 or more".
   - One with 4.1%/s and 2 seconds slips on the second question at the 2-second wait, and gets "Lifetime ≤ 2 s, likely 14 or less". The truth is 7.
   - Players who wobble can get "≥ 66 s" above "not pinned down".
2. **"The snake didn’t fool you" can be said when the answers don't show it.** A steady player with 1.5%/s and a half-life of 1 second slips on the second question at 0 seconds. They're told "Any illusion was too slow to measure", though the table puts that wait's drift only somewhere between −2.2 and +2.6%/s. Should this be "Too close to call"?
3. **An honest player with no illusion can be told that they saw one.** They pass every check. With a wobble of 1 they get a curve in 6% of sessions, and with 1.5 in 8%. That's more often than the guesser that README.md warns of, at one in 25.
4. **Speed's "likely" range often misses a faint illusion.** At 2.1%/s and a half-life of 3 seconds, it missed the true speed for 200 of 734 curves with a wobble of 1.5, and for 194 of 352 with a wobble of 3. README.md gives a rate only for the half-life, whose range had the truth 87% and 84% of the time.

# Reviews

## 2027-01-08, at 65e083a

One bug, which is rare and comes with a warning. None of SPEC.md's three rules broke.

**Tried,** in Chromium, on a simulated clock and on the real one: a change at 1.5, 1.999 and just over 2 seconds; double clicks; the keys with a button focused, and P with Caps Lock; answering after a pause, a hidden tab, a timeout and a 0.4-second freeze; slips on the last question and on checks; ten players with odd or very strong illusions; 1,000 answers; erasing from a second tab in mid-session; storage that's full, cleared, cut short or damaged twice; the results on a phone; and a demonstration in windows down to 320 by 256.

### Bug: after one refused save, a tab can stop saving, though the browser has room

**Input**
1. With the site's storage full, give a clockwise answer in tab A. It rightly says "Not saved".
2. Make room. Open tab B, and give a counterclockwise answer there, which is saved.
3. Go back to A, go on answering, and then reload.

**The right answer:** A's new answers are saved, beside B's. README.md says that each answer is saved as it's given unless the browser refuses, and the browser has just taken B's. Without B's answer, A does save again once there's room.

**What it did:** A saved nothing more, and went on saying "This browser refused your latest changes". It called counterclockwise "Not measured yet", though B's answer was saved. The reload lost every answer that A had taken since the refusal, including those given after there was room. That was seen both with `set_storage_full` and with Chromium's real quota.

### For the owner to decide

1. **A wrong key that opens the results can't be fixed,** as README.md says, though the first screen promises "Wrong key? Press the other within two seconds."
   - Miss the 5th question, slip on the 20th, and press the other key half a second later. All 16 answers are discarded for good.
   - The player with 8.1, 4.9, 3.3 and 1.1 slips on question 24, at the wait of 0 seconds. They get 7.4%/s and a half-life of 3.2 s, in place of 8.2 and 2.9.
2. **The lifetime can contradict the table, and still have a narrow range.** A steady player with 8.1, 0.1, 0.1 and 4.5 gets "Lifetime ≤ 2 s, likely 2 or less, until a tenth is left". The table gives −8.2%/s at 0 seconds and −4.4 at 8, which is over half. That follows the rules as written, since they compare only the curve's start with its measured speed. Should this be "Your answers don’t make a curve"?
3. **"Measuring will start a new tally" isn't so if the text is damaged while the page is open.** The first screen gives that warning, but still counts the old answers. The next answer saves them all again, so nothing is lost, and only the words are off.

### What's called proved

Each of these slips was planted in a scratch copy, and `stet prove` still passed:

- ↑ answers "shrinking".
- The page gives each answer and change to a copy of its session, so the question never closes.
- When a change is refused, the notebook puts back its earlier tally, which drops another tab's answers.
- The curve's half-life grows with the number of checks.
- Any likely candidates count as going the curve's way.
- A half-life is printed outside its range.

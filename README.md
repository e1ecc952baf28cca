# Hold the Snake Still

Stare at a turning spiral, and still things seem to swell or shrink afterward. This page measures the speed and the lifetime of that motion, by finding the real drift that cancels it.

It's written in Stet, whose pages are experimental. It has been tried only in Chromium, and only with simulated players.

    stet run --watch    # serves it at http://127.0.0.1:8080, with Node 22.15 or later
    stet test --scripts # needs Chromium
    stet prove
    stet release        # writes the site to site/dist

## Using it

- **See the illusion first** is one stare, after which the snake stops dead.
- **Measure** a direction of spin, which takes about six minutes. Look the snake in the eye. It stops, and after a wait of 0, 2, 4 or 8 seconds some rings drift for one second. At the question mark, press ↑ if they seemed to swell or ↓ if they seemed to shrink, or use the buttons. Wrong key? Press the other within two seconds. Escape or P pauses.
- **The results** have your fading curve, its speed, half-life and lifetime with a likely range for each, and a replay of what you saw.
- **Hold the snake still** is one more stare, after which the snake really moves against your curve. If the curve is right, it looks still.

In either demonstration, over 0.3 seconds without a frame, or a lost picture, stops it with "The picture froze", and a hidden tab with "You left the page". That goes for the 20-second stare and the 12 seconds after it. The first notice stays, and the screen may sleep, until you leave or press "Stare again", which starts the same demonstration from the beginning. One that has ended keeps its ending. Unlike a session, it goes on in a window that has only lost the focus.

A browser loses its pictures when its graphics restart. That pauses a session or breaks off a demonstration, with "The picture froze", and "Stare again" only gives the same notice until the browser can draw. Then every picture comes back, still ones too.

Each answer is saved in the browser as it's given, so you can leave a session and continue it. If the browser refuses, the page says "Not saved", and keeps the answers for as long as it's open. Later sessions add to the same tally, so erase it before a friend has a turn.

Once there's room, the next answer is saved with the refused ones, beside all that other tabs have saved, and "Not saved" goes. But if another tab changes a direction in which this one has refused changes, the saved tally stands. This tab drops its refused changes to that direction alone, as soon as it hears, and its new answers are added to the saved ones. Until it's reloaded, its first screen and results say "Another tab changed your clockwise answers, so this tab’s unsaved ones were dropped." If that leaves nothing unsaved, "Not saved" goes at once.

While the saved text can't be read, the first screen and the results warn "Your saved answers couldn’t be read. Measuring will start a new tally." Nothing is salvaged from it, and it's left untouched until a new answer is saved in its place. Then the warning goes, and the old text is kept under the storage key `notebook.unread`. A session has no such warning, so text that's damaged in the middle of one is set aside by its next answer or change. If the text is damaged while the page is open, the warning still promises a new tally. The page has the old answers, though, and saves them again with the next.

## How it measures

- Speeds are in percent of growth a second, which doesn't depend on the screen's size or distance.
- A session asks five times at each wait, in shuffled rounds, and up to three more times at a wait that has no speed yet. Each drift steps against the last answer at that wait.
- The canceling drift is midway between the closest "shrinking" below it and "swelling" above it, once answers that contradict each other have been set aside in pairs.
- A speed belongs to the start of the rings' one second. So if you judge the whole second, the first speed may read low, by about 15% at a half-life of 2 seconds.
- The curve is a least-squares exponential through the four speeds, and is a projection past 8 seconds. The lifetime is when a tenth of it is left.
- The half-life is fitted only from 0.5 to 20.0 seconds, so the truth may lie beyond either end.
- There's no curve if the speeds are tiny or erratic, or if the last is over a quarter faster than the first. Nor is there one unless it starts within a third of the speed at 0 seconds, above or below. Exactly a third is within, and they're compared before rounding. The table and the chart's dots stay.
- Nor is there a curve if a wait that's at least as long as its lifetime, in whole seconds as it's shown, has a speed that goes the same way as the one at 0 seconds and is over a third of it. Exactly a third is allowed. That's "Your answers don’t make a curve", and comes before the test of the likely candidates.
- Tiny speeds get "The snake didn’t fool you" only if both "Answers on each side" at 0 seconds are from −1.0 to +1.0% a second, inclusive. Otherwise they're "Too close to call", and leave room for a faint illusion or for none.
- Each answer has an arrow on the chart, beside its wait's dot. Answers that would cover each other share one arrow at their average, with their number. On a phone the chart is taller.
- It's a toy and not an instrument. Five answers a wait give a rough figure, and the page can't tell where you're looking.

A pause is the Pause button or key, a hidden tab, leaving the window, 8 seconds without an answer, over 0.3 seconds without a frame, or a lost picture. A reload starts afresh too. A fresh stare is 20 seconds, where the usual one between questions is 8.

### Changing an answer

- For 2 seconds after an answer, the opposite key or button changes it, once. Exactly 2 seconds is too late. That button stays enabled, but isn't highlighted. The same key again, or one that's being held down, does nothing and doesn't use up the change.
- The answer is saved as it's given, and the change as it's made. The results and the next drifts are then just as if you'd given the changed answer in the first place.
- The stare and the progress carry on as they were. The line under the disc says "Changed to swelling." or "Changed to shrinking." for 2 seconds.
- A check can be changed too, since nothing marks it. That can take back a first miss, or make a miss, and a second one discards the session.
- If the changed answer completes the session, the results open. The keys do nothing there, so **an answer that opens the results can't be changed.** That's a session's last answer, or its second miss.
- Any pause ends the 2 seconds, since nothing counts after one until there's been a fresh stare. So does leaving or reloading.
- If another tab has changed that direction's tally in the meantime, the answer stands, and the line doesn't say "Changed".

### Checks

- The 5th, 10th, 15th and 20th of a session's 24 questions are checks. After the 4-second wait, the rings drift at 25% a second: two swell and two shrink, in shuffled order. Nothing marks a check, and it's timed, paused and saved like any question. Answering against its drift is a miss.
- A check measures nothing, and isn't counted in "20 answers". The results say how many were right, over that direction's kept sessions, finished or not. Erasing a direction erases its checks.
- A session's second miss ends it, and discards its answers and checks, so its direction is as it was before the session began. Leaving or reloading doesn't forget a miss.
- That direction's results then open with a notice, until you leave them. Switching to the other direction's tab counts as leaving.
- A session is owed one check for every four answers, up to four, so one that was left unfinished before there were checks catches up first. If two tabs ask the same check, only the first reply counts. If another tab ends the session, a question that was left over from it is paused and replaced.
- **A lucky guesser can still pass.** Random keys get through the checks in 5 sessions of 16, and earn a curve in about one of 30.

### Ranges

**The ranges are a rough guide,** and not confidence intervals. For simulated players who wobble and slip, one session's range has the true half-life nearly nine times in ten.

These rates are from 1,500 simulated first sessions for each kind of player. A wobble is the largest error, either way, in each judgment.

- An honest player with no illusion, and a wobble of 1 to 3% a second, gets a curve in about one session of 14.
- Speed's range often misses a faint illusion. At 2.1% a second and a half-life of 3 seconds, it missed in about a quarter of curves with a wobble of 1.5% a second, and in half with 3.

The ranges are worked out like this:

- The candidates are all curves with a start from −25.0 to +25.0% a second and a half-life from 0.5 to 20.0 seconds, in steps of a tenth. One explains an answer if its speed at that wait, plus the drift, goes the way you said. A sum of exactly zero explains neither answer.
- A candidate is likely if it explains at most one fewer of the direction's answers than the best one does, and one more for each full 40 answers. Contradictory answers count too, and so do those from before there were checks.
- The ranges of Speed and Half-life run from the lowest likely candidate to the highest, stretched if need be to include the figure. Lifetime's follows from Half-life's. A range that reaches a limit of the candidates gives only its other end, and one that reaches both is "not pinned down". A speed has no sign, so its only limit is 25.0.
- The chart is shaded from the lowest likely candidate to the highest at each time, stretched to include the curve. Its axis makes room for the shading.
- If there would be a curve, but a likely candidate starts at zero or goes the other way, it's "Too close to call", and there's none. The table and the dots stay.

## The rules, and what's proved

The claims in app.stet cover every handler, action and task, including any that's added later. They rest on Stet's experimental model of a page.

Below, a *reply* is what you say to an ordinary question or to a check. A *tally* holds one direction's replies, and the *notebook*, which is what's saved, holds both tallies.

These are only tested, whatever the rule:
- What the screen shows, and which answer each key or button gives.
- That the page keeps one running session or demonstration, and passes each event on to it. Most of the proofs are about what a session or a demonstration does with the events that it's given.
- That the notebook keeps just what its tally has made of a check, or of a change after another tab has saved. What those may alter or discard is proved of the tally.

### The two directions are tallied separately

**Proved** (notebook, tally, app):
- A tally holds only answers and checks from its own direction. Recording an answer adds it to that tally, and no recording, changing or erasing touches the other one. No method of a notebook can change both. A tally that's taken from another tab replaces only that direction's.
- The page records an answer or a check only if a session has just counted it, with that session's spin. It erases a tally only after a yes to a question that names that direction.
- The page saves only through `record_reply`, `change_reply` and `erase_answers` in saving.stet, and makes a blank notebook only as the default for when none can be read.

**Checked at run time:** a saved notebook that has an answer or a check in the wrong tally isn't read.

**Only tested:** that those three short functions do nothing but record, change and erase, that a counted answer is saved and saved just once, that another tab's answers are kept, and that each button and screen has the right direction. So is the warning that a save has failed. If two tabs save within a few milliseconds, the browser can lose one of the changes, and a browser that crashes can lose its last minute of saves.

### A canceling speed is reported only when answers have fallen on both sides of it

**Proved** (bracket, tally, report, verdict, app):
- Any speed that's found lies strictly between a "shrinking" below it and a "swelling" above it, given after the same spin and the same wait. The page finds speeds only in that way, from all of one wait's answers.
- Answers that contradict a speed are set aside in pairs, and the speed that's found is in the middle of those that lose the fewest. There's no speed just when any speed would lose every "shrinking" or every "swelling".
- The text of a table's row has its own wait's speed and the answer on each side, or else "Not found yet". The text of the large "Speed" figure is the size of the speed at 0 seconds.
- There's no curve until all four waits have a speed, and the fit is given just those four. There's none if the speed at 8 seconds is over a quarter faster than at 0.
- Any curve that's found starts within a third of the speed at 0 seconds. That's checked on every fit, and one that misses is dropped.

**Only tested:** that the screen shows those texts, where the chart's dots go, the fit itself with its half-life and lifetime, that a good fit is given unaltered as the curve, that the chart, the replay and the snake use the curve that was found, and that the headline goes the same way as the "Speed" figure.

### Nobody is told that they had no illusion, or that it was gone, when the table says otherwise

**Proved** (verdict):
- The finding of no illusion is given only if both answers on each side at 0 seconds are from −1.0 to +1.0% a second.
- No curve is given if any wait that's at least as long as its lifetime has over a third of the first speed left, going the same way.

Both are checked on every finding, and one that misses is replaced. **Only tested:** that a finding which passes is kept, the words for each finding, and that the lifetime in the rule is the one on the screen.

### Any pause or hidden tab forces a fresh stare before the next answer counts

**Proved** (session, fresh_stare, timetable, picture, lab, app):
- For any order of frames, pauses and answers, an answer counts only after 20 seconds of staring since the last pause or gap between frames. Every method of a session, even a new one, can add staring only by the time between two close frames of the snake. Nor can one skip or shorten the wait or the rings, or change their question, short of a pause.
- The first stare and any after a pause last 20 seconds, the others 8, the wait its 0, 2, 4 or 8, and the rings 1. Each ends at the first frame after its time, so it can run up to 0.3 seconds over.
- An answer counts just when the question is open, is less than 8 seconds old, and has had a frame in the last 0.3 seconds. It closes the question, and has the wait that was timed and the drift that was shown. A check is timed in the same way, and keeps just its drift's direction. A frame pauses a session only after a gap, or at the 8-second limit.
- While the time counts as staring, the picture to paint is the snake, turning the session's way at one and a half turns a second, and by less than half a turn between frames, so it can't seem to go backward. While the rings are on show, they grow at the drift that's saved. Both proofs allow for rounding, and cover a session of up to a year.
- The page tells a session only times that it has read from the clock. Pausing always works, and a session that's started or resumed has no staring to its credit.

**Where that stops:** the proofs about a whole session's timing follow a list of events that's written by hand, so a new method of a session has to be added there for them to cover the length of a later stare, or the limits on answering and on changing an answer. No claim stops a new function in session.stet from making up a whole session, or a new one in lab.stet from putting back a copy from before a pause. A copy that's over 0.3 seconds old would pause at its next frame or answer.

**Only tested:** that the page pauses for the button, Escape, P, a hidden tab, leaving the window and a lost picture. Each of those, and slow frames, is tried in a later stare, the wait, the rings and the question.

### A demonstration ends only after an unbroken run, and says why if it's broken off

**Proved** (demo, app):
- A demonstration starts from nothing, is a stare for its first 20 seconds, and is over just when 32 have passed without its being broken off. Every method, even a new one, moves it on only by the time between two frames that are at most 0.3 seconds apart. The page tells it only times that it has read from the clock.
- Any longer gap breaks it off as frozen, and no other frame does. Once it's broken off or over, no method changes it, so it keeps its reason or its ending.

**Only tested:** that a hidden tab breaks it off, and the notice and its button. No claim stops a new function in demo.stet from making up a whole demonstration. The 12 seconds are timed from the stare's twentieth second, which a slow device can draw up to 0.3 seconds late.

### No answer counts, and no demonstration ends, on a picture that was lost

**Proved** (lab): once the page is told that the picture is lost, its session is paused or its demonstration isn't running. The two rules above say what follows from that.

**Only tested:** that the page is told, both at the loss and at each new start while the picture is missing. Those tests send the browser's events by hand. test/graphics_reset.mjs really crashes Chromium's graphics, to see the pictures of the first screen and the replay come back.

### Catching up on refused changes never undoes what another tab saved or erased

**Proved** (draft, app):
- When a tab takes in a newer saved notebook, each direction that has changed there becomes exactly what was saved. Any other keeps the tab's refused changes. A direction is marked for the notice just when refused changes to it are dropped.
- The page reads the saved notebook again before every save.

**Only tested:** that reading again takes in the newer notebook, that the save is made from it, that each new answer is saved while there's room, and the two warnings. Drawn runs of answers, erasures, refusals, reloads and another tab's changes are compared with a plain model.

### Answers that can't be read are never passed off as none

**Only tested:** that both screens which can say "Not measured yet" warn just while the text can't be read. That's tried with some twenty damaged texts, with another tab's saves, and with a save that fails.

### No speed, curve, range or next drift rests on a check, or on a discarded answer

**Proved** (session, tally, notebook, discarding, app):
- The reply to a check is never recorded as an answer, nor an answer as a check. A check adds no answer to a tally, and a discarded session leaves none in it.
- A tally finds its four speeds, its likely candidates and each ordinary question's drift from its answers, and from no check. The page finds likely candidates in no other way.

**Only tested:** that the curve rests on nothing but those four speeds, and that the page asks the question that the newest tally gives, and replaces one whose session another tab has ended. So is that the screen shows each direction's own findings.

### A session is discarded just when it has two misses, and takes no other session's answers

**Proved** (tally, discarding):
- Whatever is rolled and pressed, a session's checks are its 5th, 10th, 15th and 20th questions, with the 4-second wait and a drift of 25% a second. One that's owed a check always asks it next.
- A session is discarded just at its second miss, which leaves the whole tally as it was before the session began. For one that began before there were checks, or that two tabs share, just its own answers and checks go.
- No method of a tally, even a new one, takes anything from a finished session, and only recording a check or changing a reply can take anything from an unfinished one. Erasing replaces the whole tally.

**Checked at run time:** a saved notebook whose unfinished session has two misses isn't read.

**Only tested:** that two checks go each way, in shuffled order, that a miss outlasts a reload, that the page ends the session and shows the notice, and the line "Checks: 3 of 4 right".

### Every range includes the figure above it

**Proved** (range): each range that's worked out includes its figure, which is the measured first speed, the curve's half-life, or its lifetime in whole seconds.

**Checked at run time:** there's a curve only if all the likely candidates go its way. It's proved (verdict) that no curve skips that check, but the check itself is only tested.

**Only tested:** finding the likely candidates, which is compared with a slow model that puts every answer to every candidate. So are each range's width, the printing of it and of its figure, and the chart's shading.

### A changed answer is as if it had been given in the first place, and alters nothing else

**Proved** (changing, session, tally, notebook, app):
- A slip that's changed leaves the same notebook as the changed answer would have, and the session goes on, finishes or is discarded alike. That goes for checks too. It assumes that the slip didn't end the session, and that no other tab saved in between.
- Whatever other tabs have saved, a change adds no answer or check, and alters only its tally's last one. An answer keeps its wait and drift. The exception is a check that's changed to a second miss, which discards its own session.
- A session allows a change just when it's to the opposite answer, and comes less than 2 seconds after the first, with no pause or frozen picture since. The page can end that time early.
- A session allows one change at most, to the question that was answered, and its stare is left exactly as it was. The page makes only changes that a session has just allowed.

**Only tested:** that the page saves a change, starts it from the notebook that the slip was added to, and plans the next question afresh. So is that another tab's answer is never mistaken for yours, and that the page ends the 2 seconds early only if another tab has changed the tally. So are held keys, the buttons, and the line with its 2 seconds.

### The rest

It's proved that each ordinary question's drift moves against the last answer at its wait, until it reaches its limit of 25% a second. The order of the waits, and how many ordinary questions a session asks, are only tested.

The replay and everything that's painted are only tested. Those tests measure the motion and the direction of turning in the canvas's pixels, and read the chart against its own axes. The session's layout is tested in windows from 320 by 256 up. Keeping a phone's screen awake is tested against a fake of the browser's lock.

The arrows are tested with 1,000 answers, on a phone too. Speed is only measured by hand: with 1,000 answers the results opened in 0.2 seconds, a frame of the replay took 6 milliseconds, and an answer and its change took 20 to 30 together.

## The code

It's all in site/src.

| | |
|-|-|
| Rules | answer, bracket, staircase, tally, notebook, draft, session, curves, fit, verdict, candidates, range, demo |
| Proofs about sessions, which never run | fresh_stare, timetable, discarding, changing |
| What to show, as plain values | picture, plot, report |
| State | lab, saving, wake_lock |
| Views | app, home, stage, demo_stage, results, chart, replay, save_warning |
| Canvases | disc, radiator |

It uses Stet's look, icons, tabs, dialog, shortcuts and data table. Stet has no part for charts, so that's drawn by hand in SVG. It leaves out toasts, since a pause has to stay on the screen until the player is back.

# Hold the Snake Still

Stare at a turning spiral, and still things seem to swell or shrink afterward. This page measures how fast that motion is, and how long it lasts. It shows you rings that really drift a little, asks which way they seem to go, and adjusts the drift until it cancels your illusion.

It's a toy and not an instrument. Its figures are rough, and it can't tell where you're looking. It's written in Stet, whose pages are experimental, and it has been tried only in Chromium, with simulated players.

## Running it

You need Stet, and Node 22.15 or later. Run this, and open http://127.0.0.1:8080.

    stet run --watch

`stet test --scripts` runs the tests, which need Chromium. `stet prove` proves the claims, and `stet release` writes the site to site/dist.

## Measuring an illusion

1. Press **See the illusion first** to learn what you're looking for. You stare at the snake once, and then it stops dead.
2. Press **Measure clockwise** or **Measure counterclockwise**. A session takes about six minutes.
3. Look the snake in the eye. It stops, and after a wait some rings appear for a moment.
4. At the question mark, press ↑ if they seemed to swell or ↓ if they seemed to shrink, or use the buttons. If you press the wrong key, press the other at once. Escape or P pauses.
5. After the last question, the results show your fading curve and a replay of what you saw. They give the illusion's speed, half-life and lifetime, with a likely range for each.
6. Press **Hold the snake still** to try your curve out. After one more stare, the snake really moves against the curve. If the curve is right, it looks still.

Your answers are saved in the browser, so you can leave a session and continue it. Later sessions add to the same answers, so erase them before a friend has a turn.

For example, this command plays a whole session as a made-up player. Their illusion is a swelling of 8.1% a second as the snake stops, and of 4.9, 3.3 and 1.1 after 2, 4 and 8 seconds.

    stet eval site/src/report.tests 'var book = Notebook(); play_session(edit book, :clockwise, [81, 49, 33, 11]); figures_and_ranges(book.tally(:clockwise))'

The first line that it prints ends with the speed, the half-life and the lifetime that the page would show them:

    [("8.2%/s", "likely 7.1 to 9.6"), ("2.9 s", "likely 2.3 to 3.6"), ("10 s", "likely 8 to 12")]

## What's proved, and what's only tested

A proof covers every input, while a test tries only some. These things are proved, within the limits that the exact rules give:

- Clockwise and counterclockwise answers are tallied separately.
- A canceling speed is found only when answers have fallen on both sides of it.
- After a pause, no answer counts until there has been a fresh stare.
- A wrong key that's changed in time leaves the same answers as the right key would have.
- The easy questions that catch guessing are never counted as answers, and missing two discards only that session.
- A range includes the figure that it belongs to.
- Taking in another tab's save undoes nothing that it saved or erased.
- A demonstration ends only after an unbroken run.

What the screen shows is only tested, and so is which answer or direction each key and button gives. So are the curve's fit, the widths of the ranges, and that an answer reaches the browser's storage. Most of the proofs are about what a session or a demonstration does with the events that it's given. It's only tested that the page keeps one running, and passes it each event, such as a hidden tab.

The claims in app.stet cover every handler, action and task, including any that's added later. They rest on Stet's experimental model of a page.

## The exact rules

A rule here is only tested, unless it's marked as proved or as checked at run time. The names after "Proved" are the files that have the claims.

A *reply* is what you say to an ordinary question or to a check, and an *answer* is the first kind. A *tally* holds one direction's replies. The *notebook* holds both tallies, and is what's saved.

### Questions and speeds

Speeds are in percent of growth a second, which doesn't depend on the screen's size or distance. A session asks five times at each of the waits of 0, 2, 4 and 8 seconds, in shuffled rounds. It asks up to three more times at a wait that has no speed yet.

A speed belongs to the start of the rings' one second. So if you judge the whole second, the first speed may read low, by about 15% at a half-life of 2 seconds.

**Proved** (staircase, bracket, tally, report, app):
- Each ordinary question's drift moves against the last answer at its wait, until it reaches its limit of 25% a second.
- The canceling drift is midway between the closest "shrinking" strictly below it and "swelling" strictly above it, given after the same spin and the same wait. The page finds speeds only in that way, from all of one wait's answers.
- Answers that contradict a drift are set aside in pairs, and the one that's found is in the middle of those that lose the fewest. There's no speed just when any drift would lose every "shrinking" or every "swelling".
- The text of a table's row has its own wait's speed and the answer on each side, or else "Not found yet". The text of the large "Speed" figure is the size of the speed at 0 seconds.

### Timing and pauses

A session pauses for the Pause button or key, a hidden tab, leaving the window, 8 seconds without a reply, over 0.3 seconds without a frame, or a lost picture. A reload starts afresh too. A phone's screen is kept awake while a session or a demonstration is running, and may sleep otherwise.

**Proved** (session, fresh_stare, timetable, picture, lab, app):
- The first stare and any after a pause last 20 seconds, the others 8, and the rings 1. Each of those, and the wait, ends at the first frame after its time, so it can run up to 0.3 seconds over.
- For any order of frames, pauses and replies, a reply counts only after 20 seconds of staring since the last pause or gap between frames. Pausing always works, and a session that's started or resumed has no staring to its credit.
- A reply counts just when the question is open, is less than 8 seconds old, and has had a frame in the last 0.3 seconds. It closes the question. An answer has the wait that was timed and the drift that was shown, and a check keeps just its drift's direction.
- A frame pauses a session only after a gap, or at the 8-second limit.
- Every method of a session, even a new one, can add staring only by the time between two close frames of the snake. Nor can one skip or shorten the wait or the rings, or change their question, short of a pause.
- While the time counts as staring, the picture to paint is the snake, turning the session's way at one and a half turns a second. It makes less than half a turn between frames, so it can't seem to go backward. The rings grow at the drift that's saved. Both proofs allow for rounding, and cover a session of up to a year.
- The page tells a session or a demonstration only times that it has read from the clock.

**Where that stops:** the proofs about a whole session follow the list in session_events.stet, which is written by hand. A new method has to be added there for them to cover the length of a later stare, or the limits on answering and on changing an answer. No claim stops a new function in session.stet from making up a whole session, or a new one in lab.stet from putting back a copy from before a pause. A copy that's over 0.3 seconds old would pause at its next frame or answer.

### Changing an answer

The opposite key or button changes a reply. That button stays enabled, but isn't highlighted. The same key again, or one that's being held down, does nothing and doesn't use up the change. The progress carries on as it was, and the line under the disc says "Changed to swelling." or "Changed to shrinking." for 2 seconds.

A check can be changed too, which can take back a first miss or make a miss. If the changed reply ends the session, the results open. The keys do nothing there, so **a reply that opens the results can't be changed.** That's a session's last answer, or its second miss.

Leaving or reloading ends the chance to change a reply. If another tab has changed that direction's tally in the meantime, the reply stands, and the line doesn't say "Changed".

**Proved** (changing, session, tally, notebook, app):
- A session allows a change just when it's to the opposite reply, and comes less than 2 seconds after the first, with no pause or frozen picture since. The page can end that time early.
- A session allows one change at most, to the question that was answered, and its stare is left exactly as it was. The page makes only changes that a session has just allowed.
- A slip that's changed leaves the same notebook as the changed reply would have, and so the same results and next drifts. The session goes on, finishes or is discarded alike. This assumes that the slip didn't end the session, and that no other tab saved in between.
- Whatever other tabs have saved, a change adds no answer or check, and alters only its tally's last one. An answer keeps its wait and drift. The exception is a check that's changed to a second miss, which discards its own session.

**Where that stops:** it's only tested that the page starts a change from the notebook that the slip was added to, and plans the next question afresh. So is that it never mistakes another tab's answer for yours, and that it ends the 2 seconds early only if another tab has changed the tally. After another tab's save, it's only tested that the notebook keeps just what its tally has made of a change.

### Checks

Four of a session's usual 24 questions are checks, of which two swell and two shrink, in shuffled order. Nothing marks a check, and it's timed, paused and saved like any question. Answering against its drift is a miss, and leaving or reloading doesn't forget one. If two tabs ask the same check, only the first reply counts.

A check isn't counted in "20 answers". The results say how many were right, over that direction's kept sessions, finished or not. After a session is discarded, its direction's results open with a notice, until you leave them. Switching to the other direction's tab counts as leaving.

**Proved** (session, tally, notebook, discarding, app):
- Whatever is shuffled and pressed, the checks are the 5th, 10th, 15th and 20th questions, with the 4-second wait and a drift of 25% a second. A session is owed one for every four answers, up to four, and always asks one that's owed next. So one that was left unfinished before there were checks catches up first.
- A session is discarded just at its second miss, which leaves the whole tally as it was before the session began. For one that began before there were checks, or that two tabs share, just its own answers and checks go.
- The reply to a check is never recorded as an answer, nor an answer as a check. A tally finds its four speeds, its likely candidates and each ordinary question's drift from its answers alone. The page finds likely candidates in no other way.
- No method of a tally, even a new one, takes anything from a finished session. Only recording a check or changing a reply can take anything from an unfinished one.

**Where that stops:** what a check may alter or discard is proved of the tally, and it's only tested that the notebook keeps just that. So is that the page ends a discarded session, that it asks the question that the newest tally gives, and that the curve rests on nothing but the four speeds.

### The curve

The curve is a least-squares exponential through the four speeds, and is a projection past 8 seconds. Its lifetime is when a tenth of it is left. Its half-life is fitted only from 0.5 to 20.0 seconds, so the truth may lie beyond either end.

The results give the curve unless one of these rules applies, and the first that does decides. The table and the chart's dots are shown either way.

1. If some wait has no speed, they say "There’s no curve yet".
2. If all four speeds are tiny, the illusion is *too slow*.
3. If the speeds are too erratic to fit, they're *scattered*.
4. If the curve starts at a tiny speed, the illusion is too slow.
5. If the speed at 8 seconds is over a quarter faster than at 0, the speeds are scattered.
6. So they are if the curve starts over a third above or below the speed at 0 seconds, before rounding.
7. So they are if a wait that's at least as long as the lifetime, in whole seconds as it's shown, has over a third of the speed at 0 seconds, going the same way.
8. If a likely candidate (see Ranges) starts at zero or goes the other way, it's "Too close to call".

Exactly a third is allowed in rules 6 and 7. Scattered speeds get "Your answers don’t make a curve". An illusion that's too slow gets "The snake didn’t fool you" only if both "Answers on each side" at 0 seconds are from −1.0 to +1.0% a second, inclusive. Otherwise it's "Too close to call", since the answers leave room for a faint illusion or for none.

Each answer has an arrow on the chart, beside its wait's dot. Answers that would cover each other share one arrow at their average, with their number. On a phone the chart is taller.

**Proved** (verdict): there's no curve until all four waits have a speed, and the fit is given just those four. No curve is given against rules 5 to 8, nor "didn’t fool you" outside its limits. That's because they're checked on every finding.

**Where that stops:** the check in rule 8 is itself only tested. So is that a good fit is given unaltered, that the lifetime in rule 7 is the one on the screen, that the headline goes the same way as the "Speed" figure, and that the chart, the replay and the snake use the curve that was found.

### Ranges

The candidates are all curves with a start from −25.0 to +25.0% a second and a half-life from 0.5 to 20.0 seconds, in steps of a tenth. One explains an answer if its speed at that wait, plus the drift, goes the way you said. A sum of exactly zero explains neither answer.

A candidate is likely if it explains at most one fewer of the direction's answers than the best one does, and one more for each full 40 answers. Contradictory answers count too, and so do those from before there were checks.

The ranges of Speed and Half-life run from the lowest likely candidate to the highest, stretched if need be to reach the figure. Lifetime's follows from Half-life's. A range that reaches a limit of the candidates gives only its other end, and one that reaches both is "not pinned down". A speed has no sign, so its only limit is 25.0.

The chart is shaded from the lowest likely candidate to the highest at each time, stretched to include the curve. Its axis makes room for the shading.

**Proved** (range): each range that's worked out includes its figure, which is the measured first speed, the curve's half-life, or its lifetime in whole seconds.

**Where that stops:** finding the likely candidates, and printing a range and its figure, are only tested.

### How far to trust a result

The ranges are a rough guide, and not confidence intervals. For simulated players who wobble and slip, one session's range has the true half-life nearly nine times in ten. A wobble is the largest error, either way, in each judgment.

A lucky guesser can still pass. Random keys get through the checks in 5 sessions of 16, and earn a curve in about one of 30.

These two rates are from a simulation of 1,500 first sessions for each kind of player:
- An honest player with no illusion, and a wobble of 1 to 3% a second, gets a curve in about one session of 14.
- Speed's range often misses a faint illusion. At 2.1% a second and a half-life of 3 seconds, it missed in about a quarter of curves with a wobble of 1.5% a second, and in half with 3.

### Demonstrations

"See the illusion first" and "Hold the snake still" are the two demonstrations. A gap between frames breaks one off with "The picture froze", and a hidden tab with "You left the page". Unlike a session, it goes on in a window that has only lost the focus. The notice stays until you leave or press "Stare again", which starts the same demonstration from the beginning.

**Proved** (demo):
- A demonstration starts from nothing, is a stare for its first 20 seconds, and is over just when 12 more have passed without its being broken off. Every method, even a new one, moves it on only by the time between two frames that are at most 0.3 seconds apart.
- Any longer gap breaks it off as frozen, and no other frame does. Once it's broken off or over, no method changes it, so it keeps its first reason or its ending.

**Where that stops:** no claim stops a new function in demo.stet from making up a whole demonstration. The 12 seconds are timed from the stare's twentieth second, which a slow device can draw up to 0.3 seconds late.

### A lost picture

A browser loses its pictures when its graphics restart. That gives "The picture froze" too, and "Stare again" only repeats it until the browser can draw. Then every picture comes back, still ones too.

**Proved** (lab): once the page is told that the picture is lost, its session is paused or its demonstration isn't running.

**Where that stops:** it's only tested that the page is told, both at the loss and at each new start while the picture is missing.

### Saving and erasing

Each reply is saved as it's given, just once, and each change as it's made. If two tabs save within a few milliseconds, the browser can lose one of the changes. A browser that crashes can lose its last minute of saves.

**Proved** (notebook, tally, saving, app):
- A tally holds only answers and checks from its own direction. Recording an answer adds it to that tally, and no method of a notebook, even a new one, can change both tallies.
- The page records a reply only if a session has just counted it, with that session's spin.
- The page erases a tally only after a yes to a question that names its direction. Erasing replaces that whole tally, checks and all. No recording, changing or erasing touches the other one.
- The page saves only through `record_reply`, `change_reply` and `erase_answers` in saving.stet. It makes a blank notebook only as the default for when none can be read.

**Where that stops:** it's only tested that those three short functions do nothing but record, change and erase.

### Full storage and other tabs

If the browser refuses a save, the page says "Not saved", and keeps the answers for as long as it's open. Once there's room, the next reply is saved with the refused ones, beside all that other tabs have saved, and "Not saved" goes.

But if another tab changes a direction in which this one has refused changes, the saved tally stands. This tab drops those changes as soon as it hears, and adds its new answers to the saved ones. Until it's reloaded, its first screen and results say "Another tab changed your clockwise answers, so this tab’s unsaved ones were dropped." If that leaves nothing unsaved, "Not saved" goes at once.

If another tab ends this tab's session, a question that was left over from it is paused and replaced as soon as this tab hears.

**Proved** (draft, notebook, app):
- The page reads the saved notebook again before every save.
- When a tab takes in a newer notebook, each direction that has changed there becomes exactly what was saved. Any other keeps the tab's refused changes. A direction is marked for the notice just when refused changes to it are dropped.

**Where that stops:** it's only tested that reading again takes in the newer notebook, and that the save is made from it.

### Saved text that can't be read

While the saved text can't be read, the first screen and the results warn "Your saved answers couldn’t be read. Measuring will start a new tally." Nothing is salvaged from the text, and it's left untouched until a new reply is saved in its place. Then the warning goes, and the old text is kept under the storage key `notebook.unread`. A session has no such warning, so text that's damaged in the middle of one is set aside by its next reply or change.

If the text is damaged while the page is open, the warning still promises a new tally. The page has the old answers, though, and saves them again with the next.

**Checked at run time:** a notebook isn't read if it has an answer or a check in the wrong tally, or an unfinished session with two misses.

## The code

It's all in site/src. Start with app.stet, which has the page's claims and picks the screen, and then read lab.stet.

| Part | Files |
|-|-|
| The words that the rest use | answer |
| Timing | session, demo |
| The next drift, and the one that cancels | staircase, bracket |
| The replies, and a tab's copy of them | tally, notebook, draft |
| The curve, and whether to give it | curves, fit, verdict |
| The likely ranges | candidates, range |
| What to show, as plain values | picture, plot, report |
| The page's state | lab (screens), saving (storage and other tabs), wake_lock |
| Views | home, stage, demo_stage, results, chart, replay, save_warning |
| Canvases | disc, radiator |
| Proofs that never run, and their events | fresh_stare, timetable, discarding, changing, session_events |

The page uses Stet's look, icons, tabs, dialog, shortcuts and data table. Stet has no part for charts, so that's drawn by hand in SVG. It leaves out toasts, since a pause has to stay on the screen until the player is back.

### The tests

Most .tests files are named after their code. The shared helpers are in players, visitor and interruptions, and the rest are filed by subject:

- pauses tries each way to pause in a later stare, the wait, the rings and the question.
- lost_picture sends the browser's events by hand. test/graphics_reset.mjs really crashes Chromium's graphics, to see the first screen and the replay come back.
- changes and checks play those parts of a session.
- full_storage has refused saves, and other_tabs has a second tab. catching_up has both, and compares drawn runs with a plain model.
- unreadable tries some twenty damaged texts.

The tests measure the motion and the direction of turning in the canvas's pixels, and read the chart against its own axes. They try its arrows with 1,000 answers, on a phone too, and the session's layout in windows from 320 by 256 up. They compare the likely candidates with a slow model that puts every answer to every candidate. The screen's lock is a fake.

The page's own speed is only measured by hand. With 1,000 answers, the results opened in 0.2 seconds, a frame of the replay took 6 milliseconds, and an answer and its change took 20 to 30 together.

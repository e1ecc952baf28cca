# Hold the Snake Still

Stare at a turning spiral, and still things seem to swell or shrink afterward. This page measures the speed and the lifetime of that motion, by finding the real drift that cancels it.

It's written in Stet, whose pages are experimental. It has been tried only in Chromium, and only with simulated players.

    stet run --watch    # serves it at http://127.0.0.1:8080, with Node 22.15 or later
    stet test           # needs Chromium
    stet prove
    stet release        # writes the site to site/dist

## Using it

- **See the illusion first** is one stare, after which the snake stops dead.
- **Measure** a direction of spin, which takes about five minutes. Look the snake in the eye. It stops, and after a wait of 0, 2, 4 or 8 seconds some rings drift for one second. At the question mark, press ↑ if they seemed to swell or ↓ if they seemed to shrink, or use the buttons. Escape or P pauses.
- **The results** have your fading curve, its half-life and lifetime, and a replay of what you saw.
- **Hold the snake still** is one more stare, after which the snake really moves against your curve. If the curve is right, it looks still.

Each answer is saved in the browser as it's given, so you can leave a session and continue it. Later sessions add to the same tally, so erase it before a friend has a turn.

## How it measures

- Speeds are in percent of growth a second, which doesn't depend on the screen's size or distance.
- A session asks five times at each wait, in shuffled rounds, and up to three more times at a wait that has no speed yet. Each drift steps against the last answer at that wait.
- The canceling drift is midway between the closest "shrinking" below it and "swelling" above it, once answers that contradict each other have been set aside in pairs.
- The curve is a least-squares exponential through the four speeds, and is a projection past 8 seconds. The lifetime is when a tenth of it is left. There's no curve if the speeds are tiny or erratic.
- It's a toy and not an instrument. Five answers a wait give a rough figure, and the page can't tell where you're looking.

The brief doesn't say what a pause is. Here it's the Pause button or key, a hidden tab, leaving the window, 8 seconds without an answer, or over 0.4 seconds without a frame. A reload starts afresh too. A fresh stare is 20 seconds, where the usual one between questions is 8.

## The rules, and what's proved

**The two directions are tallied separately** (notebook.stet, tally.stet). It's proved that a tally holds only answers from its own direction, that recording an answer adds it to that tally, and that neither recording nor erasing changes the other one. That the snake really turns the way that's recorded, and that each screen shows the right tally, is only tested.

**A canceling speed is reported only when answers have fallen on both sides of it** (bracket.stet, tally.stet, report.stet, fade.stet). It's proved that any speed that's found lies strictly between a "shrinking" below it and a "swelling" above it, given after the same spin and the same wait. It's also proved that answers of both kinds do give a speed if there's room for one that agrees with them all, that the table's text has a canceling drift only where one was found, and that there's no curve until all four waits have one. Which answers are set aside, how figures are formatted, and where the chart's dots go are only tested.

**Any pause or hidden tab forces a fresh stare before the next answer counts** (session.stet, fresh_stare.stet). It's proved, for any order of frames, pauses and answers, that an answer counts only after 20 seconds of staring since the last pause or gap between frames. It's also proved that a prompt answer to an open question does count, and closes the question. That the page reports a hidden tab, a button or a key as a pause is only tested, and so is the 8-second limit on answering. Leaving the window goes through the same code as hiding the tab, and has no test of its own.

It's proved too that each drift moves against the last answer, until it reaches its limit of 25% a second.

The fitted curve, the replay, the two demonstrations and everything that's painted are only tested. Those tests measure the motion in the canvas's pixels, and read the chart against its own axes. Keeping a phone's screen awake, and the picture on the first screen, have no tests.

## The code

It's all in site/src.

| | |
|-|-|
| Rules | answer, bracket, staircase, tally, notebook, session, fresh_stare, fade, demo |
| What to show, as plain values | picture, plot, report |
| State | lab, wake_lock |
| Views | app, home, stage, demo_stage, results, chart, replay |
| Canvases | disc, radiator |

It uses Stet's look, icons, tabs, dialog, shortcuts and data table. Stet has no part for charts, so that's drawn by hand in SVG. It leaves out toasts, since a pause has to stay on the screen until the player is back.

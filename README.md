# Motorcycle Taxis in the Rain

This is a dispatch console for an operations analyst who has to choose a pickup radius and how long to
pool requests. In the rain, a fleet can be fully busy and carry almost nobody, because its riders are
driving to distant pickups.

The console shows that trap by running one simulated hour under two policies. Under *nearest rider*,
each request at once gets the nearest free rider. Under *pooled*, requests are gathered for a few
seconds and solved as an assignment problem. A *setting* is a radius and a pool time, and an *evening*
is a weather, a fleet and a day.

## See the trap, and choose a setting

Run this in the project's folder, and open http://127.0.0.1:8080. The page starts with a downpour,
160 riders and day 1, at 2.0 km and 10 s.

    stet run --watch

1. Press **Pause**, and drag the timeline to 17:35:00. Its arrow keys move a second at a time.
2. Read the line under each map. Nearest rider says "All 160 riders busy, but only 46 with a
   passenger", which is the trap. The pooled side says "All 160 riders busy, and 105 with a passenger".
3. The controls say what that comes to: "By 18:00 this completes 309 more trips than nearest rider:
   1,168 against 859."
4. One evening can't choose a setting. Open **Over many evenings**, leave it on 10, and press **Run**.
5. When it finishes, it recommends **1.5 km, no wait**. That has 1,189.9 trips against nearest
   rider's 820.4, and a passenger's wait of 102.9 s against 193.8 s. Press the setting to apply it.

## Using the rest

### The maps and the controls

- Play the hour at one of three speeds, or drag along the timeline.
- Move **Pickup radius** and **Pool requests for**, or change the weather, the fleet or the day. Any
  change runs the hour again from 17:00, and keeps your place. The address holds your choices.
- Type a **Day** from 1 to 365, and press Enter or leave the field. Anything else changes nothing.
- Click a passenger on a map, or the cross where one canceled, to follow them under both policies.
  Zooming and panning don't change who's followed.
- In the readout above each map, **Average pickup** counts every pickup that a rider has been sent on,
  at its whole planned length, even if it's canceled or still under way.
- In a high-contrast theme, a grid's chosen cell has the theme's two colors swapped, and the timeline's
  handle has the color of its text. The maps, the charts and their keys keep their own colors.

### The four tabs, for a closer look

- **When does waiting help?** is a *heat map* of the evening's trips under all 49 settings. Each cell
  is compared with a *baseline*, which is the same radius with no wait, or nearest rider.
- **Over many evenings** runs a *study*, as described below.
- **Inside a pool** inspects the table of pickup times that was solved, and says when that has to be
  scrolled.
- **Every passenger** is a log of each request's two outcomes, and is searched by number.

### A study

A study runs nearest rider and all 49 settings on 5, 10 or 20 days in a row from the chosen one, with
the chosen weather and fleet. Day 1 follows 365.

- **Run** replaces any earlier study, and **Stop** keeps the evenings that have finished. Another
  weather or fleet stops and clears the study, and so does a reload. Nothing else does.
- **Add** takes its days as Run does, and puts them after the finished evenings, forgetting any
  unfinished ones. It's off with no study, and while one is running.
- Add leaves out any day that has already finished, and says which. It takes no later days in their
  place: after days 1 to 10, adding 5 from day 8 adds 11 and 12. So a study has at most 365 evenings.
- A run's *figures* are four whole numbers at 18:00, one for each *measure*: completed trips,
  cancellations, empty kilometers and **passenger's wait**. That's the mean seconds from asking to
  being picked up, with halves rounded up. It counts only those picked up by 18:00, so it can be
  shorter than Average pickup.
- Means have one decimal, with halves rounded away from zero, but exact values decide everything. A
  difference that rounds to 0.0 has no sign.
- A setting is marked **steadily better** than another if it's better on at least nine tenths of the
  finished evenings, and **steadily worse** likewise. A tie counts for neither.
- You can type a limit on the mean wait. It's digits alone, or empty for none, and spaces round it are
  ignored. The **recommendation** is within it and goes by mean trips, with ties to the shorter pool
  time and then the smaller radius. The others within the limit are **about as good**, unless it's
  steadily better than them on trips.
- With fewer than five finished evenings, there are no marks and no recommendation.
- The measure, the baseline and the limit last until a reload, and aren't in the address. The baseline
  is chosen apart from the heat map's.
- **Watch** puts a day on the maps and scrolls up to them. It leaves the clock as it is.
- **Download** saves the finished evenings as CSV, in a file that's named for the first one's day. An
  empty radius is no limit, and a pool time of 0 is no wait.

### The rules that must always hold

1. No rider or passenger holds two matches at once.
2. Each pool makes as many matches as the radius allows, with the least total pickup time among those
   choices.
3. Both policies face exactly the same requests, with the same rain, streets and starting places.
4. The heat map's counts and a study's figures are those of the run that the console shows for that
   evening and setting.
5. Running or stopped, everything in a study covers the same whole evenings, each once, all of the
   weather and fleet that it names.
6. Adding never changes or drops an evening that had finished.
7. The same days in the same order give the same figures and the same file, whether they were run at
   once or added.
8. No setting within the limit has more mean trips than the recommended one.
9. Scrolling the page never changes a setting, the evening, the clock or the study. A finger sets a
   slider or the timeline only when it lifts from a tap, or once it has gone 16 px sideways. A touch
   that stops the page gliding isn't a tap.
10. A quick second press never acts on a control that the first press moved under it. If a click or a
    tap changes what's at its spot, one on another control within 0.6 s and 40 px is ignored, and so is
    a third that follows as quickly. Keys all count, and so do presses on a button that hasn't moved.
11. Run, Add, Stop, Download and a pool's three buttons stay put on the screen when they're pressed. If
    what's under them gets shorter, the page keeps that room empty until you scroll up.

## What's proved, and what's only tested

Rules 1 to 8 are proved of the calculations, and none relies on a check at run time. The proofs don't
cover the page or the file, or rule out a calculation stopping with an error. They also show this:

- The busy riders never outnumber the fleet, and the solver always ends.
- A pool closes at every multiple of the pool time, with just the waiting passengers and the free
  riders. The matches that are made are exactly the solver's.
- Nearest rider only passes over a rider who went to an earlier request, or for one whose pickup takes
  no more whole seconds.
- Neither policy's matching leaves a passenger waiting while a rider in reach is idle. Nobody is
  matched before they ask, after they give up, or from beyond the radius.
- A ride starts where its rider was left, and its pickup takes the time that was counted, rounded up to
  whole seconds. A pickup or a trip keeps the speed of when it began.
- A passenger is carried to where they asked just when their rider arrives in time. Otherwise the rider
  isn't free until they have canceled.
- At any second, each passenger's stage, the counts of passengers and busy riders, and the total pickup
  time agree with the matches. The log has each request once, with its stages at 18:00.
- An inspected pool has the table that was solved, the solver's matches and their total time.
- The heat map's findings pick the most trips, the greatest gain of 2% or more from waiting, and the
  greatest loss.
- A study's days, its passenger's wait, its marks and its recommendation are as described above.
- A link can't choose a radius, a pool time or a fleet that the controls don't offer.

The rest is only tested:

- Page tests check that the controls and links pass on your choices, and that the screen and the file
  show the answer. They run, add to, stop and clear studies, even with a missing or lost worker. Three
  `tested claim`s watch the page's state as they do.
- Rules 9 to 11, the keyboard's focus, widths from 320 px and high contrast are tested in Chromium.
- It's only tested that the marks, the recommendation and rule 8 look up the right setting and measure,
  and that Cancellations adds those who gave up to those who canceled.
- So are the streets' shortest distances and routes, the rate of requests, passengers' patience, the
  speeds, and where a rider stops after a cancellation.
- So are the kilometers, shares and rounded means, the log's waits and Served by, what you type, what
  the maps draw, whom a click picks, and which pools, rows and columns the inspector picks.

An audit also checks real and generated evenings against a separate solver, and against the streets.

## Limits

- **The city and its numbers are made up,** and were tuned so that a downpour just overloads the usual
  fleet. **How it works** on the page lists the assumptions.
- **Nearest rider has no radius, and serves its queue in order.** So the two sides differ in the radius,
  the wait and who's served first. Most of the gain comes from the radius and from choosing the closest
  waiting request.
- **Waiting seldom wins outright.** When riders are short it can add about a tenth at a wide radius, but
  a tighter radius with no wait does about as well. Otherwise it adds little or costs trips. On 180
  evenings, the best setting was never 1.5% ahead of the best with no wait.
- **Those figures for waiting are of a sample, and aren't bounds.** Open
  `?weather=monsoon&riders=80&day=18&radius=1000&pool=5`, and waiting wins by 2.3%, with 726 trips
  against 710.
- **"Nearest" goes by whole seconds of pickup,** so a rider who's up to 7 m closer can lose a tie to one
  with a lower number.
- **You can't watch a trapped fleet recover,** since a new setting applies from 17:00.
- **Run replaces a study without asking,** and a download can't be loaded again.
- **A refused day gives no message,** and Run or Add then uses the old day.
- **In a long study, "about as good" can list a setting that loses on most evenings.**
- **The keyboard can't pick a passenger by place,** though it can follow anyone from the log.
- **Some screens have faults.** "Compare with" sticks out on a 320 px touch screen. A zoomed map can
  take every swipe on a sideways phone. The zoom buttons cover a few southeast corners until you zoom
  in. A pool's buttons can shift by a line in a narrow window so tall that it also shows the page's top.
- **A printed study loses its marks.**
- **It has only been tried in Chromium,** with touch and contrast themes emulated, and on no real phone.
  It's written in Stet, whose pages are experimental.

## The code

    stet prove          # proves the claims
    stet test --scripts # runs the tests, and the scripts in site/test
    stet release        # writes the site to site/dist

The code is in site/src, and each file has its claims in it and its tests beside it.

| Folder | What it has |
|-|-|
| world/ | The streets, the weather and the requests |
| matching/ | A pool, its solver, and the solver's proof |
| dispatch/ | The settings, the ledger of matches, and an hour's run |
| report/ | What the console shows, as plain values |
| state/ | The page's state, and the worker's jobs |
| views/ | What's drawn |
| views/stray_presses/ | The guards that keep rules 9 to 11 |
| testing/ | The tests' shared helpers |

Keep spec functions, claims and the tests' models apart from the code that they check, however alike
they look.

The page uses Stet's look, icons, tabs, dialog, zoomable, gestures and data_table. It leaves data_table
for the heat map, a study's grid and a pool's pickup times, since both axes of those are data. It leaves
tooltips and shortcuts, since every control is labeled and works from the keyboard. Its sliders are the
browser's own, since range_slider has two thumbs and gestures would stop the page scrolling from them.

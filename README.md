# Motorcycle Taxis in the Rain

A dispatch console that runs one rainy hour twice, side by side. On the left, each request at once
gets the nearest free rider. On the right, requests are pooled for a few seconds and solved as an
assignment problem, within a pickup radius. When the rain comes, the left fleet is fully busy and
mostly empty.

    stet run --watch    # serves it at http://127.0.0.1:8080
    stet prove          # proves the claims
    stet test --scripts # runs the tests, the page's in Chromium, and the scripts in site/test
    stet release        # writes the site to site/dist

It's written in Stet, whose pages are experimental. It has only been tried in Chromium.

## Limits

- **Waiting doesn't win outright.** It can add up to a tenth at a wide radius, but a tighter radius
  with no wait does about as well. On 180 evenings, the best setting of all was never 1.5% ahead of
  the best with no wait.
- **"Nearest" is by pickup time in whole seconds,** so a rider who's up to 7 m closer can lose a tie
  to one with a lower number.
- **Nearest rider has no radius,** and it serves its queue in order. So the two sides differ in three
  ways at once: the radius, the wait, and who's served first.
- **A new setting runs the hour again from 17:00,** so you can't watch a fleet that's already trapped
  recover.
- **The keyboard can't pick a passenger by place.** It can follow anyone from the list, which doesn't
  say where they are. Only a pointer can ask whose mark is at a spot on the map.
- **A pool's buttons can still shift by a line in a very tall, narrow window.** That takes one that
  shows the top of the page as well, since there's then no scrolling to make up for words that wrap.

## Using it

- Play the hour, or drag along the timeline.
- Move **Pickup radius** and **Pool requests for**, or change the weather, the fleet or the day. Any
  change runs the whole hour again from 17:00, and keeps your place. The address holds your choices.
- **Scrolling the page never changes a setting, the evening, the clock or the study.** So a finger sets
  a slider or the timeline when it lifts from a tap, or once it has gone 16 px sideways. A swipe up or
  down changes nothing, and nor does a touch that stops the page gliding.
- **A quick second press never acts on a control that the first press moved under it.** If a click or
  a tap changes what's at its spot, as Watch does, then one on another control is ignored if it comes
  within 0.6 s and 40 px. So is a third that follows as quickly. Quick presses on a button that stays
  where it is all count, and so do keys.
- **Run, Add, Stop, Download and a pool's three buttons stay put on the screen when they're pressed.**
  If what's under them gets shorter, the page keeps that room empty until you scroll up.
- In a high-contrast theme, a grid's chosen cell has the theme's two colors swapped, and the timeline's
  handle has the color of its text. The maps, the charts and their keys keep their own colors.
- Type a **Day** from 1 to 365, and press Enter or leave the field. Anything else changes nothing.
- Click a passenger on a map, or the cross where one canceled, to follow them under both policies.
  Zooming and panning don't change who's followed. The zoom buttons cover a few corners in the
  southeast, until you zoom in.
- **When does waiting help?** runs the evening under all 49 settings. **Inside a pool** shows the
  table of pickup times that was solved, and says when that has to be scrolled. **Every passenger**
  lists each request's two outcomes, and is searched by number.

**Average pickup** counts every pickup that a rider has been sent on, at its whole planned length, even
if it's canceled or still under way. Leaving out the canceled ones would hide the longest. A study's
passenger's wait counts only people who were picked up, so it can be the shorter of the two.

The city and its numbers are made up, and were tuned so that a downpour just overloads the usual
fleet. **How it works** on the page lists the assumptions. In this model, most of the gain over
nearest rider comes from choosing the closest waiting request and from the radius. Waiting wins back
some of what a wide radius loses when riders are short, and otherwise it adds little or costs trips.

## Over many evenings

This tab runs a *study*: nearest rider and all 49 settings, on 5, 10 or 20 days in a row from the
chosen one, with the chosen weather and fleet. Day 1 follows 365.

- **Run** replaces any earlier study, and **Stop** keeps the evenings that have finished. Changing
  the weather or the fleet stops and clears it, and so does a reload. Nothing else does. An evening
  takes under a second on a desktop.
- **Add** takes its days as Run does, and puts them after the finished evenings, as often as you like.
  It's off with no study, and while one is running. A stopped study's unfinished evenings are
  forgotten.
- **Add leaves out any day that has already finished,** and says which, since a day always gives the
  same evening and would weigh twice. It takes no later days in their place: after days 1 to 10,
  adding 5 from day 8 adds 11 and 12. So a study has at most the year's 365 evenings.
- Each run gives four whole numbers at 18:00: completed trips, cancellations, empty kilometers and
  **passenger's wait**. That's the mean seconds from asking to being picked up, among those picked up
  by 18:00, with halves rounded up. It isn't the console's "Average pickup", which starts at the match.
- Means have one decimal, with halves rounded away from zero, but exact values decide everything.
  A difference that rounds to 0.0 has no sign.
- A setting is **steadily better** than another if it's better on at least nine tenths of the finished
  evenings, and **steadily worse** likewise. A tie counts for neither.
- The **recommendation** has the most mean trips among the settings whose mean wait is within your
  limit. Ties go to the shorter pool time, then the smaller radius. The others within the limit are
  **about as good** unless it's steadily better than them on trips. The limit is digits alone, or
  empty for none, and spaces round it are ignored.
- With fewer than five finished evenings, there are no marks and no recommendation.
- The measure, the baseline and the limit last until a reload, and aren't in the address. The
  baseline is chosen apart from the heat map's.
- **Watch** puts a day on the maps and scrolls up to them. It leaves the clock as it is.
- **Download** saves the finished evenings as CSV, in a file that's named for the first one's day. An
  empty radius is no limit, and a pool time of 0 is no wait.

These must always hold:

- Running or stopped, everything in a study covers the same whole evenings, each once, all of the
  weather and fleet that it names.
- Each evening's figures are those of the run that the console shows for that day and setting.
- No setting within the limit has more mean trips than the recommended one.
- Adding never changes or drops an evening that had finished.
- The same days in the same order give the same figures and the same file, whether they were run at
  once or added.

## The rules, and what's proved

The proofs are about the calculations, and not the page. For every rule below, it's only tested that
the controls pass on what you chose, that the page keeps the answer, and that the screen and the file
show it. Nor do the proofs rule out a calculation stopping with an error, such as an overflow. None of
the rules relies on a check at run time.

**No rider or passenger holds two matches at once.** No passenger is matched twice, and a rider's
match ends before their next is made (dispatch/ledger.stet). So two passengers who are being fetched
or carried never have the same rider (report/stage.stet), and no more riders are counted as busy than
the fleet has (report/tally.stet).

**Each pool makes as many matches as the radius allows, with the least total pickup time among those
choices.** The solver gives a plan that no other plan beats, for a pool of any size, and never loops
forever (matching/optimal.stet). Through the whole hour (dispatch/run.stet and promises.stet):

- A pool closes at every multiple of the chosen wait. It has just the passengers who are waiting and
  the riders who are free, and a pair can be matched just when it's within the chosen radius.
- The matches that are made are the solver's, and no others.
- Each ride starts where its rider's last one ended, or where they were at 17:00. Its pickup takes the
  time that the solver counted, which is rounded up to whole seconds.

That the city's distances are the shortest by street is only tested.

**Both policies face exactly the same requests,** with the same rain, streets and starting places
(dispatch/comparison.stet). Each count in the heat map is what the console gives for that evening and
setting (report/sweep.stet).

**A study covers the same whole evenings, each once, and their figures are the console's.** Each
finished evening has the study's weather and fleet, with nearest rider and all 49 settings. A new
study's days are in a row (report/study.stet). The trips, cancellations and empty kilometers that it
keeps are the console's at 18:00, and the wait is the rounded mean for those picked up by then
(report/measures.stet).

**Adding never changes or drops a finished evening,** and neither does running the next. The days that
are added are just the chosen ones that hadn't finished, in order. A day has the same figures in any
study of that weather and fleet, whether it was run at once or added (report/study.stet).

**No setting within the limit has more mean trips than the recommended one.** The recommended one is
itself within the limit, and there's one whenever five evenings have finished and any setting is.
Ties, and the settings that are about as good, follow the rules under "Over many evenings"
(report/advice.stet).

**A setting is marked steadily better or worse just when it's so on nine tenths of the evenings,** and
at least five have finished (report/standing.stet).

Those last two are proved of the figures that they look up in the study. That they look up the right
setting and measure is only tested.

These are proved too:

- Nearest rider only passes over a rider who went to an earlier request, or for one whose pickup
  takes no more whole seconds.
- Under either policy, matching never leaves a passenger waiting while a rider in their reach stands
  idle. Nobody is matched before they ask, or once they've given up.
- A passenger is carried, to where they asked, just when their rider arrives by the time at which
  they'd cancel. Otherwise the rider isn't free until they have canceled. A pickup or a trip keeps the
  speed of when it began (dispatch/ride.stet).
- At any second, each passenger's stage, such as waiting or riding, agrees with the matches. So do the
  counts of passengers at each stage and of riders carrying or driving empty, and the total pickup
  time (report/tally.stet). That **Cancellations** adds those who gave up to those who canceled is only
  tested.
- **Every passenger** has one row for each request, with its stage at 18:00 under each policy.
- **Inside a pool** starts from the table that was solved, and has the solver's matches and their total
  time. Which rows and columns it shows, and which pools count as a win for solving, are only tested.
- The heat map's findings pick the most trips, the greatest gain of 2% or more from waiting, and the
  greatest loss.
- A link can't choose a radius, a wait or a fleet that the controls don't offer. That it brings back
  your choices is only tested.

## What's only tested

- The streets and routes. The distance between every pair of corners is checked to be the shortest.
- The rate of requests, passengers' patience, the speeds in each storm, and the corner where a rider
  stops after a cancellation.
- The kilometers, shares and averages, the waits and "Served by" in the log, and where marks go on
  the maps.
- The page's state. As the page tests run, two `tested claim`s check that the maps have the evening
  that the controls name, and that the chosen cell of the heat map agrees with the pooled side
  (state/). Page tests also change the evening while the heat map is being filled, and fill it with
  no worker.
- A study's Run, Add and Stop, when Add is off, a study's clearing, and that it finishes. A third
  `tested claim` checks that it never outlasts its weather and fleet. Page tests change things in the
  middle of an evening, run it with no worker, list forty evenings, and use it by keyboard, by touch
  and at widths from 320 px.
- The rounding of means, the naming of a study's days, the CSV file, and the typed day and limit.
- Whom a click picks. A test clicks every mark at generated moments. Others check that zooming keeps
  the passenger, that nothing else covers the maps, and that the keyboard's focus stays in sight.
- That scrolling changes nothing, that a quick second press is ignored, and that buttons stay put. Page
  tests swipe from each kind of control, and press spots of the screen in windows of many sizes. A
  script stops a gliding page with a finger. All touch is emulated, and no real phone was tried.
- High contrast. A script measures the pixels of the words and marks in an emulated light and dark theme.
- What's drawn: the figures, maps, charts and sentences. Page tests read them back, and compare them
  with answers worked out from the matches or by hand.

Beside the proofs, an audit goes through real evenings and generated odd ones. It checks each pool
against a separate min-cost flow solver, and each ride against the streets.

## The code

It's all in site/src, but for the test scripts in site/test. Only state/, views/ and app.stet have vars or views.

| Folder | What it has |
|-|-|
| world/ | The streets, the weather and an evening's requests |
| matching/ | A pool, the two ways to match one, and the proof that the solver's is the best |
| dispatch/ | The ledger, an hour's rounds of matching, and what any run promises |
| report/ | What the console shows, as plain values |
| state/, views/ | The page |

The page uses Stet's look, icons, tabs, dialog, zoomable, gestures and data_table. It leaves
data_table for the heat map, a study's grid and a pool's pickup times, since those are grids whose two
axes are both data, and not rows to sort or filter. It leaves tooltips and shortcuts, since every
control is labeled and works from the keyboard. Its sliders are the browser's own, since range_slider
has two thumbs. They don't use gestures, which needs a control that the page can't be scrolled from.

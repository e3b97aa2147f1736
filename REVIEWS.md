# Reviews

## 2027-01-09, of fb5d386

Three bugs. Two of them lose a study, with no warning and no way back. No wrong figure was found.

### Bugs, worst first

**1. On a phone, scrolling from the Fleet slider changes the fleet and erases the study.**

- Input: a 390 × 800 touch screen, on the usual evening. In Over many evenings, Run 5. Scroll up to
  Day and type 6. To get back down to Add, put a finger on the Fleet slider's track, 300 px from the
  screen's left, and swipe 200 px straight up. The slider spans the panel, just above Day, and Add is
  some 900 px below it, so this is on the way to each Add from a new day.
- Right: the page scrolls, and the study stays. Nobody chose another fleet. README.md says that only
  a change of weather or fleet, or a reload, clears a study, and the ticket that Add must work on a
  phone. The same swipe from the text above the slider, a weather button or a map only scrolls.
- Seen: the page scrolls, and the fleet also goes from 160 to 220. The study is gone, and Add and
  Download are off. Going back to 160 doesn't bring it back. Such a swipe also changes Pickup radius
  (2.0 km to 700 m) and Pool requests for (10 s to 5 s).

**2. A double click or double tap on Watch can change the fleet and erase the study.**

- Input: a 960 × 1080 window with a mouse, or an 820 × 1180 touch screen, on the usual evening. Run 5,
  scroll to the foot of the page, and double-click day 5's Watch. Gaps of 200, 300 and 450 ms all do it.
- Right: what one click does. Day 5 goes on the maps with 160 riders, and the study stays. README.md
  says that Watch only puts a day on the maps and scrolls up to them.
- Seen: the page jumps to the top, and the second press is taken by the Fleet slider. The fleet is
  240 (220 by touch), the maps don't show the row's evening, and the study is gone. It depends on where
  the row is: on a 1024 × 1366 touch screen it's day 1's Watch, and at 1440 × 900 and 390 × 800 it
  didn't happen.

**3. On a 320 px touch screen, "Compare with" sticks out of its panel and off the page.** It's cosmetic.

- Input: 320 px wide with touch, on When does waiting help?, or on Over many evenings with a study.
- Right: it fits, as at 360 px. The tab must work on a phone, and README.md names widths from 320 px.
- Seen: the Nearest rider button crosses the panel's edge, and the page is 323 px wide.

### For the owner to decide

These follow the rules as they're written, and each was tried.

- **Should a study be harder to lose, now that it can take minutes to build?** Run is next to Add, and
  replaced a 365-evening study (about 2½ minutes, and 19 Adds) in one click. A reload or another
  weather or fleet clears one too. Nothing asks first or undoes it, and a download can't be loaded again.
- **Should a refused day say so?** Type 400 as the day and click Run. The field goes back to the old
  day with no message, and the study is replaced by one from that day. Add uses the old day likewise.
- **Should "about as good" get stricter in a long study?** Over all 365 monsoon evenings with 80
  riders, 1.5 km, 5 s is listed as about as good as 1.0 km, no wait. It loses on 306 evenings and wins
  on 46, and averages 9 trips fewer.
- **README.md's figures for waiting are of its sample, and aren't bounds.** On 6 of 1,085 evenings,
  the best setting was 1.5% or more ahead of the best with no wait. The most was 2.3%, in a monsoon with
  80 riders on day 18 (726 trips against 710). At a wide radius, waiting added up to 11%.

### What was tried

All of it was on the built site in Chromium 156, with real workers. Touch was emulated, and no real
phone was tried. Apart from the above, it all came out right.

- Each cell, mark, recommendation and row was worked out again from the download by a separate
  program: 20 evenings of each of the 36 weathers and fleets, and a whole year that was added round the
  year's end. Limits went from 0 s to a 30-digit number. Days run at once or added gave the same file.
- Add with overlapping days, after Stop, twice, on a sorted list, and by keyboard and touch. In 330
  random steps, no day was doubled or dropped, and each watched row agreed with the console.
- A worker whose script was missing, or 8 or 40 s late. A frozen tab, and leaving and coming back
  during an Add.
- 210 pools' tables were read off the page and solved again by another method.
- The passenger log's search, sorting and last page, another evening while following someone, and
  links with bad values.
- Four slips were planted together in a copy, and every claim was still proved: Add starting a new
  study, one setting being looked up as nearest rider, two measures swapped, and cancellations leaving
  out those who gave up. README.md now says that those parts aren't proved.

## 2027-01-09, a second review, of ec85bd6

The code is as it was, so the three bugs above stand. This review looked elsewhere, and found three
smaller ones in the page. None of them loses a study, and no wrong figure was found.

### Bugs, worst first

**4. Run, Next pool and Find one where solving wins can move the page, so the next press misses.**

- Input A: a 390 × 800 touch screen, on the usual evening. Run 5 and let it finish. Scroll until Run
  is 300 px from the top, with the grid under it. Tap Run, and a quarter of a second later tap the
  spot where Stop was.
- Input B: an 820 × 1180 touch screen, on the usual evening. Open Inside a pool, put the clock at
  17:21:40, and scroll to the foot of the page. Tap the middle of Next pool three times.
- Right: the buttons stay where they are. A stops the study, and B ends at 17:22:10. Nobody scrolled,
  and these are buttons that one presses in quick succession.
- Seen in A: the buttons drop 107 px, the tap opens Inside a pool, and Stop is never pressed. They
  dropped at each of four window sizes, by up to 590 px. At 960 × 1080 with a mouse, and Run 145 px
  from the top, the click meant for Stop changes the pool time from 10 s to 45 s, and the study runs on.
- Seen in B: the button drops out from under the finger, and the third tap does nothing. So it does at
  1024 × 768, 1024 × 1366 and 1180 × 820, and Find one where solving wins misses on its fifth or sixth
  tap. B didn't happen at a phone's size, or with a mouse.

**5. A double click or tap on a passenger's number can change the radius, the pool time or the clock.**
It's like bug 2, from another button.

- Input: a 960 × 1080 window with a mouse, or an 820 × 1180 touch screen, on the usual evening. Open
  Every passenger, scroll to the foot of the page, and double-click #9, with a gap of 200 ms.
- Right: what one click does. Passenger 9 is followed, in the run that their row described.
- Seen: the radius goes from 2.0 km to 700 m, so the hour is run again and they're followed in another
  run. With #10, the pool time goes from 10 s to 5 s. At 390 × 800, a double tap on #9 put the clock
  at 17:03:28, though they ask before 17:01. It didn't happen in three windows of 1366 px and wider.

**6. In a light high-contrast theme, the chosen setting's figures can't be read.**

- Input: `forced-colors: active` with a light scheme, as a Windows contrast theme gives. Open the page,
  and look at 2.0 km, 10 s in When does waiting help?, or in a study's grid.
- Right: 1,168 and +10 in the heat map, as legible as the other 48 cells. They are in a dark theme.
- Seen: white on white, so the chosen cell looks empty. The timeline's handle also has the page's own
  color, in both themes.

### For the owner to decide

- **Should "Average pickup" count pickups that never happen?** It counts a canceled one at its whole
  planned length, and neither the page nor README.md says so. On the usual evening, nearest rider
  shows 4:12 at 18:00, while the pickups that were made by then average 2:47. The study's "Passenger's
  wait" for that run is 177 s, so the wait from asking looks shorter than the pickup that's part of it.
- **Should a study be printable?** In a PDF with the default of no backgrounds, the grid is pale gray
  and every mark is missing. Its key reads "is steadily better, is steadily worse".
- **Should a zoomed map be able to fill the screen?** On a phone held sideways (667 × 375), double-tap
  a map that's just under the timeline. Swipes then only pan it, its zoom buttons are out of sight, and
  another double tap zooms further in. Pinching it back to its whole size lets the page scroll again.

### What was tried

It was on the built site in Chromium. Touch and the contrast themes were emulated. Apart from the
above, it all came out right.

- A separate program took the streets and requests of 24 evenings, in all four weathers with 80 to 240
  riders. It ran nearest rider itself, and replayed the pooled side's matches, solving each of the
  8,382 pools that had a possible match again. The page agreed on both sides' figures and counts of
  marks at 479 moments, and on the outcomes and waits in all 32,807 rows of Every passenger.
- The log's filter and its counts, and a filter that another evening leaves empty.
- Clicks on crosses while playing and while zoomed. Dragging the timeline while it plays, and its keys.
- Odd days, such as `007`, `+8`, `1e2` and a full-width digit. The focus after closing How it works.
- "People give up before their pool closes" was said of a 60 s pool on all of 144 evenings, where it's true.
- 40 Runs and Stops, 55 changes of day and playing with the pool table open left one worker and 15 MB
  of heap. With the processor slowed six times, the four heavy clicks that were timed took under 0.4 s.

# Reviews

## 2027-01-09, of fb5d386

Three bugs. Two of them lose a study, with no warning and no way back. No wrong figure was found.

### Bugs, worst first

**1. On a phone, scrolling from the Fleet slider changes the fleet and erases the study.**

- Input: a 390 × 800 touch screen, on the usual evening. In Over many evenings, Run 5. Scroll up to
  Day and type 6. To get back down to Add, put a finger on the Fleet slider's track, 300 px from the
  screen's left, and swipe 200 px straight up. The slider spans the panel, just above Day, and Add is
  some 900 px below it, so this is on the way to each Add from a new day.
- Right: the page scrolls, and the study stays. Nobody chose another fleet. README.md says that only
  a change of weather or fleet, or a reload, clears a study, and the ticket that Add must work on a
  phone. The same swipe from the text above the slider, a weather button or a map only scrolls.
- Seen: the page scrolls, and the fleet also goes from 160 to 220. The study is gone, and Add and
  Download are off. Going back to 160 doesn't bring it back. Such a swipe also changes Pickup radius
  (2.0 km to 700 m) and Pool requests for (10 s to 5 s).

**2. A double click or double tap on Watch can change the fleet and erase the study.**

- Input: a 960 × 1080 window with a mouse, or an 820 × 1180 touch screen, on the usual evening. Run 5,
  scroll to the foot of the page, and double-click day 5's Watch. Gaps of 200, 300 and 450 ms all do it.
- Right: what one click does. Day 5 goes on the maps with 160 riders, and the study stays. README.md
  says that Watch only puts a day on the maps and scrolls up to them.
- Seen: the page jumps to the top, and the second press is taken by the Fleet slider. The fleet is
  240 (220 by touch), the maps don't show the row's evening, and the study is gone. It depends on where
  the row is: on a 1024 × 1366 touch screen it's day 1's Watch, and at 1440 × 900 and 390 × 800 it
  didn't happen.

**3. On a 320 px touch screen, "Compare with" sticks out of its panel and off the page.** It's cosmetic.

- Input: 320 px wide with touch, on When does waiting help?, or on Over many evenings with a study.
- Right: it fits, as at 360 px. The tab must work on a phone, and README.md names widths from 320 px.
- Seen: the Nearest rider button crosses the panel's edge, and the page is 323 px wide.

### For the owner to decide

These follow the rules as they're written, and each was tried.

- **Should a study be harder to lose, now that it can take minutes to build?** Run is next to Add, and
  replaced a 365-evening study (about 2½ minutes, and 19 Adds) in one click. A reload or another
  weather or fleet clears one too. Nothing asks first or undoes it, and a download can't be loaded again.
- **Should a refused day say so?** Type 400 as the day and click Run. The field goes back to the old
  day with no message, and the study is replaced by one from that day. Add uses the old day likewise.
- **Should "about as good" get stricter in a long study?** Over all 365 monsoon evenings with 80
  riders, 1.5 km, 5 s is listed as about as good as 1.0 km, no wait. It loses on 306 evenings and wins
  on 46, and averages 9 trips fewer.
- **README.md's figures for waiting are of its sample, and aren't bounds.** On 6 of 1,085 evenings,
  the best setting was 1.5% or more ahead of the best with no wait. The most was 2.3%, in a monsoon with
  80 riders on day 18 (726 trips against 710). At a wide radius, waiting added up to 11%.

### What was tried

All of it was on the built site in Chromium 156, with real workers. Touch was emulated, and no real
phone was tried. Apart from the above, it all came out right.

- Each cell, mark, recommendation and row was worked out again from the download by a separate
  program: 20 evenings of each of the 36 weathers and fleets, and a whole year that was added round the
  year's end. Limits went from 0 s to a 30-digit number. Days run at once or added gave the same file.
- Add with overlapping days, after Stop, twice, on a sorted list, and by keyboard and touch. In 330
  random steps, no day was doubled or dropped, and each watched row agreed with the console.
- A worker whose script was missing, or 8 or 40 s late. A frozen tab, and leaving and coming back
  during an Add.
- 210 pools' tables were read off the page and solved again by another method.
- The passenger log's search, sorting and last page, another evening while following someone, and
  links with bad values.
- Four slips were planted together in a copy, and every claim was still proved: Add starting a new
  study, one setting being looked up as nearest rider, two measures swapped, and cancellations leaving
  out those who gave up. README.md now says that those parts aren't proved.

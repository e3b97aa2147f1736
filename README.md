# Motorcycle Taxis in the Rain

A dispatch console that runs one rainy hour twice, side by side. On the left, each request at once
gets the nearest free rider. On the right, requests are pooled for a few seconds and solved as an
assignment problem, within a pickup radius. When the rain comes, the left fleet is fully busy and
mostly empty.

    stet run --watch    # serves it at http://127.0.0.1:8080
    stet prove          # proves the claims
    stet test           # runs the tests, some of them in Chromium
    stet release        # writes the site to site/dist

It's written in Stet, whose pages are experimental. It has only been tried in Chromium.

## Using it

- Play the hour, or drag along the timeline.
- Move **Pickup radius** and **Pool requests for**, or change the weather, the fleet or the day. Any
  change runs the whole hour again from 17:00, and keeps your place. The address holds your choices.
- Click a passenger on a map to follow them under both policies.
- **When does waiting help?** runs the evening under all 49 settings. **Inside a pool** shows the
  table of pickup times that was solved. **Every passenger** lists each request's two outcomes.

The city and its numbers are made up, and were tuned so that a downpour just overloads the usual
fleet. **How it works** on the page lists the assumptions. In this model, most of the gain over
nearest rider comes from choosing the closest waiting request and from the radius. Waiting adds a few
percent more when the radius is wide and riders are a little short, and otherwise it adds little or
costs trips.

## The rules, and what's proved

**No rider or passenger holds two matches at once.** This is proved of the ledger of matches, which
the maps and figures are read from. No passenger is matched twice, and a rider's match ends before
their next is made (dispatch/ledger.stet).

**Each pool makes as many matches as the radius allows, with the least total pickup time among those
choices.** The solver is proved to give a plan that no other plan beats, for a pool of any size, and
never to loop forever (matching/optimal.stet). It's also proved that a round's pool has just those
who are waiting or free, that a pair can be matched just when its street distance is within the
radius, and that the ledger gains the plan's matches and no others (dispatch/round.stet). Pickup
times are rounded up to whole seconds. That the street distances are the shortest is only tested.

**Both policies face exactly the same requests.** The evening is drawn before any dispatching, and
it's proved that a comparison's two runs are of the same one, with the same rain and starting places
(dispatch/comparison.stet).

These are proved too:

- Nearest rider only passes over a rider for one at least as near, or one who went to an earlier
  request.
- A solved pool never leaves a passenger unmatched while a rider in their reach stands idle.
- Nobody is picked up after the time at which they'd cancel.

The proofs are about calls that return, so they don't rule out a panic, as from an overflow.

## What's only tested

- The streets, the routes, the rate of requests, and the timing of each ride.
- The figures, maps, charts and sentences. Page tests read them back, and compare them with answers
  worked out from the matches or by hand.
- Whole evenings, by an audit that checks each pool against a separate min-cost flow solver.

## The code

It's all in site/src. Only state/, views/ and app.stet have vars or views.

| Folder | What it has |
|-|-|
| world/ | The streets, the weather and an evening's requests |
| matching/ | A pool, the two ways to match one, and the proof that the solver's is the best |
| dispatch/ | The ledger, and an hour's rounds of matching |
| report/ | What the console shows, as plain values |
| state/, views/ | The page |

The page uses Stet's look, icons, tabs, dialog, zoomable and data_table. It leaves data_table for the
heat map and for a pool's pickup times, since those are grids whose two axes are both data, and not
rows to sort or filter. It leaves tooltips and shortcuts, since every control is labeled and works
from the keyboard.

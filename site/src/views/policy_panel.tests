import test_tabs { BrowserTab, css }
import ../dispatch/ledger { Leg }
import ../testing/page { open_at, path_of, text_of }
import ../testing/recount { canceled_by, completed_by, gave_up_by, is_carrying, is_driving_empty }
import ../testing/samples { pooled, run_of, usual }
import ./shapes
import ../world/streets

with test_tabs

fn ridden(leg: Leg, now: Int) -> F64 {
  if leg.meters == 0 { return 0.0 }
  F64(leg.meters) * (F64(now - leg.departs) / F64(leg.arrives - leg.departs)).clamp(0.0, 1.0)
}

fn marks(tab: BrowserTab, selector: Str) -> Int {
  path_of(tab, selector).bytes.count(byte => byte == 'M')
}

test "each side's figures, map and bar are those of its own policy" {
  (side, policy) = each((".nearest", Policy.nearest_rider), (".pooled", pooled(2000, 10)))
  (run, now) = (run_of(usual, policy), 2400)
  tab = open_at(now)
  made = run.ledger.matches.filter(sent => sent.approach.departs <= now)

  requested = run.evening.requests.count(request => request.at <= now)
  expect text_of(tab, "{side} .completed dd") == "{completed_by(run, now)}|of {requested} requests"
  canceled = canceled_by(run, now)
  expect text_of(tab, "{side} .cancellations dd")
    == "{canceled + gave_up_by(run, now)}|{canceled} during pickup"

  var empty = 0.0, loaded = 0.0
  for sent in made {
    empty += ridden(sent.approach, now)
    if sent.trip is some(trip) { loaded += ridden(trip, now) }
  }

  expect text_of(tab, "{side} .empty-driving dd")
    == "{(empty / 1000.0).to_fixed(0)} km|{(100.0 * empty / (empty + loaded)).to_fixed(0)}% of distance"
  average = (2 * made.sum(sent => sent.pickup_seconds) / made.size + 1) / 2
  expect text_of(tab, "{side} .pickup dd")
    == "{average / 60}:{(average % 60).zero_pad(2)}|minutes, as planned"

  carrying = made.count(sent => is_carrying(sent, now))
  driving_empty = made.count(sent => is_driving_empty(sent, now))
  expect marks(tab, "{side} .traffic .carrying") == carrying
  expect marks(tab, "{side} .traffic .driving-empty") == driving_empty
  expect marks(tab, "{side} .traffic .free") == 160 - carrying - driving_empty
  expect marks(tab, "{side} .traffic .waiting") == requested - made.size - gave_up_by(run, now)
  fetching = made.filter(sent => {
    is_driving_empty(sent, now) and now < run.evening.requests[sent.request].pickup_by
  })

  expect marks(tab, "{side} .traffic .tethers") == fetching.size
  expect path_of(tab, "{side} .traffic .fetched") == shapes.dots(
    fetching
      .sorted_by(sent => sent.rider)
      .map(sent => streets.position(run.evening.requests[sent.request].origin))
  )
  expect tab.count(css("{side} .traffic .canceled"))
    == canceled + gave_up_by(run, now) - canceled_by(run, now - 60) - gave_up_by(run, now - 60)
  expect (tab.attribute(css("{side} .bar .carrying"), "style") else "").contains(
    " {F64(carrying) / 1.6}%"
  )
  expect text_of(tab, "{side} .fleet p").ends_with(" {carrying} with a passenger")
  expect (tab.attribute(css("{side} .bar .driving-empty"), "style") else "").contains(
    " {F64(driving_empty) / 1.6}%"
  )
}

test "at 17:00 there's nothing to count yet" {
  tab = open_at(0)
  expect text_of(tab, ".pooled .readout dt + dd") == "0|0|0 km|–"
  expect tab.is_visible("0 of 160 riders busy, and 0 with a passenger")
}

test "Average pickup says that it's as planned, and How it works says what that counts" {
  tab = open_at(3600)
  expect text_of(tab, ".pickup dd") == "4:12|minutes, as planned|1:54|minutes, as planned"
  tab.type("Time", "1800")
  expect text_of(tab, ".pickup dd") == "2:48|minutes, as planned|1:44|minutes, as planned"
  tab.click("How it works")
  expect text_of(tab, "dialog").contains(
    "counts every pickup that a rider has been sent on, at its whole planned length, even if it's"
      + " canceled or still under way."
  )
  expect text_of(tab, "dialog").contains("counts only people who were picked up")
}

test "no figure or line under one is cut off, from a small phone to a desk" {
  set_time_limit(300s)
  tab = open_at(3600, link: each("/", "/?weather=monsoon&riders=240"))

  // Some of these only just have room for four figures in a row.
  for across in [320, 390, 465, 480, 500, 701, 938, 954, 960, 1101, 1236, 1252, 1280, 1440] {
    tab.resize(across, 800)
    expect not tab.overflows_horizontally(css(".readout, .readout *"))
    panels = tab.bounding_boxes(css(".readout"))
    for i, last in tab.bounding_boxes(css(".pickup")) {
      expect last.x + last.width <= panels[i].x + panels[i].width - 10.0
    }
  }
}

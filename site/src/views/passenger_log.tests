import test_tabs { css }
import ../dispatch/run { Run }
import ../testing/page { clock_on, open_at, text_of }
import ../testing/recount { is_carrying }
import ../testing/samples { pooled, run_of, usual }

with test_tabs

fn is_served(run: Run, request: Size) -> Bool {
  run.ledger.match_for(request) is some(made) and made.trip is not none and made.ends_at() <= 3600
}

fn is_lost(run: Run, request: Size) -> Bool {
  asked = run.evening.requests[request]
  made = run.ledger.match_for(request) else return asked.match_by <= 3600
  made.trip is none and asked.pickup_by <= 3600
}

fn is_open(run: Run, request: Size) -> Bool {
  not is_served(run, request) and not is_lost(run, request)
}

fn only_served_by(run: Run, other: Run) -> List<Int> {
  List
    .filled_by(run.evening.requests.size, request => request)
    .filter(request => is_served(run, request) and is_lost(other, request))
}

test "the log says who's served by one policy alone, and a row has both of their waits" {
  (nearest, ours) = (run_of(usual, :nearest_rider), run_of(usual, pooled(2000, 10)))
  (gained, lost) = (only_served_by(ours, nearest), only_served_by(nearest, ours))
  tab = open_at(0)
  tab.click("Every passenger")
  expect text_of(tab, ".summary b")
    == "{gained.size} are served only by pooling|{lost.size} only by nearest rider"
  unfinished = List
    .filled_by(ours.evening.requests.size, id => is_open(nearest, id) or is_open(ours, id))
    .count(it => it)
  expect text_of(tab, ".summary").contains("Another {unfinished} are still waiting or riding")

  request =
    gained.first_where(id => id > 500 and nearest.ledger.match_for(id) is none) else panic("nobody")
  asked = ours.evening.requests[request]
  made = ours.ledger.match_for(request) else panic("they have no match")
  tab.type(css("input[type=search]"), "{request + 1}")
  expect tab.texts(css("tbody tr:first-of-type td")) == [
    "#{request + 1}",
    words.clock(asked.at),
    "Gave up unmatched",
    words.minutes(asked.match_by - asked.at),
    "Completed",
    words.minutes(made.approach.arrives - asked.at),
    "Only pooled",
  ]
}

test "a row shows a passenger who canceled in pickup, and one who's still riding at 18:00" {
  run = run_of(usual, :nearest_rider)
  late = run.ledger.matches.filter(made => made.request > 500)
  canceled = late.first_where(made => made.trip is none) else panic("nobody canceled")
  riding = late.first_where(made => is_carrying(made, 3600)) else panic("nobody is riding")
  tab = open_at(0)
  tab.click("Every passenger")
  for (made, label, until) in [
    (canceled, "Canceled in pickup", run.evening.requests[canceled.request].pickup_by),
    (riding, "Riding", riding.approach.arrives),
  ] {
    tab.type(css("input[type=search]"), "{made.request + 1}")
    expect tab.texts(css("tbody tr:first-of-type td"))[2..4]
      == [label, words.minutes(until - run.evening.requests[made.request].at)]
  }
}

test "Follow plays a passenger's evening slowly from when they ask, until it's dismissed" {
  tab = open_at(3600)
  tab.click("Every passenger")
  tab.click("Follow passenger 7")
  asked_at = run_of(usual, :nearest_rider).evening.requests[6].at
  expect clock_on(tab) == words.clock(asked_at) and tab.is_visible("Pause")
  expect tab.attribute("10×", "aria-pressed") == "true"
  expect text_of(tab, ".story b") == "Passenger #7|Passenger #7"
  tab.click("Stop following, under Pooled")
  expect tab.count(css(".story")) == 0
}

test "the search finds a passenger by their number as the page writes it" {
  tab = open_at(0)
  tab.click("Every passenger")
  tab.type(css("input[type=search]"), "#773")
  expect text_of(tab, "tbody td:first-of-type") == "#773"
}

test "whatever any part of the page calls a passenger, searching for that puts them first" {
  set_time_limit(120s)
  number = each(1, 12, 1024)
  tab = open_at(0)
  tab.click("Every passenger")
  tab.type(css("input[type=search]"), "{number}")
  in_log = tab.texts(css("tbody td:first-of-type"))[0]
  tab.click("Follow passenger {number}")
  in_story = text_of(tab, ".pooled .story b").replace("Passenger ", "")
  tab.click("Inside a pool")
  tab.click("Next pool")
  in_pool = tab.texts(css(".matrix th")).first_where(name => name.ends_with("{number}"))
    else panic("they aren't in the next pool")

  tab.click("Every passenger")
  for name in [in_log, in_story, in_pool] {
    tab.type(css("input[type=search]"), name)
    expect tab.texts(css("tbody td:first-of-type")).first() == in_log
  }
}

test "Served by counts each group, and choosing one lists just those" {
  set_time_limit(120s)
  tab = open_at(0)
  tab.click("Every passenger")
  tab.click("Filter by Served by")
  expect text_of(tab, "[role=tabpanel] label:has([type=checkbox])")
    == "Both 829|Only pooled 309|Only nearest rider 28|Neither 73|Still open at 18:00 100"
  tab.click("Only nearest rider")
  expect tab.is_visible("1–10 of 28")
  expect text_of(tab, "tbody tr:first-of-type td")
    == "#352|17:17:32|Completed|6:19|Gave up unmatched|0:43|Only nearest rider"
}

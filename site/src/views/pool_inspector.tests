import test_tabs { BrowserTab, css, open_tab, wait }
import ../testing/page { clock_on, open_at, path_of, text_of }
import ../testing/samples { pooled, run_of, usual }
import ../world/city { City }
import ../world/streets { Corner }

with test_tabs

fn seconds_in(text: Str) -> Int {
  (minutes, seconds) = text.replace(" matched", "").cut(':')
  (minutes.to_int() else panic("no minutes")) * 60
    + ((seconds else "").to_int() else panic("no seconds"))
}

test "the pool that's shown has the matches that were really made" {
  tab = open_at(2107)
  tab.click("Inside a pool")
  run = run_of(usual, pooled(2000, 10))
  made = run.ledger.matches.filter(sent => sent.made_at() == 2100)
  busy = run.ledger.matches.count(sent => sent.made_at() < 2100 < sent.ends_at())
  total = made.sum(sent => sent.pickup_seconds)
  expect made.size > 1
  expect text_of(tab, ".working h3").starts_with("17:35:00: ")
  expect text_of(tab, ".working h3").ends_with(", {160 - busy} riders free")
  expect text_of(tab, "li.solved")
    == "Solved as one problem: {made.size} matches, {total / 60}:{(total % 60).zero_pad(2)} of pickups"
  expect tab.texts(css("td.solved")).map(seconds_in)
    == made.sorted_by(sent => sent.rider).map(sent => sent.pickup_seconds)

  for sent in made {
    expect tab.texts(css(".matrix th")).has("Rider {sent.rider + 1}")
    expect tab.texts(css(".matrix th")).has("#{sent.request + 1}")
    from = streets.position(sent.approach.from)
    expect path_of(tab, "path.solved").contains(shapes.line([from]) + "L")
  }
}

test "the pool has everyone who was waiting, and each time is by its passenger and its rider" {
  // With the tighter radius, some of them have nobody in reach.
  (stop, radius) = each(("1", 700), ("4", 2000))
  tab = open_at(2100)
  tab.type("Pickup radius", stop)
  tab.click("Inside a pool")
  (city, run) = (City(), run_of(usual, pooled(radius, 10)))
  var corners = copy run.evening.starts, is_free = List.filled(160, true)
  var is_waiting = run.evening.requests.map(asked => asked.at <= 2100 < asked.match_by)
  for made in run.ledger.matches.filter(sent => sent.made_at() < 2100) {
    (corners[made.rider], is_free[made.rider]) = (made.last_leg().to, made.ends_at() <= 2100)
    is_waiting[made.request] = false
  }

  origins = run.evening.requests.map(asked => asked.origin)
  expect text_of(tab, ".working h3").contains(": {is_waiting.count(it => it)} passengers waiting")
  expect path_of(tab, ".pool-map .passengers") == dots_at(origins, is_waiting)
  expect path_of(tab, ".pool-map .riders") == dots_at(corners, is_free)

  // In the downpour, riders do 6 meters a second.
  var times = List<Text>()
  for rider in numbered(tab, "tbody th", "Rider ") {
    for request in numbered(tab, "thead th[scope=col]", "#") {
      meters = city.meters(corners[rider], origins[request])
      times.push(if meters <= radius { words.minutes(meters.ceil_div(6)) } else { "·" })
    }
  }

  expect times.size > 4
  expect tab.texts(css(".matrix td")).map(cell => cell.replace(" matched", "")) == times
}

fn dots_at(corners: [Corner], is_shown: [Bool]) -> Text {
  var points = List<Point>()
  for id, corner in corners {
    if is_shown[id] { points.push(streets.position(corner)) }
  }

  shapes.dots(points)
}

// The positions of the people whom these headings name, who are numbered from 1.
fn numbered(tab: BrowserTab, selector: Str, prefix: Str) -> List<Int> {
  tab.texts(css(".matrix {selector}"))
    .map(text => (text.strip_prefix(prefix)?.to_int() else panic("no number")) - 1)
}

test "stepping through pools pauses the clock, and stops at each end of the hour" {
  tab = open_tab("/")
  tab.click("Inside a pool")
  expect tab.is_visible("Play")
  tab.click("Play")
  tab.click("Next pool")
  expect clock_on(tab) == "17:08:10" and tab.is_visible("Play")
  tab.click("Previous pool")
  expect clock_on(tab) == "17:08:00"

  tab.type("Time", "0")
  expect tab.is_disabled("Previous pool") and tab.count(css(".nothing")) == 1
  tab.type("Time", "3600")
  expect tab.is_disabled("Next pool")
}

test "a longer window leaves fewer pools, and the inspector moves to one of them" {
  tab = open_at(3599)
  tab.click("Inside a pool")
  tab.type("Pool requests for", "5")
  expect text_of(tab, ".working h3").starts_with("17:59:15: ")
}

test "a pool where solving wins has more matches, or a minute less of pickups" {
  tab = open_at(3600)
  tab.click("Inside a pool")
  var previous = ""
  for _ in 0..5 {
    tab.click("Find one where solving wins")
    expect clock_on(tab) > previous
    previous = clock_on(tab)
    solved = tab.texts(css("td.solved")).map(seconds_in)
    in_order = tab.texts(css("td.in-order")).map(seconds_in)
    expect solved.size > in_order.size
      or (solved.size == in_order.size and solved.sum() + 60 <= in_order.sum())

    expect text_of(tab, "li.in-order").contains(": {in_order.size} match")
    expect text_of(tab, "li.in-order").ends_with(", {words.minutes(in_order.sum())} of pickups")
    expect path_of(tab, "path.in-order").bytes.count(byte => byte == 'M') == in_order.size
    expect path_of(tab, "path.in-order") != path_of(tab, "path.solved")
  }
}

test "a pool with no match doesn't promise the next one to someone who gives up before it" {
  run = run_of(usual, pooled(400, 10))
  held = run.rounds.first_where(round => {
    round.plan.all(choice => choice is none)
      and round.roll.passengers.any(
        person => run.evening.requests[person.id].match_by <= round.roll.at + 10
      )
  }) else panic("there's no such pool")

  tab = open_at(held.roll.at)
  tab.type("Pickup radius", "0")
  tab.click("Inside a pool")
  expect text_of(tab, ".nothing").ends_with("stays for the next, unless they give up first.")
}

test "the table says so when two of the seven matches are out of sight" {
  set_time_limit(120s)
  tab = open_at(2100)
  tab.resize(1440, 900)
  tab.click("Inside a pool")
  wait(100ms)
  box = tab.bounding_box(css(".matrix"))
  expect tab.bounding_boxes(css("td.solved")).count(cell => not cell.overlaps(box)) == 2
  expect text_of(tab, ".more span") == "Scroll sideways for all 13 passengers"
}

test "the table says that there's more just when it's cut off, as the pool or the window changes" {
  set_time_limit(300s)
  tab = open_at(0)
  tab.click("Inside a pool")
  var seen = Set<(Bool, Bool)>()
  for across in [1440, 360] {
    tab.resize(across, 900)
    for second in [10, 20, 300, 900, 1500, 2100] {
      tab.type("Time", "{second}")
      wait(100ms)
      (box, all) = (tab.bounding_box(css(".matrix")), tab.bounding_box(css(".matrix table")))
      (is_wider, is_taller) = (all.width > box.width + 0.5, all.height > box.height + 0.5)
      expect text_of(tab, ".more").contains("Scroll sideways") == is_wider
      expect text_of(tab, ".more").contains("Scroll down") == is_taller
      _ = seen.add((is_wider, is_taller))
    }
  }

  expect seen.size == 4
}

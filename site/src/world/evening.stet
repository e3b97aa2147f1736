// Everything that happens to a fleet, whatever its policy: the rain, the requests, and how patient
// each passenger is. It's all drawn before any dispatching, so no policy can affect it.
import random { Rng }
import ./city { City }
import ./streets { Corner, columns, corner_at, rows }
import ./weather { Storm, hour }

pub type FleetSize = Int where 1 <= it <= 300

pub const fleet_sizes: List<FleetSize> = [80, 100, 120, 140, 160, 180, 200, 220, 240]

pub const days_in_year = 365

pub type Day = Int where 1 <= it <= days_in_year

// The day that's this many later. Day 1 follows the last of the year.
pub fn day_after(day: Day, later: Size) -> Day { (day - 1 + later) % days_in_year + 1 }

// `day` seeds the random numbers, so one scenario always gives the same evening.
pub data Scenario { storm: Storm, fleet_size: FleetSize, day: Day }

pub fn Scenario.next_day(self) -> Scenario { Scenario { ..self, day: day_after(@day, 1) } }

// A passenger cancels at `match_by` if they have no rider, and at `pickup_by` if theirs hasn't
// come.
pub data Request { at: Int, origin: Corner, destination: Corner, match_by: Int, pickup_by: Int }
  where at < match_by <= at + longest_wait_for_match and match_by < pickup_by

pub const shortest_wait_for_match = 30
pub const longest_wait_for_match = 75
pub const shortest_wait_for_pickup = 360
pub const longest_wait_for_pickup = 780

pub const dry_requests_a_minute = 18.0
pub const shortest_trip = 700
pub const longest_trip = 2400

// People gather round these places, each of which is at a column and a row.
pub table Hub | label: Str        | column: Int | row: Int {
  station     | "Central Station" | 8           | 7
  market      | "Night Market"    | 9           | 15
  offices     | "Office Quarter"  | 20          | 4
  campus      | "University"      | 21          | 15
}

// `starts` has the corner where each rider is at 17:00.
pub type Evening {
  pub readonly storm: Storm,
  pub readonly requests: List<Request>,
  pub readonly starts: List<Corner>,
}
  claim are_in_order(@requests)

pub spec fn are_in_order(requests: [Request]) -> Bool {
  every later in 0..requests.size {
    every earlier in 0..later { requests[earlier].at <= requests[later].at }
  }
}

pub fn Evening.of(
  storm: Storm,
  take requests: List<Request>,
  take starts: List<Corner>,
) -> Evening {
  claim result.storm == storm and result.starts == old starts
  claim is_permutation(result.requests, old requests)

  requests.sort_by(request => request.at)
  Evening { storm, requests, starts }
}

pub fn Evening.new(city: City, scenario: Scenario) -> Evening {
  claim result.storm == scenario.storm and result.starts.size == scenario.fleet_size
  claim is_permutation(result.requests, draw_requests(city, scenario.storm, scenario.day))

  // Riders and requests have separate streams, so a larger fleet faces the same requests.
  var for_riders = random.stream(scenario.day, 0), starts = List<Corner>()
  for _ in 0..scenario.fleet_size { starts.push(draw_place(edit for_riders)) }

  Evening.of(scenario.storm, draw_requests(city, scenario.storm, scenario.day), starts)
}

fn draw_requests(city: City, storm: Storm, day: Int) -> List<Request> {
  var rng = random.stream(day, 1), requests = List<Request>(), clock = 0.0
  loop {
    a_second = dry_requests_a_minute / 60.0 * storm.demand(clock.to_int_clamped(0, hour))
    clock -= (1.0 - rng.float()).ln() / a_second
    if clock >= F64(hour) { return requests }
    requests.push(draw_request(city, edit rng, clock.to_int_clamped(0, hour)))
  }
}

fn draw_request(city: City, edit rng: Rng, at: Int) -> Request {
  origin = draw_place(edit rng)
  var destination = origin
  while not (shortest_trip <= city.meters(origin, destination) <= longest_trip) {
    destination = draw_place(edit rng)
  }

  match_by = at + rng.between(shortest_wait_for_match, longest_wait_for_match)
  pickup_by = at + rng.between(shortest_wait_for_pickup, longest_wait_for_pickup)
  Request { at, origin, destination, match_by, pickup_by }
}

fn draw_place(edit rng: Rng) -> Corner {
  if rng.chance(0.6) { return rng.below(streets.corner_count) }
  hub = Hub.all[rng.below(Hub.all.size)]
  column = (F64(hub.column) + rng.normal() * 2.0).round().to_int_clamped(0, columns - 1)
  row = (F64(hub.row) + rng.normal() * 2.0).round().to_int_clamped(0, rows - 1)
  corner_at(column, row)
}

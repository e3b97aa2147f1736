// How times, distances and outcomes are written.
import ../dispatch/policy { Policy, Settings, no_limit, no_wait }
import ../report/tally { Fleet }

// The time of day, for a second of the simulated hour.
pub fn clock(second: Int) -> Text { "{short_clock(second)}:{(second % 60).zero_pad(2)}" }

pub fn short_clock(second: Int) -> Text { "{17 + second / 3600}:{(second / 60 % 60).zero_pad(2)}" }

pub fn minutes(seconds: Int) -> Text { "{seconds / 60}:{(seconds % 60).zero_pad(2)}" }

pub fn distance(meters: Int) -> Text {
  if meters < 1000 { "{meters} m" } else { "{(F64(meters) / 1000.0).to_fixed(1)} km" }
}

pub fn radius(meters: Int) -> Text {
  if meters == no_limit { "No limit" } else { distance(meters) }
}

pub fn window(seconds: Int) -> Text {
  if seconds == no_wait { "No wait" } else { "{seconds} s" }
}

pub fn setting(settings: Settings) -> Text {
  reach = if settings.radius == no_limit { "no radius" } else { distance(settings.radius) }
  "{reach}, {window(settings.window).lower_ascii()}"
}

pub fn policy(policy: Policy) -> Text {
  if policy is :nearest_rider { "Nearest rider" } else { "Pooled" }
}

pub fn signed(number: Int) -> Text {
  if number == 0 { return "0" }
  "{if number > 0 { "+" } else { "−" }}{number.abs().with_commas()}"
}

// The mean of `count` numbers that add up to `total`, to one decimal, with halves away from zero.
pub fn mean(total: Int, count: Int) -> Text { with_one_decimal(total, count, "") }

pub fn signed_mean(total: Int, count: Int) -> Text { with_one_decimal(total, count, "+") }

fn with_one_decimal(total: Int, count: Int, plus: Str) -> Text {
  tenths = total.abs().mul_div(10, count, :half_up) else panic("there's no mean of nothing")
  if tenths == 0 { return "0.0" }
  "{if total < 0 { "−" } else { plus }}{(tenths / 10).with_commas()}.{tenths % 10}"
}

// Says how one number of trips compares with another, as in "3 more trips than".
pub fn trips_against(trips: Int, other: Int) -> Text {
  if trips == other { return "as many trips as" }
  word = if trips > other { "more" } else { "fewer" }
  "{(trips - other).abs().with_noun("{word} trip", "{word} trips")} than"
}

// Names days in the order given, joining those in a row, but not across the year's end.
pub fn days(numbers: [Int]) -> Text {
  var spans = List<Text>(), start = 0
  for i, day in numbers {
    if numbers.get(i + 1) == day + 1 { continue }
    spans.push(if i == start { "{day}" } else { "{numbers[start]} to {day}" })
    start = i + 1
  }

  "{if numbers.size == 1 { "day" } else { "days" }} {listed(spans)}"
}

fn listed(parts: [Text]) -> Text {
  if parts.size < 2 { return parts.join("") }
  "{parts[..parts.size - 1].join(", ")} and {parts[parts.size - 1]}"
}

pub fn fleet_summary(fleet: Fleet) -> Text {
  busy = fleet.size - fleet.free()
  who = if fleet.free() == 0 { "All {busy} riders" } else { "{busy} of {fleet.size} riders" }
  link = if fleet.driving_empty > fleet.carrying { "but only" } else { "and" }
  "{who} busy, {link} {fleet.carrying} with a passenger"
}

expect clock(0) == "17:00:00" and clock(754) == "17:12:34" and clock(3600) == "18:00:00"
expect distance(999) == "999 m" and distance(1460) == "1.5 km" and minutes(65) == "1:05"
expect signed(1200) == "+1,200" and signed(-3) == "−3" and signed(0) == "0"
expect mean(11_746, 10) == "1,174.6" and mean(19_999, 20) == "1,000.0" and mean(1, 3) == "0.3"
expect signed_mean(45, 20) == "+2.3" and signed_mean(-45, 20) == "−2.3"
expect signed_mean(-1, 20) == "−0.1" and signed_mean(0, 7) == "0.0"
expect signed_mean(-1, 21) == "0.0" and signed_mean(1, 21) == "0.0"
expect trips_against(5, 4) == "1 more trip than" and trips_against(2, 4) == "2 fewer trips than"
expect trips_against(4, 4) == "as many trips as"
expect days([1]) == "day 1" and days([1, 2, 3]) == "days 1 to 3" and days([8, 9]) == "days 8 to 9"
expect days([365, 1]) == "days 365 and 1" and days([364, 365, 1, 2]) == "days 364 to 365 and 1 to 2"
expect days([1, 101, 102]) == "days 1 and 101 to 102" and days([3, 2, 1]) == "days 3, 2 and 1"
expect days([8, 9, 10, 363, 364, 365, 1, 2]) == "days 8 to 10, 363 to 365 and 1 to 2"
expect days([6, 7, 1, 2, 3, 4, 5]) == "days 6 to 7 and 1 to 5"

expect fleet_summary(Fleet { size: 9, carrying: 2, driving_empty: 7 })
  == "All 9 riders busy, but only 2 with a passenger"

expect fleet_summary(Fleet { size: 9, carrying: 4, driving_empty: 1 })
  == "5 of 9 riders busy, and 4 with a passenger"

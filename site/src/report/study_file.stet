// A study's finished evenings, as a CSV file.
import csv
import ../dispatch/policy { Policy, no_limit, no_wait }
import ../world/evening { Scenario }
import ./measures { Figures }
import ./study { Results, policies }

// An empty radius is no limit, and a pool time of 0 is no wait.
data Row {
  weather: Text,
  riders: Int,
  day: Int,
  policy: Text,
  radius_m: Int?,
  pool_s: Int,
  trips: Int,
  cancellations: Int,
  empty_km: Int,
  wait_s: Int,
}

Row is csv.Csv

fn Row.of(results: Results, policy: Policy) -> Row {
  Scenario { storm, fleet_size, day } = results.scenario
  Figures { trips, cancellations, empty_km, wait } = results.under(policy)
  settings = policy.settings()
  Row {
    weather: storm.name,
    riders: fleet_size,
    day,
    policy: if policy is :nearest_rider { "nearest" } else { "pooled" },
    radius_m: if settings.radius == no_limit { none } else { settings.radius },
    pool_s: if settings.window == no_wait { 0 } else { settings.window },
    trips,
    cancellations,
    empty_km,
    wait_s: wait,
  }
}

pub fn text(evenings: [Results]) -> Text {
  var file = csv.Writer.for_people(',', line_ending: :lf)
  file.write_header<Row>()
  for results in evenings {
    for policy in policies {
      file.write_record(Row.of(results, policy)) catch _ { panic("every field fits a cell") }
    }
  }

  file.take_text()
}

// How each request had turned out by the end of the hour, under both policies.
import fields
import ../dispatch/comparison { Comparison }
import ../dispatch/run { Run }
import ../world/weather { hour }
import ./stage { Stage, is_at }

// A request is `unfinished` if it's still open at 18:00 under either policy.
pub table ServedBy | label: Str {
  both             | "Both"
  only_pooled      | "Only pooled"
  only_nearest     | "Only nearest rider"
  neither          | "Neither"
  unfinished       | "Still open at 18:00"
}

table served_by(nearest: Stage, pooled: Stage) -> ServedBy {
  :completed            | :completed            => :both
  :gave_up or :canceled | :completed            => :only_pooled
  :completed            | :gave_up or :canceled => :only_nearest
  :gave_up or :canceled | :gave_up or :canceled => :neither
  _                     | _                     => :unfinished
}

// `wait` is the seconds from asking until being picked up or canceling, if either has happened.
pub data Fate { stage: Stage, wait: Int? }

// Passengers are numbered from 1. `name` is the number as it's shown, for the log's search to find.
pub data Fates {
  number: Int,
  name: Text,
  asked_at: Int,
  nearest: Fate,
  pooled: Fate,
  served_by: ServedBy,
}

pub ServedBy is fields.Fields
pub Fate is fields.Fields
pub Fates is fields.Fields

fn fate_of(run: Run, request: Size) -> Fate {
  asked = run.evening.requests[request]
  last = stage.of_passenger(run, request, hour)
  until: Int? = match last {
    :gave_up => asked.match_by
    :canceled => asked.pickup_by
    :riding | :completed => run.ledger.match_for(request).map(made => made.approach.arrives)
    :yet_to_ask | :waiting | :rider_coming => none
  }

  Fate { stage: last, wait: until.map(second => second - asked.at) }
}

pub fn of_everyone(comparison: Comparison) -> List<Fates> {
  // Each request has one row, which has that same request's stage under each policy.
  claim result.size == comparison.pooled.evening.requests.size
  claim every request, row in result {
    row.number == request + 1
      and row.asked_at == comparison.pooled.evening.requests[request].at
      and is_at(comparison.nearest, request, hour, row.nearest.stage)
      and is_at(comparison.pooled, request, hour, row.pooled.stage)
  }

  requests = comparison.nearest.evening.requests
  List.filled_by(requests.size, request => {
    (nearest, pooled) = (fate_of(comparison.nearest, request), fate_of(comparison.pooled, request))
    Fates {
      number: request + 1,
      name: "#{request + 1}",
      asked_at: requests[request].at,
      served_by: served_by(nearest.stage, pooled.stage),
      nearest,
      pooled,
    }
  })
}

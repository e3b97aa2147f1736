// What a page test expects, worked out from a run's matches alone. These look like report/'s
// counts, and must stay apart from them, or one slip would change both.
import ../dispatch/ledger { Match }
import ../dispatch/run { Run }

pub fn completed_by(run: Run, now: Int) -> Int {
  run.ledger.matches.count(made => made.trip is some(trip) and trip.arrives <= now)
}

pub fn canceled_by(run: Run, now: Int) -> Int {
  run.ledger.matches.count(made => {
    made.trip is none and run.evening.requests[made.request].pickup_by <= now
  })
}

pub fn gave_up_by(run: Run, now: Int) -> Int {
  run.evening.requests.count(request => request.match_by <= now)
    - run.ledger.matches.count(made => run.evening.requests[made.request].match_by <= now)
}

pub fn is_carrying(made: Match, now: Int) -> Bool {
  made.trip is some(trip) and trip.departs <= now < trip.arrives
}

pub fn is_driving_empty(made: Match, now: Int) -> Bool {
  made.approach.departs <= now < made.approach.arrives
}

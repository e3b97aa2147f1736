// Evenings, runs and studies for tests to share. They're plain values, and need no page.
import ../dispatch/policy { Policy, Settings }
import ../dispatch/run { Run }
import ../report/study { Length, Results, Study }
import ../world/city { City }
import ../world/evening { Evening, Request, Scenario }
import ../world/streets { Corner, corner_at }

// The evening that the page opens with.
pub const usual = Scenario { storm: :downpour, fleet_size: 160, day: 1 }

pub fn pooled(radius: Int, window: Int) -> Policy { :pooled(Settings { radius, window }) }

pub fn run_of(scenario: Scenario, policy: Policy) -> Run {
  city = City()
  Run(city, Evening(city, scenario), policy)
}

// Evenings that are made by hand keep to one avenue, where a block is about 200 meters.
pub fn on_avenue(column: Int) -> Corner { corner_at(column, 7) }

// Someone on the avenue, who waits this many seconds for a match and for their pickup.
pub fn asking(at: Int, column: Int, for_match: Int = 60, for_pickup: Int = 600) -> Request {
  Request {
    at,
    origin: on_avenue(column),
    destination: corner_at(8, 12),
    match_by: at + for_match,
    pickup_by: at + for_pickup,
  }
}

// Two riders and three passengers on a dry avenue. The first is carried, the second cancels while
// their rider is on the way, and the third finds nobody free.
pub fn small_run(city: City) -> Run {
  requests: List<Request> = [
    asking(10, 8, for_match: 30, for_pickup: 590),
    asking(20, 14, for_match: 30, for_pickup: 60),
    asking(30, 3, for_match: 30, for_pickup: 570),
  ]
  Run(city, Evening.of(:dry, requests, [on_avenue(0), on_avenue(6)]), :nearest_rider)
}

pub fn finished(take study: Study) -> Study {
  while not study.is_finished() { study = study.advanced() }

  study
}

pub fn study_of(first: Scenario, length: Length) -> Study { finished(Study(first, length)) }

// This many evenings in a row, from the usual one.
pub fn downpours(length: Length) -> List<Results> { study_of(usual, length).evenings }

// Helpers for page tests. What they expect is worked out from a run's matches alone, and not by the
// code that the page's figures come from.
import test_tabs { BrowserTab, css, open_tab }
import ./dispatch/ledger { Match }
import ./dispatch/policy { Policy, Settings }
import ./dispatch/run { Run }
import ./world/city { City }
import ./world/evening { Evening, Scenario }

pub const usual = Scenario { storm: :downpour, fleet_size: 160, day: 1 }

pub fn pooled(radius: Int, window: Int) -> Policy { :pooled(Settings { radius, window }) }

pub fn run_of(scenario: Scenario, policy: Policy) -> Run {
  city = City()
  Run(city, Evening(city, scenario), policy)
}

pub fn completed_by(run: Run, now: Int) -> Int {
  run.ledger.matches.count(made => made.trip is some(trip) and trip.arrives <= now)
}

pub fn canceled_by(run: Run, now: Int) -> Int {
  run.ledger.matches.count(made => {
    made.trip is none and run.evening.requests[made.request].pickup_by <= now
  })
}

pub fn gave_up_by(run: Run, now: Int) -> Int {
  run.evening.requests.count(request => request.match_by <= now)
    - run.ledger.matches.count(made => run.evening.requests[made.request].match_by <= now)
}

pub fn is_carrying(made: Match, now: Int) -> Bool {
  made.trip is some(trip) and trip.departs <= now < trip.arrives
}

pub fn is_driving_empty(made: Match, now: Int) -> Bool {
  made.approach.departs <= now < made.approach.arrives
}

pub fn open_at(second: Int) -> BrowserTab {
  tab = open_tab("/")
  tab.click("Pause")
  tab.type("Time", "{second}")
  tab
}

pub fn text_of(tab: BrowserTab, selector: Str) -> Text { tab.texts(css(selector)).join("|") }

// A drawing's path, or nothing if there's no such element.
pub fn path_of(tab: BrowserTab, selector: Str) -> Text { tab.attribute(css(selector), "d") else "" }

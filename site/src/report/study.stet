// Nearest rider and every setting, on several evenings in a row.
import ../dispatch/policy { Policy, offered }
import ../dispatch/run { Run }
import ../world/city { City }
import ../world/evening { Evening, Scenario }
import ./measures { Figures }

// Nearest rider, and then the settings by radius and by pool time.
pub const policies: List<Policy> =
  [Policy.nearest_rider] + offered.map(settings => Policy.pooled(settings))

pub type Length = Int where 1 <= it <= 20

pub const lengths: List<Length> = [5, 10, 20]

// How one evening came out under each policy.
pub data Results { scenario: Scenario, runs: Map<Policy, Figures> = Map() }

pub fn Results.under(self, policy: Policy) -> Figures {
  @runs.get(policy) else panic("a finished evening has every policy")
}

fn Results.is_whole(self) -> Bool { policies.all(policy => @runs.has(policy)) }

// Each figure is of the run that the console shows if it's set to that evening and policy.
spec fn are_as_shown(results: Results) -> Bool {
  every policy, figures in results.runs {
    figures == Figures.at_end(Run(City(), Evening(City(), results.scenario), policy))
  }
}

spec fn is_days_after(later: Scenario, first: Scenario, days: Int) -> Bool {
  later.storm == first.storm
    and later.fleet_size == first.fleet_size
    and later.day == (first.day - 1 + days) % 365 + 1
}

// The evening that's under way is private, so nothing can be shown of it until it's whole.
pub type Study {
  pub readonly first: Scenario,
  pub readonly length: Length,
  pub readonly evenings: List<Results>,
  under_way: Results,
}
  claim @evenings.size <= @length
  claim every days, results in @evenings { is_days_after(results.scenario, @first, days) }
  claim every results in @evenings {
    are_as_shown(results) and every policy in policies { results.runs.has(policy) }
  }
  claim is_days_after(@under_way.scenario, @first, @evenings.size) and are_as_shown(@under_way)

// No evening weighs twice in a mean, even round the year's end.
pub proof fn has_no_day_twice(study: Study, one: Size, other: Size) {
  require one < other < study.evenings.size
  claim study.evenings[one].scenario.day != study.evenings[other].scenario.day
}

pub fn Study.new(first: Scenario, length: Length) -> Study {
  claim result.first == first and result.length == length and result.evenings.is_empty()

  Study { first, length, evenings: [], under_way: Results { scenario: first } }
}

pub fn Study.is_finished(self) -> Bool { @evenings.size == @length }

// A step is kept short, since the page has to take it itself if there's no worker.
const runs_in_a_step = 5

// The study a few runs further on. This runs in a worker, where it's quicker to build the city
// again than to be sent a copy.
pub fn Study.advanced(take self) -> Study {
  require not @is_finished()
  claim result.first == old @first and result.length == old @length
  claim old @evenings.size <= result.evenings.size <= old @evenings.size + 1
  claim every days, results in old @evenings { identical(result.evenings[days], results) }

  results = with_more_runs(@under_way)
  if not results.is_whole() { return Study { ..self, under_way: results } }
  under_way = Results { scenario: results.scenario.next_day() }
  Study { ..self, evenings: @evenings + [results], under_way }
}

fn with_more_runs(so_far: Results) -> Results {
  proved require are_as_shown(so_far)
  claim result.scenario == so_far.scenario and are_as_shown(result)

  city = City()
  evening = Evening(city, so_far.scenario)
  var results = copy so_far
  for _ in 0..runs_in_a_step {
    next = policies.first_where(policy => not results.runs.has(policy)) else break
    results.runs[next] = Figures.at_end(Run(city, evening, next))
  }

  results
}

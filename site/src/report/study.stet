// Nearest rider and every setting, on several evenings.
import ../dispatch/policy { Policy, offered }
import ../dispatch/run { Run }
import ../world/city { City }
import ../world/evening { Day, Evening, FleetSize, Scenario, day_after }
import ../world/weather { Storm }
import ./measures { Figures }

// Nearest rider, and then the settings by radius and by pool time.
pub const policies: List<Policy> =
  [Policy.nearest_rider] + offered.map(settings => Policy.pooled(settings))

pub type Length = Int where 1 <= it <= 20

pub const lengths: List<Length> = [5, 10, 20]

// How one evening came out under each policy.
pub data Results { scenario: Scenario, runs: Map<Policy, Figures> = Map() }

pub fn Results.under(self, policy: Policy) -> Figures {
  @runs.get(policy) else panic("a finished evening has every policy")
}

fn Results.is_whole(self) -> Bool { policies.all(policy => @runs.has(policy)) }

// Each figure is of the run that the console shows if it's set to that evening and policy.
spec fn are_as_shown(results: Results) -> Bool {
  every policy, figures in results.runs {
    figures == Figures.at_end(Run(City(), Evening(City(), results.scenario), policy))
  }
}

spec fn is_each_once(days: [Day]) -> Bool {
  every later in 0..days.size {
    every earlier in 0..later { days[earlier] != days[later] }
  }
}

pub fn days_from(first: Day, length: Length) -> List<Day> {
  claim result.size == length and is_each_once(result)
  claim every i, day in result {
    day == if first + i <= 365 { first + i } else { first + i - 365 }
  }

  List.filled_by(length, i => day_after(first, i))
}

// `days` are all that the study is to have, and `evenings` are of those that have finished. The
// evening that's under way is private, so nothing can be shown of it until it's whole.
pub type Study {
  pub readonly storm: Storm,
  pub readonly fleet_size: FleetSize,
  pub readonly days: List<Day>,
  pub readonly evenings: List<Results>,
  pub readonly left_out: List<Day> = [],  // Those that it already had, when it was last added to.
  under_way: Map<Policy, Figures> = Map(),
}
  claim @evenings.size <= @days.size and is_each_once(@days)
  claim every i, results in @evenings {
    results.scenario == Scenario { storm: @storm, fleet_size: @fleet_size, day: @days[i] }
  }
  claim every results in @evenings {
    are_as_shown(results) and every policy in policies { results.runs.has(policy) }
  }
  claim if @days.get(@evenings.size) is some(day) {
    scenario = Scenario { storm: @storm, fleet_size: @fleet_size, day }
    are_as_shown(Results { scenario, runs: @under_way })
  }

// No evening weighs twice in a mean, however the study was put together.
pub proof fn has_no_day_twice(study: Study, one: Size, other: Size) {
  require one < other < study.evenings.size
  claim study.evenings[one].scenario.day != study.evenings[other].scenario.day
}

// A day's figures don't depend on whether it was run at once or added, or on what came before it.
pub proof fn same_day_has_same_figures(one: Study, other: Study) {
  require one.storm == other.storm and one.fleet_size == other.fleet_size
  claim every ours in one.evenings {
    every theirs in other.evenings {
      if ours.scenario.day == theirs.scenario.day {
        every policy in policies { ours.runs.get(policy) == theirs.runs.get(policy) }
      }
    }
  }
}

pub fn Study.new(first: Scenario, length: Length) -> Study {
  claim result.storm == first.storm and result.fleet_size == first.fleet_size
  claim result.days == days_from(first.day, length) and result.evenings.is_empty()

  Scenario { storm, fleet_size, day } = first
  Study { storm, fleet_size, days: days_from(day, length), evenings: [] }
}

spec fn has_finished(study: Study, day: Day) -> Bool {
  any results in study.evenings { results.scenario.day == day }
}

// The finished evenings, followed by the days from `first` that aren't among them.
pub fn Study.extended(self, first: Day, length: Length) -> Study {
  claim result.storm == @storm and result.fleet_size == @fleet_size
  claim identical(result.evenings, @evenings)
  claim result.days[@evenings.size..]
    == days_from(first, length).filter(day => not has_finished(self, day))
  claim result.left_out == days_from(first, length).filter(day => has_finished(self, day))

  finished = @days[..@evenings.size]
  asked = days_from(first, length)
  Study {
    ..self,
    days: finished + asked.filter(day => not finished.has(day)),
    left_out: asked.filter(day => finished.has(day)),
    under_way: Map(),
  }
}

pub fn Study.is_finished(self) -> Bool { @evenings.size == @days.size }

// A step is kept short, since the page has to take it itself if there's no worker.
const runs_in_a_step = 5

// The study a few runs further on. This runs in a worker, where it's quicker to build the city
// again than to be sent a copy.
pub fn Study.advanced(take self) -> Study {
  require not @is_finished()
  claim result.storm == old @storm and result.fleet_size == old @fleet_size
  claim result.days == old @days
  claim old @evenings.size <= result.evenings.size <= old @evenings.size + 1
  claim every i, results in old @evenings { identical(result.evenings[i], results) }

  scenario = Scenario { storm: @storm, fleet_size: @fleet_size, day: @days[@evenings.size] }
  results = with_more_runs(Results { scenario, runs: @under_way })
  if not results.is_whole() { return Study { ..self, under_way: results.runs } }
  Study { ..self, evenings: @evenings + [results], under_way: Map() }
}

fn with_more_runs(so_far: Results) -> Results {
  proved require are_as_shown(so_far)
  claim result.scenario == so_far.scenario and are_as_shown(result)

  city = City()
  evening = Evening(city, so_far.scenario)
  var results = copy so_far
  for _ in 0..runs_in_a_step {
    next = policies.first_where(policy => not results.runs.has(policy)) else break
    results.runs[next] = Figures.at_end(Run(city, evening, next))
  }

  results
}

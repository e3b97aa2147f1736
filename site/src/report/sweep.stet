// One evening under every setting that the console offers, and what stands out.
import ../dispatch/policy { Settings, Window, windows }
import ../dispatch/run { Run }
import ../world/city { City, Meters }
import ../world/evening { Evening, Scenario }
import ../world/weather { hour }
import ./tally

// `without_waiting` is what the same radius completes when it's solved every second.
pub data Trial { key settings: Settings, completed: Int, without_waiting: Int }

pub fn Trial.gain_from_waiting(self) -> Int { @completed - @without_waiting }

// Tries one radius with each window. This runs in a worker, where it's quicker to build the city
// again than to be sent a copy.
pub fn try_radius(scenario: Scenario, radius: Meters) -> List<Trial> {
  city = City()
  evening = Evening(city, scenario)
  counts = windows.map(window => completed(city, evening, radius, window))
  List.filled_by(windows.size, i => Trial {
    settings: Settings { radius, window: windows[i] },
    completed: counts[i],
    without_waiting: counts[0],
  })
}

expect windows[0] == 1

fn completed(city: City, evening: Evening, radius: Meters, window: Window) -> Int {
  tally.count_passengers(Run(city, evening, :pooled(Settings { radius, window })), hour).completed
}

pub fn most_trips(trials: [Trial]) -> Trial? {
  claim (result is none) == trials.is_empty()
  claim if result is some(best) {
    trials.has(best) and every trial in trials { trial.completed <= best.completed }
  }

  trials.max_by(trial => trial.completed)
}

// On one evening, a gain of under 2% comes and goes with the luck of who asks where.
pub fn best_wait(trials: [Trial]) -> Trial? {
  trials
    .filter(
      trial => trial.gain_from_waiting() > 0
        and trial.gain_from_waiting() * 50 >= trial.without_waiting
    )
    .max_by(trial => trial.gain_from_waiting())
}

pub fn worst_wait(trials: [Trial]) -> Trial? {
  trials.filter(trial => trial.gain_from_waiting() < 0).min_by(trial => trial.gain_from_waiting())
}

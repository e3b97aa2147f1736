// One evening under every setting that the console offers, and what stands out.
import ../dispatch/policy { Settings, Window, no_wait, windows }
import ../dispatch/run { Run }
import ../world/city { City, Meters }
import ../world/evening { Evening, Scenario }
import ../world/weather { hour }
import ./tally

// `without_waiting` is what the same radius completes when it's solved every second.
pub data Trial { key settings: Settings, completed: Int, without_waiting: Int }

pub fn Trial.gain_from_waiting(self) -> Int { @completed - @without_waiting }

// What the pooled side's figure comes to at 18:00, if the console is set to this.
spec fn trips_if_chosen(scenario: Scenario, settings: Settings) -> Int {
  shown = Run(City(), Evening(City(), scenario), :pooled(settings))
  tally.count_passengers(shown, hour).completed
}

// Tries one radius with each window. This runs in a worker, where it's quicker to build the city
// again than to be sent a copy.
pub fn try_radius(scenario: Scenario, radius: Meters) -> List<Trial> {
  claim result.size == windows.size
  claim every i, trial in result {
    trial.settings == Settings { radius, window: windows[i] }
      and trial.completed == trips_if_chosen(scenario, trial.settings)
      and trial.without_waiting == trips_if_chosen(scenario, Settings { radius, window: 1 })
  }

  city = City()
  evening = Evening(city, scenario)
  counts = windows.map(window => completed(city, evening, radius, window))
  List.filled_by(windows.size, i => Trial {
    settings: Settings { radius, window: windows[i] },
    completed: counts[i],
    without_waiting: counts[0],
  })
}

expect windows[0] == no_wait

fn completed(city: City, evening: Evening, radius: Meters, window: Window) -> Int {
  tally.count_passengers(Run(city, evening, :pooled(Settings { radius, window })), hour).completed
}

pub fn most_trips(trials: [Trial]) -> Trial? {
  claim (result is none) == trials.is_empty()
  claim if result is some(best) {
    trials.has(best) and every trial in trials { trial.completed <= best.completed }
  }

  trials.max_by(trial => trial.completed)
}

spec fn exact_gain(trial: Trial) -> Int { trial.completed - trial.without_waiting }

spec fn is_clear_gain(trial: Trial) -> Bool {
  trial.completed > trial.without_waiting and trial.completed * 100 >= trial.without_waiting * 102
}

// On one evening, a gain of under 2% comes and goes with the luck of who asks where.
pub fn best_wait(trials: [Trial]) -> Trial? {
  claim if result is some(best) { trials.has(best) and is_clear_gain(best) }
  claim every trial in trials {
    if is_clear_gain(trial) {
      result is some(best) and exact_gain(trial) <= exact_gain(best)
    }
  }

  trials
    .filter(
      trial => trial.gain_from_waiting() > 0
        and trial.gain_from_waiting() * 50 >= trial.without_waiting
    )
    .max_by(trial => trial.gain_from_waiting())
}

pub fn worst_wait(trials: [Trial]) -> Trial? {
  claim if result is some(worst) { trials.has(worst) and exact_gain(worst) < 0 }
  claim every trial in trials {
    if exact_gain(trial) < 0 {
      result is some(worst) and exact_gain(worst) <= exact_gain(trial)
    }
  }

  trials.filter(trial => trial.gain_from_waiting() < 0).min_by(trial => trial.gain_from_waiting())
}

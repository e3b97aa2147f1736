// The present evening under every setting, worked out in the background a radius at a time.
import ../dispatch/policy { radii, windows }
import ../report/sweep { Trial }
import ./background { Background }
import ./experiment

pub var done: List<Trial> = []
pub const total = radii.size * windows.size
pub live is_complete = @done.size == total

// The cell of the setting that's being watched always agrees with the figure over its map.
tested claim every trial in @done {
  if trial.settings == experiment.settings {
    trial.completed == experiment.pooled_at_end.passengers.completed
  }
}

task try_everything {
  restart on experiment.scenario

  @done = []

  // Someone who's dragging the fleet's slider will soon want another evening.
  await sleep(400ms)
  scenario = experiment.scenario
  for radius in radii {
    row = match await Background.try_radius(scenario, radius) {
      :done(found) => found
      :canceled => return
      // If no worker can do it, the page does the work itself.
      :no_worker | :timed_out | :malformed => sweep.try_radius(scenario, radius)
    }

    @done.append(row)
  }
}

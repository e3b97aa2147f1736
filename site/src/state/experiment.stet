// What's being simulated, and how it came out. Any change runs the whole hour again.
import ../dispatch/comparison { Comparison }
import ../dispatch/policy { Settings }
import ../report/tally { Tally }
import ../world/city { City }
import ../world/evening { Evening, Scenario }
import ../world/weather { hour }
import ./playback

const usual_scenario = Scenario { storm: :downpour, fleet_size: 160, day: 1 }
const usual_settings = Settings { radius: 2000, window: 10 }

pub var city = Frozen.of(City())
pub var scenario = usual_scenario
pub var comparison = Comparison(@city, Evening(@city, usual_scenario), usual_settings)

pub live settings = @comparison.pooled.policy.settings()

pub live nearest_now = Tally.at(@comparison.nearest, playback.now)
pub live pooled_now = Tally.at(@comparison.pooled, playback.now)
pub live nearest_history = tally.history(@comparison.nearest)
pub live pooled_history = tally.history(@comparison.pooled)
pub live nearest_at_end = Tally.at(@comparison.nearest, hour)
pub live pooled_at_end = Tally.at(@comparison.pooled, hour)

pub fn tune(chosen: Settings) {
  if chosen != @settings { @comparison = @comparison.retuned(@city, chosen) }
}

pub fn set_scenario(chosen: Scenario) {
  if chosen == @scenario { return }
  @scenario = chosen
  @comparison = Comparison(@city, Evening(@city, chosen), @settings)
}

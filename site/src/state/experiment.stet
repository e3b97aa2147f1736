// What's being simulated, and how it came out. Any change runs the whole hour again.
import router
import ../dispatch/comparison { Comparison }
import ../dispatch/policy { Settings }
import ../report/setup { Setup }
import ../report/tally { Tally }
import ../world/city { City }
import ../world/evening { Evening, Scenario }
import ../world/weather { hour }
import ./playback

var linked = Setup.read(name => router.query(name))

pub var city = Frozen.of(City())
pub var scenario = @linked.scenario
pub var comparison = Comparison(@city, Evening(@city, @scenario), @linked.settings)

// The position of the request whose passenger is picked out on both maps.
pub var followed: Size? = none

// The maps show the evening that the controls name, which is the one that the heat map runs again.
tested claim @comparison.pooled.evening == Evening(@city, @scenario)

pub live settings = @comparison.pooled.policy.settings()

pub live nearest_now = Tally.at(@comparison.nearest, playback.now)
pub live pooled_now = Tally.at(@comparison.pooled, playback.now)
pub live nearest_history = tally.history(@comparison.nearest)
pub live pooled_history = tally.history(@comparison.pooled)
pub live nearest_at_end = Tally.at(@comparison.nearest, hour)
pub live pooled_at_end = Tally.at(@comparison.pooled, hour)

pub fn tune(chosen: Settings) {
  if chosen == @settings { return }
  @comparison = @comparison.retuned(chosen)
  update_address()
}

pub fn set_scenario(chosen: Scenario) {
  if chosen == @scenario { return }

  // Only the size of the fleet can change and leave the same passengers.
  if chosen.storm != @scenario.storm or chosen.day != @scenario.day { @followed = none }
  @scenario = chosen
  @comparison = Comparison(@city, Evening(@city, chosen), @settings)
  update_address()
}

// The address always leads back to this experiment, so it can be shared or reloaded.
fn update_address() {
  Scenario { storm, fleet_size, day } = @scenario
  Settings { radius, window } = @settings
  router.replace(
    "?weather={storm.name}&riders={fleet_size}&day={day}&radius={radius}&pool={window}"
  )
}

pub fn follow(request: Size?) { @followed = request }

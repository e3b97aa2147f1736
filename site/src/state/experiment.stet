// What's being simulated, and how it came out.
import ../dispatch/comparison { Comparison }
import ../dispatch/policy { Settings }
import ../world/city { City }
import ../world/evening { Evening, Scenario }

const usual_scenario = Scenario { storm: :downpour, fleet_size: 160, day: 1 }
const usual_settings = Settings { radius: 2000, window: 10 }

pub var city = Frozen.of(City())
pub var scenario = usual_scenario
pub var comparison = Comparison(@city, Evening(@city, usual_scenario), usual_settings)

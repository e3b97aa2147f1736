// What a link to the page holds. Anyone can edit a link, so whatever the controls couldn't have
// chosen is replaced by its usual value.
import ../dispatch/policy { Settings, radii, windows }
import ../world/evening { Day, Scenario, fleet_sizes }
import ../world/weather { Storm }

pub data Setup { scenario: Scenario, settings: Settings }

pub const usual = Setup {
  scenario: Scenario { storm: :downpour, fleet_size: 160, day: 1 },
  settings: Settings { radius: 2000, window: 10 },
}

pub fn Setup.read(query: fn(Str) -> Text?) -> Setup {
  claim radii.has(result.settings.radius) and windows.has(result.settings.window)
  claim fleet_sizes.has(result.scenario.fleet_size)

  storm = Storm.from_name(query("weather") else "") else usual.scenario.storm
  day = Day.of(number(query("day"))) else usual.scenario.day
  (riders, meters, seconds) =
    (number(query("riders")), number(query("radius")), number(query("pool")))
  Setup {
    scenario: Scenario {
      storm,
      fleet_size: fleet_sizes.first_where(size => size == riders) else usual.scenario.fleet_size,
      day,
    },
    settings: Settings {
      radius: radii.first_where(radius => radius == meters) else usual.settings.radius,
      window: windows.first_where(window => window == seconds) else usual.settings.window,
    },
  }
}

// Zero isn't a valid value for anything, so it stands for one that's missing or unreadable.
fn number(text: Text?) -> Int { text?.to_int() else 0 }

// The two ways of dispatching that the console compares.
import ../matching/nearest
import ../matching/optimal
import ../matching/pool { Plan, Pool, is_allowed, is_best }
import ../world/city { Meters, farthest }

pub type Window = Int where 1 <= it <= 600

// Requests are pooled for `window` seconds, and no rider is sent more than `radius` by street.
pub data Settings { radius: Meters, window: Window }

pub const no_limit = farthest

// The clock ticks in seconds, so matching every second is matching at once. Claims spell out the 1,
// so that they don't depend on this.
pub const no_wait = 1

pub type Policy = nearest_rider | pooled(Settings)

pub fn Policy.settings(self) -> Settings {
  // The claims on a run take its radius and window from here, so this has to be what was chosen.
  claim if self is :pooled(chosen) { result == chosen }
  claim if self is :nearest_rider {
    result.window == 1 and every meters: Meters { meters <= result.radius }
  }

  match self {
    :nearest_rider => Settings { radius: no_limit, window: no_wait }
    :pooled(settings) => settings
  }
}

pub spec fn Policy.is_followed(self, pool: Pool, plan: [Size?]) -> Bool {
  is_allowed(pool, plan) and match self {
    :nearest_rider => nearest.is_nearest_first(pool, plan)
    :pooled(_) => is_best(pool, plan)
  }
}

pub fn Policy.plan(self, pool: Pool) -> Plan {
  claim @is_followed(pool, result)

  match self {
    :nearest_rider => nearest.plan(pool)
    :pooled(_) => optimal.plan(pool)
  }
}

// The settings that the console offers.
pub const radii: List<Meters> = [400, 700, 1000, 1500, 2000, 3000, no_limit]
pub const windows: List<Window> = [no_wait, 5, 10, 20, 30, 45, 60]

pub const offered: List<Settings> =
  radii.flat_map(radius => windows.map(window => Settings { radius, window }))

// What a setting is compared with, in the heat map and in a study.
import ../dispatch/policy { Policy, Settings, no_wait }

pub table Baseline | label: Str {
  no_wait          | "Same radius, no wait"
  nearest_rider    | "Nearest rider"
}

pub fn Baseline.policy_for(self, settings: Settings) -> Policy {
  claim (result is :nearest_rider) == (self == :nearest_rider)
  claim if result is :pooled(other) { other.radius == settings.radius and other.window == 1 }

  match self {
    :no_wait => :pooled(Settings { ..settings, window: no_wait })
    :nearest_rider => :nearest_rider
  }
}

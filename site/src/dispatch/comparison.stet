// The two policies side by side, on one evening.
import ../world/city { City }
import ../world/evening { Evening }
import ./policy { Settings }
import ./run { Run }

// The runs are frozen so that the page can pass them round without copying an hour's matches.
pub type Comparison {
  pub readonly city: Frozen<City>,
  pub readonly nearest: Frozen<Run>,
  pub readonly pooled: Frozen<Run>,
}
  // Both policies face exactly the same requests, in the same rain, with the same riders.
  claim @nearest.evening == @pooled.evening
  claim identical(@nearest.city, @city.value) and identical(@pooled.city, @city.value)
  claim @nearest.policy is :nearest_rider and @pooled.policy is :pooled(_)

pub fn Comparison.new(city: Frozen<City>, evening: Evening, settings: Settings) -> Comparison {
  claim result.pooled.evening == evening and result.pooled.policy == :pooled(settings)
  claim identical(result.city, city)

  Comparison {
    city,
    nearest: Frozen.of(Run(city, evening, :nearest_rider)),
    pooled: Frozen.of(Run(city, evening, :pooled(settings))),
  }
}

// Runs the pooled policy again. The nearest-rider run doesn't depend on the settings, so it's kept.
pub fn Comparison.retuned(self, settings: Settings) -> Comparison {
  claim identical(result.nearest, @nearest) and result.pooled.policy == :pooled(settings)

  Comparison { ..self, pooled: Frozen.of(Run(@city, @nearest.evening, :pooled(settings))) }
}

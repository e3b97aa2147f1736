// The settings of the pooled policy and of the evening, and what they come to by the hour's end.
import icons { Icon }
import ../dispatch/policy { Settings, radii, windows }
import ../state/experiment
import ../world/evening { Day, Scenario, days_in_year, fleet_sizes }
import ../world/weather { Storm }
import ./stray_presses/range_input { RangeInput }
import ./words

pub view Controls() {
  <aside class="controls">
    <Dispatch/>
    <Evening/>
  </aside>
}

view Dispatch() {
  live settings = experiment.settings
  live nearest = experiment.nearest_at_end.passengers.completed
  live pooled = experiment.pooled_at_end.passengers.completed

  <section class="panel pooled dispatch" aria-label="Pooled dispatch">
    <h2>"Pooled dispatch"</h2>
    <Slider
      label="Pickup radius"
      stops={radii}
      chosen={@settings.radius}
      shown={words.radius(@settings.radius)}
      on.choose={experiment.tune(Settings { ..@settings, radius: value })}
    />
    <Slider
      label="Pool requests for"
      stops={windows}
      chosen={@settings.window}
      shown={words.window(@settings.window)}
      on.choose={experiment.tune(Settings { ..@settings, window: value })}
    />
    <p class="verdict" class.behind={@pooled < @nearest} role="status">
      "By 18:00 this completes "
      <b>{words.trips_against(@pooled, @nearest)}</b>
      " nearest rider: {@pooled.with_commas()} against {@nearest.with_commas()}."
    </p>
  </section>
}

view Evening() {
  live scenario = experiment.scenario

  <section class="panel" aria-label="The evening">
    <h2>"The evening"</h2>
    <div class="storms" role="group" aria-label="Weather">
      for storm in Storm.all {
        <button
          class="small"
          aria-pressed={storm == @scenario.storm}
          on.click={experiment.set_scenario(Scenario { ..@scenario, storm })}
        >
          {storm.label}
        </button>
      }
    </div>
    <small class="effect">{effect_of(@scenario.storm)}</small>
    <Slider
      label="Fleet"
      stops={fleet_sizes}
      chosen={@scenario.fleet_size}
      shown="{@scenario.fleet_size} riders"
      on.choose={experiment.set_scenario(Scenario { ..@scenario, fleet_size: value })}
    />
    <div class="day">
      <label>
        "Day" <input inputmode="numeric" value="{@scenario.day}" on.change={enter_day(value)}/>
      </label>
      <small>"of {days_in_year}"</small>
      <button class="small" on.click={experiment.set_scenario(@scenario.next_day())}>
        <Icon name={icons.dices}/>"Another day"
      </button>
    </div>
  </section>
}

// This waits for Enter or for the focus to leave, or else typing 366 would choose day 36.
fn enter_day(typed: Str) {
  number = typed.trim().bytes.parse_digits(10) else return
  day = Day.of(number) else return
  experiment.set_scenario(Scenario { ..experiment.scenario, day })
}

fn effect_of(storm: Storm) -> Text {
  if storm == :dry { return "Requests and speeds stay as they are." }
  "Requests rise {storm.extra_demand_percent}%, and speeds fall {storm.slowdown_percent}%."
}

// A slider whose stops needn't be evenly spaced.
view Slider<T: Equal + Owned + Copy>(label: Str, stops: [T], chosen: T, shown: Str, on.choose: T) {
  <label class="slider">
    <span>{label}<b>{shown}</b></span>
    <RangeInput
      aria-label={label}
      aria-valuetext={shown}
      max={stops.size - 1}
      position={Int(stops.find(chosen) else 0)}
      on.choose={on.choose(stops[value])}
    />
  </label>
}

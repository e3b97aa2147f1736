// A heat map of completed trips under every setting, and a few sentences on what it shows.
import ../dispatch/policy { Settings, no_limit, radii, windows }
import ../report/sweep { Trial }
import ../state/experiment
import ../state/trials
import ./words

// A cell's color is at its strongest for a difference of `full_color` trips.
table Baseline  | label: Str             | full_color: F64 {
  no_wait       | "Same radius, no wait" | 80.0
  nearest_rider | "Nearest rider"        | 450.0
}

var baseline = Baseline.no_wait

fn difference(trial: Trial) -> Int {
  match @baseline {
    :no_wait => trial.gain_from_waiting()
    :nearest_rider => trial.completed - experiment.nearest_at_end.passengers.completed
  }
}

fn describe(settings: Settings) -> Text {
  radius = if settings.radius == no_limit { "no radius" } else { words.distance(settings.radius) }
  "{radius}, {words.window(settings.window).lower_ascii()}"
}

pub view SettingsMap() {
  <div class="settings-map">
    <div class="heat">
      <div class="baseline">
        "Compare with"
        <div class="segmented" role="group" aria-label="Compare with">
          for choice in Baseline.all {
            <button aria-pressed={choice == @baseline} on.click={@baseline = choice}>
              {choice.label}
            </button>
          }
        </div>
      </div>
      <div
        class="cells"
        role="group"
        aria-label="Completed trips"
        aria-busy={not trials.is_complete}
      >
        <span class="axis">"Radius"</span>
        for window in windows { <span class="axis">{words.window(window)}</span> }
        for radius in radii {
          <span class="axis">{words.radius(radius)}</span>
          for window in windows {
            if trials.done.first_where(trial => trial.settings == Settings { radius, window })
                is some(trial) {
              <Cell trial={trial}/>
            } else {
              <span class="pending"></span>
            }
          }
        }
      </div>
    </div>
    <div class="findings">
      <p>
        "This same evening, run under all {trials.total} settings. Each cell has the trips"
        " completed by 18:00. Pick one to watch it."
      </p>
      if trials.is_complete {
        <Findings/>
      } else {
        <p role="status">"Running the evening again…"</p>
      }
    </div>
  </div>
}

view Cell(trial: Trial) {
  live change = difference(trial)
  live strength = min(F64(@change.abs()) / @baseline.full_color, 1.0) * 0.6

  <button
    class="plain cell"
    aria-label="{describe(trial.settings)}: {trial.completed} trips"
    aria-pressed={trial.settings == experiment.settings}
    on.click={experiment.tune(trial.settings)}
  >
    <span class="tint" class.worse={@change < 0} style.opacity={@strength}></span>
    <b>{trial.completed.with_commas()}</b>
    <small>{words.signed(@change)}</small>
  </button>
}

view Findings() {
  if sweep.best_wait(trials.done) is some(trial) {
    <Finding class="helps" title="Waiting helps most" trial={trial}>
      "{against_no_wait(trial)} A pause gathers more riders and passengers to choose between."
    </Finding>
  } else {
    <div class="helps">
      <h3>"Waiting doesn't help this evening"</h3>
      <p>
        "At every radius it adds under 2% to the trips, if anything."
        " It tends to pay when riders are just a little short."
      </p>
    </div>
  }
  if sweep.worst_wait(trials.done) is some(trial) {
    <Finding class="hurts" title="Waiting hurts most" trial={trial}>
      "{against_no_wait(trial)} People give up before their pool closes."
    </Finding>
  }
  if sweep.most_trips(trials.done) is some(trial) {
    <Finding class="best" title="Most trips of all" trial={trial}>{against_nearest(trial)}</Finding>
  }
  <small>"Differences of ten or twenty can be luck. Try another day to see which ones last."</small>
}

fn against_nearest(trial: Trial) -> Text {
  nearest = experiment.nearest_at_end.passengers.completed
  "That completes {words.trips_against(trial.completed, nearest)} nearest rider."
}

fn against_no_wait(trial: Trial) -> Text {
  "That completes {words.trips_against(trial.completed, trial.without_waiting)} solving every second."
}

view Finding(title: Str, trial: Trial, children: view(), ...div) {
  <div ...>
    <h3>
      "{title}: "
      <button class="link" on.click={experiment.tune(trial.settings)}>
        {describe(trial.settings)}
      </button>
    </h3>
    <p>children()</p>
  </div>
}
